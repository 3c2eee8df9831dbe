// An entropy coder, of the kind called range asymmetric numeral systems (rANS).
//
// Each symbol owns a span of 4,096 slots, and the wider its span, the fewer bits it costs. The
// coder folds spans into a 32-bit state, which spills 16 bits at a time. Symbols come out in the
// opposite order from how they went in, so a writer is given the last one first.

const slot_bits = 12
const slot_count = 1 << slot_bits

// A writer starts with this state, and so a reader has to end with it.
const lowest_state: u32 = 1 << 16

type State = u32 where it >= lowest_state

pub type Symbol = Int where 0 <= it < 4

// How often a symbol was seen. No memory holds more symbols than this.
pub type Count = Int where 0 <= it <= 1 << 48

data Span { start: u32, size: u32 } where size >= 1, Int(start) + size <= slot_count

// How likely each symbol is. Symbol s owns the slots from bounds[s] up to bounds[s + 1].
pub type Odds { bounds: [u16; 5] }
  where 0 == bounds[0] <= bounds[1] <= bounds[2] <= bounds[3] <= bounds[4] == slot_count

// The bytes aren't what a writer made from the symbols that were asked for.
pub data BadStream {}

// Symbol 0 is certain, and costs no bits.
pub const certain = Odds { bounds: [0, slot_count, slot_count, slot_count, slot_count] }

// Symbol 0 gets the slots that the other three leave. Returns none if they take too many.
pub fn Odds.of_shares(shares: [Size; 3]) -> Odds? {
  [a, b, c] = shares
  first = slot_count - a - b - c
  if first < 0 { return none }
  Odds { bounds: [0, u16(first), u16(first + a), u16(first + a + b), slot_count] }
}

// Shares out the slots in proportion to how often each symbol was seen.
pub fn Odds.of_counts(counts: [Count; 4]) -> Odds {
  // However rare a symbol is, it can still be written.
  claim every symbol: Symbol {
    if counts[symbol] > 0 { result.share(symbol) > 0 }
  }

  total = counts[0] + counts[1] + counts[2] + counts[3]
  if total == 0 { return certain }

  var shares = [
    rounded_share(counts[0], total),
    rounded_share(counts[1], total),
    rounded_share(counts[2], total),
    rounded_share(counts[3], total),
  ]

  spare = slot_count - shares[0] - shares[1] - shares[2] - shares[3]
  prove spare * total > 0

  commonest = counts.find_max_by(count => count) else never
  shares[commonest] += spare
  Odds.of_shares([shares[1], shares[2], shares[3]]) else panic("the shares add up to every slot")
}

// Four slots are held back, so that each share can be rounded up.
fn rounded_share(count: Count, total: Int) -> Int {
  require 0 < total <= 1 << 50
  claim if count > 0 { result > 0 } else { result == 0 }
  claim result * total < count * (slot_count - 4) + total

  (count * (slot_count - 4)).ceil_div(total)
}

// Returns how many slots a symbol owns.
pub fn Odds.share(self, symbol: Symbol) -> Size { Int(@bounds[symbol + 1]) - @bounds[symbol] }

inline fn Odds.span(self, symbol: Symbol) -> Span {
  Span { start: @bounds[symbol], size: u32(@share(symbol)) }
}

inline fn Odds.owner(self, slot: u32) -> Symbol {
  require slot < slot_count
  claim @bounds[result] <= slot < @bounds[result + 1]

  Int(slot >= @bounds[1]) + Int(slot >= @bounds[2]) + Int(slot >= @bounds[3])
}

// The span of one of 2^width equally likely values.
fn even_span(value: u32, width: Int) -> Span {
  require 0 <= width <= slot_bits, value < 1 << width

  Span { start: value << (slot_bits - width), size: u32(1) << (slot_bits - width) }
}

// Returns the state with a span folded in, and the word that was spilled to make room, if any.
inline fn fold(state: State, span: Span) -> (State, u16?) {
  is_full = state >> (32 - slot_bits) >= span.size
  kept = if is_full { state >> 16 } else { state }
  folded = kept / span.size * slot_count + kept % span.size + span.start
  (folded, if is_full { u16.wrap(state) } else { none })
}

// Undoes `fold`. The result is under `lowest_state` if a word was spilled, and then needs `refill`.
inline fn unfold(state: u32, span: Span) -> u32 {
  span.size * (state / slot_count) + (state % slot_count - span.start)
}

inline fn refill(state: u32, word: u16) -> u32 { (state << 16) + word }

// From any state, a reader finds the symbol that was written last. It then gets the writer's
// earlier state back, and takes a word exactly if one was spilled.
pub proof fn reading_undoes_writing(state: State, odds: Odds, symbol: Symbol) {
  require odds.share(symbol) > 0

  spec span = odds.span(symbol)
  spec folded = fold(state, span).0
  spec kept = unfold(folded, span)
  claim odds.owner(folded % slot_count) == symbol
  claim if fold(state, span).1 is some(word) {
    kept < lowest_state and refill(kept, word) == state
  } else {
    kept == state
  }
}

pub type Writer { state: State = lowest_state, words: List<u16> = [] }

pub fn Writer.new() -> Writer { Writer {} }

pub inline fn Writer.put(edit self, odds: Odds, symbol: Symbol) { @put_span(odds.span(symbol)) }

// Writes a number that's below `count`, in as many bits as the largest such number has.
pub fn Writer.put_below(edit self, number: u32, count: u32) {
  require number < count

  width = (count - 1).bit_width()
  for piece in reverse 0..width.ceil_div(slot_bits) {
    shift = piece * slot_bits
    @put_span(even_span((number >> shift) % slot_count, min(width - shift, slot_bits)))
  }
}

inline fn Writer.put_span(edit self, span: Span) {
  (state, spilled) = fold(@state, span)
  @state = state
  if spilled is some(word) { @words.push(word) }
}

pub fn Writer.finish(take self) -> List<u8> {
  var bytes = List<u8>()
  bytes.put_le32(@state)
  for word in reverse @words { bytes.put_le16(word) }
  bytes
}

pub type Reader { state: u32, rest: [u8] }

pub fn Reader.new(bytes: [u8]) -> Reader fails BadStream {
  state = bytes.le32(0) else fail BadStream {}
  Reader { state, rest: bytes[4..] }
}

pub inline fn Reader.next(edit self, odds: Odds) -> Symbol fails BadStream {
  claim never panics

  symbol = odds.owner(@state % slot_count)
  @skip(odds.span(symbol))
  symbol
}

pub inline fn Reader.next_below(edit self, count: u32) -> u32 fails BadStream {
  require count > 0
  claim never panics
  claim if succeeds { result < count }

  width = (count - 1).bit_width()
  var number = u32(0)
  for shift in 0..width by slot_bits {
    piece_width = min(width - shift, slot_bits)
    piece = (@state % slot_count) >> (slot_bits - piece_width)
    @skip(even_span(piece, piece_width))
    number |= piece << shift
  }

  if number >= count { fail BadStream {} }
  number
}

inline fn Reader.skip(edit self, span: Span) fails BadStream {
  @state = unfold(@state, span)
  if @state < lowest_state {
    word = @rest.le16(0) else fail BadStream {}
    @state = refill(@state, word)
    @rest = @rest[2..]
  }
}

// Whether everything that was written has been read.
pub fn Reader.is_finished(self) -> Bool { @state == lowest_state and @rest.is_empty() }
