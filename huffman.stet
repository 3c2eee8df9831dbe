// Prefix codes for bytes. A symbol is read with one look in a table, and written with another.

part proofs/huffman

pub const max_length = 11

// How many bits a symbol's code has. A code's only symbol needs none.
pub type Length = u8 where it <= max_length

// Some bits, of which the lowest is written first.
pub data Word { bits: u16, length: Length }

// What the next `max_length` bits of a stream start with.
pub data Slot { symbol: u8, length: Length }

pub const slot_count = 1 << max_length

// The symbols that can be written, in rising order. Either there are none, or their codes leave no
// run of bits without a meaning.
pub type Code { pub readonly symbols: List<Slot> }
  claim every j in 0..@symbols.size {
    every i in 0..j { @symbols[i].symbol < @symbols[j].symbol }
  }
  claim @symbols.is_empty() or slots_below(@symbols, max_length + 1, @symbols.size) == slot_count

pub spec fn Word.fits(self) -> Bool { @bits >> @length == 0 }

// Whether a stream's next bits start with this word.
pub spec fn Word.starts(self, next_bits: Int) -> Bool { next_bits % (1 << @length) == @bits }

pub spec fn Code.has(self, symbol: Int) -> Bool {
  any entry in @symbols { entry.symbol == symbol }
}

pub fn Code.unused() -> Code { Code { symbols: [] } }

// Returns none if the symbols aren't in rising order, or their lengths don't make a complete code.
pub fn Code.of(take symbols: List<Slot>) -> Code? {
  claim if result is some(code) { code.symbols == old symbols }

  var slots = 0
  for i, entry in symbols {
    if i > 0 and entry.symbol <= symbols[i - 1].symbol { return none }
    slots += share(entry.length)
    if slots > slot_count { return none }
  }

  if slots == slot_count { Code { symbols } } else { none }
}

// Returns the code that takes the fewest bits, given how often each symbol was seen.
pub fn Code.fit(counts: [Size]) -> Code {
  require counts.size == 256

  // However rare a symbol is, it can still be written.
  claim every symbol in 0..256 {
    if counts[symbol] > 0 { result.has(symbol) }
  }

  var symbols = List<Slot>()
  for symbol, count in counts {
    invariant covers(symbols, counts[..symbol])

    if count > 0 { symbols.push(Slot { symbol: u8(symbol), length: 0 }) }
  }

  if symbols.size <= 1 { return Code { symbols } }

  symbols.sort_by(entry => counts[entry.symbol])
  for rarest in lengthened(symbols.map(entry => Int(counts[entry.symbol]))) {
    invariant covers(symbols, counts)

    lengthen(edit symbols, rarest)
  }

  symbols.sort_by(entry => entry.symbol)
  Code.of(symbols) else panic("package-merge makes a complete code")
}

fn lengthen(edit symbols: [Slot], count: Int) {
  claim every i in 0..symbols.size { symbols[i].symbol == (old symbols)[i].symbol }

  for i in 0..count { symbols[i].length += 1 }
}

// This is the package-merge algorithm. Given rising counts, it returns for each bit of a code how
// many of the rarest symbols are long enough to have it.
fn lengthened(counts: [Int]) -> List<Int> {
  var is_symbol = List<Bool>(), starts = List<Int>(), weights = List<Int>(), merged = List<Int>()
  for _ in 0..min(max_length, counts.size - 1) {
    starts.push(is_symbol.size)
    var symbol = 0, pair = 0
    while symbol < counts.size or pair + 1 < weights.size {
      takes_symbol = pair + 1 >= weights.size
        or (symbol < counts.size and counts[symbol] <= weights[pair] + weights[pair + 1])
      is_symbol.push(takes_symbol)
      merged.push(if takes_symbol { counts[symbol] } else { weights[pair] + weights[pair + 1] })
      if takes_symbol { symbol += 1 } else { pair += 2 }
    }

    swap(edit weights, edit merged)
    merged.clear()
  }

  var wanted = 2 * counts.size - 2
  starts.reversed().map(start => {
    symbols = is_symbol[start..start + wanted].count(flag => flag)
    wanted = 2 * (wanted - symbols)
    symbols
  })
}

// Shorter codes come first, and then lower symbols. A symbol that isn't in the code gets no bits.
pub fn Code.words(self) -> [Word; 256] {
  claim never panics
  claim every word in result { word.fits() }
  claim every entry in @symbols { result[entry.symbol].length == entry.length }

  // No symbol's word is the start of another's.
  claim are_prefix_free(@symbols, result)

  var next = first_slots(@symbols), words = [Word { bits: 0, length: 0 }; 256]
  for at, entry in @symbols {
    invariant every length in 0..=max_length { next[length] == next_slot(@symbols, length, at) }
    invariant every i in 0..at { is_word_of(@symbols, i, words[@symbols[i].symbol]) }

    proof slot_is_in_table(@symbols, at)
    words[entry.symbol] = Word { bits: reversed(u16(next[entry.length])), length: entry.length }
    proof aligned_word_fits(u16(next[entry.length]), entry.length)
    next[entry.length] += share(entry.length)
  }

  proof words_are_prefix_free(@symbols, words)
  words
}

// Returns where the codes of each length start, among the slots in order.
fn first_slots(symbols: [Slot]) -> [Int; max_length + 2] {
  claim never panics
  claim every length in 0..=max_length {
    result[length] == slots_below(symbols, length, symbols.size)
  }

  var first = [0; max_length + 2]
  for at, entry in symbols {
    invariant first[0] == 0
    invariant every k in 1..first.size { first[k] == slots_of(symbols, k - 1, at) }

    first[entry.length + 1] += share(entry.length)
  }

  for length in 1..first.size {
    // The entries so far are running totals, and the rest still count one length each.
    invariant every k in 0..length { first[k] == slots_below(symbols, k, symbols.size) }
    invariant every k in length..first.size { first[k] == slots_of(symbols, k - 1, symbols.size) }

    first[length] += first[length - 1]
  }

  first
}

// Returns how many slots start with a code of some length.
fn share(length: Length) -> Int { slot_count >> length }

// A code's highest bit is written first.
fn reversed(slot: u16) -> u16 { slot.reverse_bits() >> (16 - max_length) }

// Whatever follows a symbol's word, the table gives that symbol and the word's length.
pub spec fn reads_back(slots: [Slot; slot_count], word: Word, symbol: Int) -> Bool {
  every next_bits in 0..slot_count {
    if word.starts(next_bits) {
      slots[next_bits].symbol == symbol and slots[next_bits].length == word.length
    }
  }
}

// Fills in a table that's indexed by the next bits of a stream. An unused code leaves it as it is.
pub fn Code.fill(self, edit slots: [Slot; slot_count]) {
  claim never panics
  claim every entry in @symbols { reads_back(slots, @words()[entry.symbol], entry.symbol) }

  if @symbols.is_empty() { return }

  // The table for each length starts as two copies of the one before.
  words = @words()
  by_length = @symbols.sorted_by(entry => entry.length)
  var filled: Length = 0
  for at, entry in by_length {
    invariant every done in 0..at {
      is_filled(slots, filled, words[by_length[done].symbol], by_length[done])
    }

    repeat(edit slots, filled, entry.length)
    filled = entry.length
    slots[words[entry.symbol].bits] = entry
  }

  repeat(edit slots, filled, max_length)
}

fn repeat(edit slots: [Slot; slot_count], from_length: Length, to_length: Length) {
  proved require from_length <= to_length
  claim never panics
  claim keeps_filled(old slots, from_length, slots, to_length)

  for length in from_length..to_length { slots.copy_items(0, 1 << length, 1 << length) }
}
