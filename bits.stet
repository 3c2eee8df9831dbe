// Streams of bits, in which each byte's lowest bit comes first.

import cursor/low_bits as stream { bit_at }

// How many bits can be written between flushes, or taken from one peek.
pub const burst = 56

// Whole words are loaded and stored, so a stream's buffer needs this many bytes after its end.
pub const slack = 8

pub type Width = Int where 0 <= it <= burst

// Returns how many bits a number below `count` is written in.
pub inline fn width_below(count: Size) -> Width {
  require count > 0

  (count - 1).bit_width()
}

pub inline fn low_bits(word: u64, width: Width) -> Size { Int(word & ((u64(1) << width) - 1)) }

// The bits that a value is written as.
pub spec fn spelled(value: u64, width: Width) -> [Bool] {
  opaque

  claim result.size == width and every k in 0..width { result[k] == has_bit(value, k) }

  range_list(0, width).map(k => has_bit(value, k))
}

// Whether a buffer has some bits, starting at a position.
pub spec fn holds(buffer: [u8], position: Int, written: [Bool]) -> Bool {
  0 <= position <= 8 * buffer.size - written.size
    and every k in 0..written.size { bit_at(buffer, position + k) == Int(written[k]) }
}

// Returns at least a burst of bits from a position, or none past the end of the buffer.
pub inline fn peek(buffer: [u8], position: Size) -> u64? {
  claim (result is not none) == (position / 8 + slack <= buffer.size)
  claim if result is some(word) { stream.word_matches(word, buffer, position, 0, burst) }

  proof if position / 8 + slack <= buffer.size { stream.shifted_load_matches(buffer, position) }
  (try buffer.le64(position >> 3)) >> (position & 7)
}

// Writes into a buffer that has room enough.
pub type Writer {
  whole_bytes: Size = 0,
  pending: u64 = 0,
  pending_bits: PendingBits = 0,
  pub readonly written: ProofOnly<List<Bool>> = proof_only([]),
}
  claim @written.size == 8 * @whole_bytes + @pending_bits
  claim every k in 0..64 {
    has_bit(@pending, k) == (k < @pending_bits and @written[8 * @whole_bytes + k])
  }

type PendingBits = Int where 0 <= it < 64

pub inline fn Writer.new() -> Writer { Writer {} }

// Whether a buffer has all that's been written and isn't still pending.
pub spec fn Writer.is_in(self, buffer: [u8]) -> Bool {
  holds(buffer, 0, @written[..8 * @whole_bytes])
}

// Returns how many bytes have been started.
pub inline fn Writer.size(self) -> Size {
  claim result == (@written.size + 7) / 8

  @whole_bytes + (@pending_bits + 7) / 8
}

internal inline fn Writer.put(edit self, value: u64, width: Width) {
  proved require value >> width == 0
  claim @written == old @written + spelled(value, width)

  @pending |= value <<% @pending_bits
  @pending_bits += width
  @written = proof_only(@written + spelled(value, width))
}

// Stores all that was put. A last byte that isn't full ends in zeros.
internal inline fn Writer.flush(edit self, edit buffer: [u8]) {
  proved require @is_in(buffer)
  claim holds(buffer, 0, @written) and @is_in(buffer)

  buffer.store_le64(@whole_bytes, @pending)
  proof stream.stored_word_matches(@pending, buffer, @whole_bytes)
  @whole_bytes += @pending_bits >> 3
  @pending >>= @pending_bits & 56
  @pending_bits &= 7
}

pub proof fn bits_are_dropped(word: u64, count: PendingBits) {
  claim every k in 0..64 { has_bit(word >> count, k) == has_bit(word, k + count) } by bits
}

// Whatever is around it, a value that was written is the low bits of a word that's read there.
pub proof fn a_value_reads_back(buffer: [u8], position: Int, value: u64, width: Width, word: u64) {
  require value >> width == 0, holds(buffer, position, spelled(value, width))
  require stream.word_matches(word, buffer, position, 0, width)
  claim low_bits(word, width) == value
}

pub proof fn low_bits_agree(a: u64, b: u64, width: Width) {
  require every k in 0..width { has_bit(a, k) == has_bit(b, k) }
  decreases width
  claim low_bits(a, width) == low_bits(b, width)

  if width > 0 { low_bits_agree(a, b, width - 1) }
}
