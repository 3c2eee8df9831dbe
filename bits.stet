// Streams of bits, in which each byte's lowest bit comes first.

// How many bits can be written between flushes, or taken from one peek.
pub const burst = 56

// Whole words are loaded and stored, so a stream's buffer needs this many bytes after its end.
pub const slack = 8

pub type Width = Int where 0 <= it <= burst

// Returns how many bits a number below `count` is written in.
pub inline fn width_below(count: Size) -> Width {
  require count > 0

  (count - 1).bit_width()
}

pub inline fn low_bits(word: u64, width: Width) -> Size { Int(word & ((u64(1) << width) - 1)) }

// Returns at least a burst of bits from a position, or none past the end of the buffer.
pub inline fn peek(buffer: [u8], position: Size) -> u64? {
  (try buffer.le64(position >> 3)) >> (position & 7)
}

// Writes into a buffer that has room enough.
pub type Writer { whole_bytes: Size = 0, pending: u64 = 0, pending_bits: PendingBits = 0 }
type PendingBits = Int where 0 <= it < 64

pub inline fn Writer.new() -> Writer { Writer {} }

// Returns how many bytes have been started.
pub inline fn Writer.size(self) -> Size { @whole_bytes + (@pending_bits + 7) / 8 }

// The value has to fit in the width.
pub inline fn Writer.put(edit self, value: u64, width: Width) {
  @pending |= value <<% @pending_bits
  @pending_bits += width
}

// Stores all that was put. A last byte that isn't full ends in zeros.
pub inline fn Writer.flush(edit self, edit buffer: [u8]) {
  buffer.store_le64(@whole_bytes, @pending)
  @whole_bytes += @pending_bits >> 3
  @pending >>= @pending_bits & 56
  @pending_bits &= 7
}
