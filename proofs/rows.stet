// Why the marked cells are listed once each and in order. A mark's place in the list is how many
// marks come before it.

part of rows

spec fn is_set(bytes: [u8], number: Int) -> Bool {
  0 <= number < 8 * bytes.size and has_bit(bytes[number / 8], number % 8)
}

spec fn set_before(bytes: [u8], end: Int) -> [u16] {
  require end <= 1 << 16
  claim every number: u16 {
    result.has(number) == (number < end and is_set(bytes, number))
  }

  claim every number in result { number < end }
  claim every j in 0..result.size {
    every i in 0..j { result[i] < result[j] }
  }

  if end <= 0 { return [] }
  earlier = set_before(bytes, end - 1)
  if is_set(bytes, end - 1) { earlier + [u16(end - 1)] } else { earlier }
}

// How many of a word's bits below `end` are set.
spec fn rank(marks: u64, end: Int) -> Int {
  claim 0 <= result <= max(end, 0)

  if end <= 0 { 0 } else { rank(marks, end - 1) + Int(has_bit(marks, end - 1)) }
}

spec fn are_listed(marks: u64, first: Int, room: [u16], end: Int) -> Bool {
  every k in 0..end {
    if has_bit(marks, k) {
      rank(marks, k) < room.size and room[rank(marks, k)] == first + k
    }
  }
}

spec fn are_bits_of(found: [u16; 8], marks: u64, first: Int, byte: Int) -> Bool {
  require 0 <= byte < 8

  every k in 0..8 {
    found[k] == first + 8 * byte + set_bits[u8.wrap(marks >> (8 * byte))][k]
  }
}

// The build tries every entry of the table.
const set_bits_are_right: Bool = every byte in 0..256 {
  every bit in 0..8 {
    byte >> bit & 1 == 0 or set_bits[byte][ones_below(u64(byte), bit)] == bit
  }
}

proof fn row_is_stored(before: [u8], after: [u8], at: Size, row: u16) {
  require at + 2 <= after.size == before.size
  require after[at] == u8.wrap(row), after[at + 1] == u8.wrap(row >> 8)
  require every i in 0..after.size { at <= i < at + 2 or after[i] == before[i] }
  claim every number: Size {
    is_set(after, number)
      == if 8 * at <= number < 8 * at + lanes {
        has_bit(row, number - 8 * at)
      } else {
        is_set(before, number)
      }
  }
}

proof fn byte_has_bits(marks: u64, byte: Int) {
  require 0 <= byte < 8
  claim every k in 0..8 {
    has_bit(u8.wrap(marks >> (8 * byte)), k) == has_bit(marks, 8 * byte + k)
  } by bits
}

proof fn word_is_loaded(bytes: [u8], word: Size) {
  require 8 * word + 8 <= bytes.size

  spec marks = bytes.load_le64(8 * word)
  claim every k in 0..64 { has_bit(marks, k) == is_set(bytes, 64 * word + k) } by {
    prove byte_of(marks, k / 8) == bytes[8 * word + k / 8]
  }
}

proof fn ones_are_counted(marks: u64, end: Int) {
  require 0 <= end < 64
  decreases end
  claim (marks & ((u64(1) <<% end) -% 1)).count_ones() == rank(marks, end)

  if end > 0 {
    ones_are_counted(marks, end - 1)
    prove (marks & ((u64(1) <<% end) -% 1)).count_ones()
      == (marks & ((u64(1) <<% (end - 1)) -% 1)).count_ones() + Int(has_bit(marks, end - 1))
  }
}

proof fn ranks_add(marks: u64, byte: Int, bit: Int) {
  require 0 <= byte < 8, 0 <= bit <= 8
  decreases bit
  claim rank(marks, 8 * byte + bit)
    == rank(marks, 8 * byte) + rank(u8.wrap(marks >> (8 * byte)), bit)

  byte_has_bits(marks, byte)
  if bit > 0 { ranks_add(marks, byte, bit - 1) }
}

proof fn table_has_bit(byte: u8, bit: Int) {
  require 0 <= bit < 8, has_bit(byte, bit)
  claim set_bits[byte][rank(byte, bit)] == bit

  prove set_bits_are_right
  prove set_bits[byte][ones_below(byte, bit)] == bit
}

proof fn byte_is_listed(
  marks: u64,
  first: Int,
  before: [u16],
  after: [u16],
  byte: Int,
  found: [u16; 8],
) {
  require 0 <= byte < 8,
    are_listed(marks, first, before, 8 * byte),
    are_bits_of(found, marks, first, byte)

  spec start = rank(marks, 8 * byte)

  require start + 8 <= after.size == before.size
  require every i in 0..start + 8 {
    after[i] == if i < start { before[i] } else { found[i - start] }
  }

  claim are_listed(marks, first, after, 8 * byte + 8)

  prove every k in 0..8 * byte + 8 {
    if has_bit(marks, k) {
      rank(marks, k) < after.size and after[rank(marks, k)] == first + k
    }
  } by {
    if k >= 8 * byte {
      ranks_add(marks, byte, k - 8 * byte)
      table_has_bit(u8.wrap(marks >> (8 * byte)), k - 8 * byte)
    }
  }
}

proof fn word_is_listed(
  bytes: [u8],
  word: Size,
  marks: u64,
  numbers: [u16],
  count: Size,
  end: Size,
) {
  require word < 1 << 9, end <= 64, count <= numbers.size
  require every k in 0..64 { has_bit(marks, k) == is_set(bytes, 64 * word + k) }
  require numbers[..count] == set_before(bytes, 64 * word),
    are_listed(marks, 64 * word, numbers[count..], 64)
  decreases end
  claim count + rank(marks, end) <= numbers.size
  claim numbers[..count + rank(marks, end)] == set_before(bytes, 64 * word + end)
  claim marks.count_ones() == rank(marks, 64)

  if end > 0 { word_is_listed(bytes, word, marks, numbers, count, end - 1) }
  ones_are_counted(marks, 63)
  prove marks.count_ones()
    == (marks & ((u64(1) <<% 63) -% 1)).count_ones() + Int(has_bit(marks, 63)) by bits
}
