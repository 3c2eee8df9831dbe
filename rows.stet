// Bricks are worked on sixteen cells at a time, in rows that the compiler keeps in vector
// registers.

part proofs/rows

import masks

pub const lanes = 16

pub type Lane = masks.Lane16
pub type Row = [u32; lanes]

pub inline fn row_of(item: fn(Lane) -> u32) -> Row {
  claim every lane in 0..lanes { result[lane] == item(lane) }

  var row = [u32(0); lanes]
  for lane in 0..lanes { row[lane] = item(lane) }
  row
}

pub inline fn load(cells: [u32], at: Int) -> Row {
  claim 0 <= at <= cells.size - lanes
    and every lane in 0..lanes { result[lane] == cells[at + lane] }

  part = cells[at..at + lanes]
  row_of(lane => part[lane])
}

pub inline fn load_bytes(bytes: [u8], at: Int) -> Row {
  claim 0 <= at <= bytes.size - lanes
    and every lane in 0..lanes { result[lane] == bytes[at + lane] }

  part = bytes[at..at + lanes]
  row_of(lane => part[lane])
}

pub inline fn store(edit cells: [u32], at: Int, row: Row) {
  claim every i in 0..cells.size {
    cells[i] == if at <= i < at + lanes { row[i - at] } else { (old cells)[i] }
  }

  edit part = cells[at..at + lanes]
  for lane in 0..lanes { part[lane] = row[lane] }
}

// Stores the low byte of each lane.
pub inline fn store_bytes(edit bytes: [u8], at: Int, row: Row) {
  claim every i in 0..bytes.size {
    bytes[i] == if at <= i < at + lanes { u8.wrap(row[i - at]) } else { (old bytes)[i] }
  }

  edit part = bytes[at..at + lanes]
  for lane in 0..lanes { part[lane] = u8.wrap(row[lane]) }
}

// Takes each lane from `set` if that lane of `flags` has a bit, and otherwise from `clear`.
pub inline fn choose(flags: Row, bit: u32, set: Row, clear: Row) -> Row {
  claim every lane in 0..lanes {
    result[lane] == if flags[lane] & bit != 0 { set[lane] } else { clear[lane] }
  }

  row_of(lane => if flags[lane] & bit != 0 { set[lane] } else { clear[lane] })
}

// For each byte, the positions of its set bits.
const set_bits: [[BitPosition; 8]; 256] = list_set_bits()

type BitPosition = u16 where it < 8

fn list_set_bits() -> [[BitPosition; 8]; 256] {
  var lists: [[BitPosition; 8]; 256] = [[0; 8]; 256]
  for byte in 0..256 {
    for bit in 0..8 {
      if byte >> bit & 1 == 1 {
        lists[byte][(byte & ((1 << bit) - 1)).count_ones()] = u16(bit)
      }
    }
  }

  lists
}

// A bit for each cell of a cube, for noting which ones need more work.
pub type Marks<side> { bytes: [u8; (side * side * side + 63) / 64 * 8] }
  // Nothing is marked beyond the last row.
  claim every at in max(side * side * side, lanes) / 8..@bytes.size { @bytes[at] == 0 }

pub spec fn Marks.has<side>(self, number: Int) -> Bool { is_set(@bytes, number) }

pub inline fn Marks.new<side>() -> Marks<side> {
  claim every number: Int { not result.has(number) }

  Marks<side> { bytes: [0; (side * side * side + 63) / 64 * 8] }
}

internal inline fn Marks.set_row<side>(edit self, first: Size, is_marked: fn(Lane) -> Bool) {
  proved require first % lanes == 0 and first < side * side * side
  claim every number: Size {
    @has(number)
      == if first <= number < first + lanes {
        is_marked(number - first)
      } else {
        (old self).has(number)
      }
  }

  row = masks.bitmask_x16(is_marked)
  @bytes.store_le16(first / 8, row)
  proof row_is_stored(old @bytes, @bytes, first / 8, row)
}

pub inline fn Marks.count<side>(self) -> Size {
  var count: Size = 0
  for word in 0..@bytes.size / 8 { count += @bytes.load_le64(8 * word).count_ones() }
  count
}

// Lists the marked cells' numbers in order, and returns how many there are. It has no branches on
// the marks, and so the list needs room for a few more cells than the cube has.
internal inline fn Marks.list<side>(self, edit numbers: [u16]) -> Size {
  proved require numbers.size == side * side * side + lanes
  proved require every number in numbers { number < numbers.size }
  claim never panics
  claim result <= numbers.size and every number in numbers { number < numbers.size }
  claim every number: u16 { numbers[..result].has(number) == @has(number) }
  claim every j in 0..result {
    every i in 0..j { numbers[i] < numbers[j] }
  }

  var count: Size = 0
  for word in 0..@bytes.size / 8 {
    invariant count <= word * min(64, max(side * side * side, lanes))
    invariant numbers[..count] == set_before(@bytes, 64 * word)

    marks = @word(word)
    list_word<side>(marks, u16(64 * word), edit numbers[count..count + marks_in_word<side>()])
    proof word_is_listed(@bytes, word, marks, numbers, count, 64)
    count += marks.count_ones()
  }

  count
}

// Returns the marks of 64 cells.
pub inline fn Marks.word<side>(self, word: Size) -> u64 {
  claim every k in 0..64 { has_bit(result, k) == @has(64 * word + k) }
  claim result.count_ones() <= marks_in_word<side>()

  marks = @bytes.load_le64(8 * word)
  proof word_is_loaded(@bytes, word)
  marks
}

inline fn marks_in_word<side>() -> Int {
  if side < 4 { lanes } else { 64 }
}

// Each byte writes eight numbers, and the next byte writes over those that weren't marked.
inline fn list_word<side>(marks: u64, first: u16, edit room: [u16]) {
  proved require room.size == marks_in_word<side>() and first + room.size <= 1 << 15
  claim never panics
  claim are_listed(marks, first, room, room.size)
  claim every i in 0..room.size { room[i] == (old room)[i] or room[i] < first + room.size }

  var found = [[u16(0); 8]; 8]
  for byte in 0..marks_in_word<side>() / 8 {
    invariant every done in 0..byte { are_bits_of(found[done], marks, first, done) }

    for k in 0..8 {
      found[byte][k] = set_bits[u8.wrap(marks >> (8 * byte))][k] +% (first + u16(8 * byte))
    }
  }

  for byte in 0..marks_in_word<side>() / 8 {
    spec earlier = room
    before = ones_below(marks, 8 * byte)
    edit part = room[before..before + 8]
    for k in 0..8 { part[k] = found[byte][k] }
    proof byte_is_listed(marks, first, earlier, room, byte, found[byte])
  }
}

inline fn ones_below(marks: u64, end: masks.Lane64) -> Size {
  claim result == rank(marks, end)

  proof ones_are_counted(marks, end)
  (marks & ((u64(1) << end) - 1)).count_ones()
}
