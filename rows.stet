// Bricks are worked on sixteen cells at a time, in rows that the compiler keeps in vector
// registers.

import masks

pub const lanes = 16

pub type Lane = masks.Lane16
pub type Row = [u32; lanes]

pub inline fn row_of(item: fn(Lane) -> u32) -> Row {
  var row = [u32(0); lanes]
  for lane in 0..lanes { row[lane] = item(lane) }
  row
}

pub inline fn load(cells: [u32], at: Int) -> Row {
  claim 0 <= at <= cells.size - lanes
    and every lane in 0..lanes { result[lane] == cells[at + lane] }

  part = cells[at..at + lanes]
  row_of(lane => part[lane])
}

pub inline fn load_bytes(bytes: [u8], at: Int) -> Row {
  claim 0 <= at <= bytes.size - lanes
    and every lane in 0..lanes { result[lane] == bytes[at + lane] }

  part = bytes[at..at + lanes]
  row_of(lane => part[lane])
}

pub inline fn store(edit cells: [u32], at: Int, row: Row) {
  edit part = cells[at..at + lanes]
  for lane in 0..lanes { part[lane] = row[lane] }
}

// Stores the low byte of each lane.
pub inline fn store_bytes(edit bytes: [u8], at: Int, row: Row) {
  edit part = bytes[at..at + lanes]
  for lane in 0..lanes { part[lane] = u8.wrap(row[lane]) }
}

// Takes each lane from `set` if that lane of `flags` has a bit, and otherwise from `clear`.
pub inline fn choose(flags: Row, bit: u32, set: Row, clear: Row) -> Row {
  row_of(lane => if flags[lane] & bit != 0 { set[lane] } else { clear[lane] })
}

// For each byte, the positions of its set bits.
const set_bits: [[BitPosition; 8]; 256] = list_set_bits()

type BitPosition = u16 where it < 8

fn list_set_bits() -> [[BitPosition; 8]; 256] {
  var lists: [[BitPosition; 8]; 256] = [[0; 8]; 256]
  for byte in 0..256 {
    for bit in 0..8 {
      if byte >> bit & 1 == 1 {
        lists[byte][(byte & ((1 << bit) - 1)).count_ones()] = u16(bit)
      }
    }
  }

  lists
}

// A bit for each cell of a cube, for noting which ones need more work.
pub type Marks<side> { bytes: [u8; (side * side * side + 63) / 64 * 8] }
  // Nothing is marked beyond the last row.
  claim every at in max(side * side * side, lanes) / 8..@bytes.size { @bytes[at] == 0 }

pub inline fn Marks.new<side>() -> Marks<side> {
  Marks<side> { bytes: [0; (side * side * side + 63) / 64 * 8] }
}

pub inline fn Marks.set_row<side>(edit self, first: Size, is_marked: fn(Lane) -> Bool) {
  proved require first % lanes == 0 and first < side * side * side

  @bytes.store_le16(first / 8, masks.bitmask_x16(is_marked))
}

pub inline fn Marks.count<side>(self) -> Size {
  var count: Size = 0
  for word in 0..@bytes.size / 8 { count += @bytes.load_le64(8 * word).count_ones() }
  count
}

// Lists the marked cells' numbers in order, and returns how many there are. It has no branches on
// the marks, and so the list needs room for a few more cells than the cube has.
pub inline fn Marks.list<side>(self, edit numbers: [u16]) -> Size {
  proved require numbers.size == side * side * side + lanes
  proved require every number in numbers { number < numbers.size }
  claim never panics
  claim result <= numbers.size and every number in numbers { number < numbers.size }

  var count: Size = 0
  for word in 0..@bytes.size / 8 {
    invariant count <= word * min(64, max(side * side * side, lanes))
    invariant every number in numbers { number < numbers.size }

    marks = @bytes.load_le64(8 * word)
    var found = [[u16(0); 8]; 8]
    for byte in 0..min(8, (side * side * side + 7) / 8) {
      first = u16(64 * word + 8 * byte)
      for k in 0..8 {
        found[byte][k] = set_bits[u8.wrap(marks >> (8 * byte))][k] +% first
      }
    }

    edit room = numbers[count..count + min(64, side * side * side + 7)]
    for byte in 0..min(8, (side * side * side + 7) / 8) {
      before = (marks & ((u64(1) << (8 * byte)) - 1)).count_ones()
      edit part = room[before..before + 8]
      for k in 0..8 { part[k] = found[byte][k] }
    }

    count += marks.count_ones()
  }

  count
}

// Visits the marked cells in order. This is quicker than a list if there are very few.
pub inline fn Marks.each<side>(self, visit: fn(Size)) {
  for word in 0..@bytes.size / 8 {
    var marks = @bytes.load_le64(8 * word)
    while marks != 0 {
      visit(64 * word + masks.first_set_bit(marks))
      marks = masks.clear_first_set_bit(marks)
    }
  }
}
