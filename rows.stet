// Bricks are worked on sixteen cells at a time, in rows that the compiler keeps in vector
// registers.

import masks

pub const lanes = 16

pub type Lane = masks.Lane16
pub type Row = [u32; lanes]

pub inline fn row_of(item: fn(Lane) -> u32) -> Row {
  var row = [u32(0); lanes]
  for lane in 0..lanes { row[lane] = item(lane) }
  row
}

pub inline fn load(cells: [u32], at: Int) -> Row {
  part = cells[at..at + lanes]
  row_of(lane => part[lane])
}

pub inline fn load_bytes(bytes: [u8], at: Int) -> Row {
  part = bytes[at..at + lanes]
  row_of(lane => part[lane])
}

pub inline fn store(edit cells: [u32], at: Int, row: Row) {
  edit part = cells[at..at + lanes]
  for lane in 0..lanes { part[lane] = row[lane] }
}

// Stores the low byte of each lane.
pub inline fn store_bytes(edit bytes: [u8], at: Int, row: Row) {
  edit part = bytes[at..at + lanes]
  for lane in 0..lanes { part[lane] = u8.wrap(row[lane]) }
}

// Takes each lane from `set` if that lane of `flags` has a bit, and otherwise from `clear`.
pub inline fn choose(flags: Row, bit: u32, set: Row, clear: Row) -> Row {
  row_of(lane => if flags[lane] & bit != 0 { set[lane] } else { clear[lane] })
}

// For each byte, the positions of its set bits.
const set_bits: [[u16; 8]; 256] = list_set_bits()

fn list_set_bits() -> [[u16; 8]; 256] {
  var lists = [[u16(0); 8]; 256]
  for byte in 0..256 {
    for bit in 0..8 {
      if byte >> bit & 1 == 1 {
        lists[byte][(byte & ((1 << bit) - 1)).count_ones()] = u16(bit)
      }
    }
  }

  lists
}

// Adds the numbers of some of a row's cells to the `count` that are listed, and returns the new
// count. It has no branches, and so the list needs room for the whole row.
pub inline fn pick(
  edit list: [u16],
  count: Size,
  first: Size,
  is_picked: fn(Lane) -> Bool,
) -> Size {
  picked = masks.bitmask_x16(is_picked)
  (low, high) = (u8.wrap(picked), u8(picked >> 8))
  edit room = list[count..count + lanes]
  start = u16(first)
  for k in 0..8 { room[k] = set_bits[low][k] +% start }
  edit rest = room[low.count_ones()..low.count_ones() + 8]
  for k in 0..8 { rest[k] = set_bits[high][k] +% (start +% 8) }
  count + picked.count_ones()
}
