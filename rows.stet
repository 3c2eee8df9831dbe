// Bricks are worked on sixteen cells at a time, in rows that the compiler keeps in vector
// registers. This module says where a brick's rows are, and makes lists of cells that were picked
// out of them.

import masks
import ./grid { Label, Level, Region, Shape }
import ./symmetry { Mask }

pub const lanes = 16

pub type Lane = masks.Lane16
pub type Row = [u32; lanes]

pub inline fn row_of(item: fn(Lane) -> u32) -> Row {
  var row = [u32(0); lanes]
  for lane in 0..lanes { row[lane] = item(lane) }
  row
}

pub inline fn load(cells: [Label], at: Int) -> Row {
  part = cells[at..at + lanes]
  row_of(lane => part[lane])
}

pub inline fn load_bytes(bytes: [u8], at: Int) -> Row {
  part = bytes[at..at + lanes]
  row_of(lane => part[lane])
}

pub inline fn store(edit cells: [Label], at: Int, row: Row) {
  edit part = cells[at..at + lanes]
  for lane in 0..lanes { part[lane] = row[lane] }
}

// Stores the low byte of each lane.
pub inline fn store_bytes(edit bytes: [u8], at: Int, row: Row) {
  edit part = bytes[at..at + lanes]
  for lane in 0..lanes { part[lane] = u8.wrap(row[lane]) }
}

const lane_numbers: [i32; lanes] = [0, 1, 2, 3, 4, 5, 6, 7, 8, 9, 10, 11, 12, 13, 14, 15]

// Returns `first` in the first `count` lanes, and `rest` in the others.
pub inline fn join(count: Int, first: Row, rest: Row) -> Row {
  limit = i32(count)
  row_of(lane => if lane_numbers[lane] < limit { first[lane] } else { rest[lane] })
}

// The shape of one level of a brick.
pub data Sides { x: Side, y: Side, z: Side }
pub type Side = Int where 1 <= it <= 64

// A position along a side.
pub type Offset = Int where 0 <= it < 64

pub fn Sides.of(shape: Shape, level: Level) -> Sides {
  Shape { x, y, z } = shape.at_level(level)
  Sides { x, y, z }
}

// Returns the children of a coarser cell that aren't beyond these sides.
pub inline fn Sides.children_of(self, x: Offset, y: Offset, z: Offset) -> Mask {
  (if 2 * x + 1 < @x { u8(0xff) } else { 0x55 })
    & (if 2 * y + 1 < @y { u8(0xff) } else { 0x33 })
    & (if 2 * z + 1 < @z { u8(0xff) } else { 0x0f })
}

// Where one level of a brick is in a list, which may hold a whole grid.
pub data Window { sides: Sides, first: Size, row: Size, plane: Size }

pub fn Window.of(whole: Shape, region: Region) -> Window {
  Window {
    sides: Sides.of(region.shape, 0),
    first: whole.index(region.origin.x, region.origin.y, region.origin.z),
    row: whole.x,
    plane: whole.x * whole.y,
  }
}

pub fn Window.whole(shape: Shape) -> Window {
  Window { sides: Sides.of(shape, 0), first: 0, row: shape.x, plane: shape.x * shape.y }
}

pub inline fn Window.index(self, x: Int, y: Int, z: Int) -> Int {
  @first + z * @plane + y * @row + x
}

// Copies in cells that run along x first, then y, then z.
pub fn Window.paste(self, edit cells: [Label], from: [Label]) {
  for z in 0..@sides.z {
    for y in 0..@sides.y {
      at = @index(0, y, z)
      cells[at..at + @sides.x].copy_from(from.chunk(z * @sides.y + y, @sides.x))
    }
  }
}

// Returns the labels of a coarser cell's children. At a far edge, the last cell stands in for the
// missing one too. That doubles every vote, so it changes neither the winner nor which comes first.
pub inline fn Window.children(self, cells: [Label], x: Offset, y: Offset, z: Offset) -> [Label; 8] {
  a = @index(2 * x, 2 * y, 2 * z)
  b = if 2 * y + 1 < @sides.y { a + @row } else { a }
  up = if 2 * z + 1 < @sides.z { @plane } else { 0 }
  step = Int(2 * x + 1 < @sides.x)
  [
    cells[a],
    cells[a + step],
    cells[b],
    cells[b + step],
    cells[a + up],
    cells[a + up + step],
    cells[b + up],
    cells[b + up + step],
  ]
}

// How the cells of a level above 0 are numbered. Rows are padded to whole vectors, and planes to a
// power of two, so that a number comes apart by shifts.
pub data Frame { sides: Sides, x_bits: XBits, y_bits: YBits }
type XBits = Int where 4 <= it <= 5
type YBits = Int where 0 <= it <= 5

// A list of a frame's labels has this many spare cells at each end, for rows that are read too far.
pub const margin = 16

pub fn Frame.of(shape: Shape, level: Level) -> Frame {
  sides = Sides.of(shape, level)
  Frame { sides, x_bits: max(4, (sides.x - 1).bit_width()), y_bits: (sides.y - 1).bit_width() }
}

pub inline fn Frame.size(self) -> Size { @sides.z << @y_bits << @x_bits }

pub inline fn Frame.index(self, x: Offset, y: Offset, z: Offset) -> Size {
  (((z << @y_bits) + y) << @x_bits) + x
}

pub inline fn Frame.position(self, index: Size) -> (Offset, Offset, Offset) {
  row = index >> @x_bits
  (index & ((1 << @x_bits) - 1), row & ((1 << @y_bits) - 1), row >> @y_bits)
}

pub inline fn Frame.window(self) -> Window {
  Window { sides: @sides, first: margin, row: 1 << @x_bits, plane: 1 << @y_bits << @x_bits }
}

// Visits the first cell of each row of lanes, in the order of their numbers.
pub inline fn Frame.each_row(self, visit: fn(Offset, Offset, Offset)) {
  for z in 0..@sides.z {
    for y in 0..@sides.y {
      for x in 0..@sides.x by lanes { visit(x, y, z) }
    }
  }
}

// For each byte, the positions of its set bits.
const set_bits: [[u16; 8]; 256] = list_set_bits()

fn list_set_bits() -> [[u16; 8]; 256] {
  var lists = [[u16(0); 8]; 256]
  for byte in 0..256 {
    for bit in 0..8 {
      if byte >> bit & 1 == 1 {
        lists[byte][(byte & ((1 << bit) - 1)).count_ones()] = u16(bit)
      }
    }
  }

  lists
}

// Adds the numbers of some of a row's cells to the `count` that are listed, and returns the new
// count. It has no branches, and so the list needs room for the whole row.
pub inline fn pick(
  edit list: [u16],
  count: Size,
  first: Size,
  is_picked: fn(Lane) -> Bool,
) -> Size {
  picked = masks.bitmask_x16(is_picked)
  (low, high) = (u8.wrap(picked), u8(picked >> 8))
  edit room = list[count..count + lanes]
  start = u16(first)
  for k in 0..8 { room[k] = set_bits[low][k] +% start }
  edit rest = room[low.count_ones()..low.count_ones() + 8]
  for k in 0..8 { rest[k] = set_bits[high][k] +% (start +% 8) }
  count + picked.count_ones()
}
