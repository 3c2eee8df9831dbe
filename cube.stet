// Where a brick's cells are kept while it's worked on.
//
// Each level is laid out as a cube whose side is a power of two, and a brick that's cut short takes
// up one corner of it. The inner loops are compiled once for each side, so that every neighbor is
// at a fixed distance, and none of them has to ask where the brick ends.

import ./grid { Label, Level, Region, Shape }
import ./rows { Row, lanes }
import ./symmetry { Mask }

// The shape of one level of a brick.
pub data Sides { x: Side, y: Side, z: Side }
pub type Side = Int where 1 <= it <= 64

// A position along a side.
pub type Offset = Int where 0 <= it < 64

pub inline fn Sides.of(shape: Shape) -> Sides { Sides { x: shape.x, y: shape.y, z: shape.z } }

pub inline fn Sides.halved(self) -> Sides {
  Sides { x: (@x + 1) / 2, y: (@y + 1) / 2, z: (@z + 1) / 2 }
}

// Returns the side of the smallest cube that these fit in.
pub inline fn Sides.cube(self) -> Side { 1 << (max(@x, max(@y, @z)) - 1).bit_width() }

pub inline fn Sides.fill(self, side: Side) -> Bool { @x & @y & @z == side }

// Whether the rows of lanes above these cells cover them exactly, so that they needn't be in a
// cube.
pub inline fn Sides.are_whole_rows(self) -> Bool {
  @fill(@cube()) or (@x == @cube() and @x >= 8 and @y % max(2, 4 * lanes / @x) == 0 and @z % 2 == 0)
}

pub inline fn Sides.are_even(self) -> Bool { (@x | @y | @z) & 1 == 0 }

// Returns the children of a coarser cell that aren't beyond these sides.
pub inline fn Sides.children_of(self, at: Position) -> Mask {
  present(@x - 2 * at.x, 0x55) & present(@y - 2 * at.y, 0x33) & present(@z - 2 * at.z, 0x0f)
}

inline fn present(cells_left: Int, near_half: Mask) -> Mask {
  if cells_left >= 2 { 0xff } else if cells_left == 1 { near_half } else { 0 }
}

pub data Position { x: Offset, y: Offset, z: Offset }

// A cube's cells are numbered along x first, then y, then z.
pub inline fn position<side>(number: Size) -> Position {
  Position { x: number % side, y: number / side % side, z: number / (side * side) }
}

// Returns the number of a cell's parent, in the cube above.
pub inline fn parent<side>(number: Size) -> Size {
  at = position<side>(number)
  (at.z / 2 * (side / 2) + at.y / 2) * (side / 2) + at.x / 2
}

// Visits the first number of each row of lanes that has any of a brick's cells. In a small cube, a
// row of lanes covers several lines of cells.
pub inline fn each_row<side>(sides: Sides, visit: fn(Size)) {
  require sides.y <= side, sides.z <= side

  for z in 0..if side * side < lanes { 1 } else { sides.z } {
    for row in 0..(sides.y * side + lanes - 1) / lanes { visit(z * side * side + row * lanes) }
  }
}

// A cube's labels have a margin before and after them, so that any row's neighbors can be loaded.
pub inline fn margin<side>() -> Size { side * side + lanes }

pub type Labels<side> = [Label; side * side * side + 2 * (side * side + lanes)]

pub inline fn labels<side>() -> Labels<side> { [0; side * side * side + 2 * (side * side + lanes)] }

// Returns an item for each cell of a cube, and enough more that the smallest has a whole row.
pub inline fn each_cell<side, T: Plain>(item: T) -> [T; side * side * side + lanes] {
  [item; side * side * side + lanes]
}

// Where one level of a brick is in a list, which may hold a whole grid.
pub data Window { sides: Sides, first: Size, row: Size, plane: Size }

pub fn Window.of(whole: Shape, region: Region) -> Window {
  Window {
    sides: Sides.of(region.shape),
    first: whole.index(region.origin.x, region.origin.y, region.origin.z),
    row: whole.x,
    plane: whole.x * whole.y,
  }
}

// For a list that has just these cells.
pub fn Window.whole(shape: Shape) -> Window {
  Window { sides: Sides.of(shape), first: 0, row: shape.x, plane: shape.x * shape.y }
}

pub inline fn Window.in_cube(sides: Sides, side: Side, first: Size) -> Window {
  Window { sides, first, row: side, plane: side * side }
}

// Returns room for these cells in their cube. The planes that no row of lanes reaches are left out.
pub fn Sides.new_cube(self) -> List<Label> { List.filled(@cube() * @cube() * max(4, @z + 1), 0) }

pub inline fn Window.index(self, x: Offset, y: Offset, z: Offset) -> Int {
  @first + z * @plane + y * @row + x
}

// Returns where a coarser cell's children are, as four pairs along x.
pub inline fn Window.pairs(self, at: Position) -> [Int; 4] {
  start = @index(2 * at.x, 2 * at.y, 2 * at.z)
  [start, start + @row, start + @plane, start + @plane + @row]
}

pub inline fn Window.children(self, cells: [Label], at: Position) -> [Label; 8] {
  var children = [Label(0); 8]
  for pair, start in @pairs(at) {
    both = cells[start..start + 2]
    (children[2 * pair], children[2 * pair + 1]) = (both[0], both[1])
  }

  children
}

// Copies in the cells of another window with the same sides.
pub simd fn Window.paste(self, edit cells: [Label], from: [Label], source: Window) {
  for z in 0..@sides.z {
    for y in 0..@sides.y {
      (to, start) = (@index(0, y, z), source.index(0, y, z))
      cells.prefetch(to + 2 * @plane + @sides.x - 1)
      from.prefetch(start + 2 * source.plane + @sides.x - 1)
      cells[to..to + @sides.x].copy_from(from[start..start + @sides.x])
    }
  }
}

pub simd fn Window.fill(self, edit cells: [Label], label: Label) {
  for z in 0..@sides.z {
    for y in 0..@sides.y {
      start = @index(0, y, z)
      cells[start..start + @sides.x].fill(label)
    }
  }
}

// Along each odd side, copies the last cells to the ones just beyond them. That doubles every vote
// there, so it changes neither the winner nor which label comes first.
pub fn Window.pad_to_even(self, edit cells: [Label]) {
  Sides { x, y, z } = @sides
  if x % 2 == 1 {
    for k in 0..z {
      for j in 0..y { cells[@index(x, j, k)] = cells[@index(x - 1, j, k)] }
    }
  }

  if y % 2 == 1 {
    for k in 0..z { cells.copy_items(@index(0, y - 1, k), @index(0, y, k), @row) }
  }

  if z % 2 == 1 {
    cells.copy_items(@index(0, 0, z - 1), @index(0, 0, z), @plane)
  }
}

// A row of lanes has 32 children in each of the four pairs. This visits each stretch of those
// that's together in the window, with its place among the 32, and its place in the window.
pub inline fn Window.each_line<side>(self, number: Size, pair: Int, visit: fn(Int, Int)) {
  start = @pairs(position<side>(number))[pair]
  for line in 0..min(side * side, max(lanes / side, 1)) {
    visit(2 * side * line, start + 2 * (line % side) * @row + 2 * (line / side) * @plane)
  }
}

// In a whole grid, a brick's lines are short and far apart, so the processor can't guess which
// comes next. This fetches what a row of lanes has in one of its two planes, in the brick that's
// `ahead` along x. Callers fetch each plane in a different loop, so that memory is busy for longer.
pub inline fn Window.prefetch<side>(self, cells: [Label], number: Size, plane: Int, ahead: Int) {
  if side < lanes / 2 or @row <= 2 * side { return }
  for pair in 2 * plane..2 * plane + 2 {
    @each_line<side>(number, pair, (_, start) => {
      for k in 0..line_size<side>() by lanes {
        cells.prefetch(start + 2 * side * ahead + k + lanes - 1)
      }
    })
  }
}

pub inline fn line_size<side>() -> Int { 2 * min(side, lanes) }
