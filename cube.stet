// Where a brick's cells are kept while it's worked on.
//
// Each level is laid out as a cube whose side is a power of two, and a brick that's cut short takes
// up one corner of it. The inner loops are compiled once for each side, so that every neighbor is
// at a fixed distance, and none of them has to ask where the brick ends. The code for one side
// calls that for half the side directly, so it isn't a recursion, and a build knows how much stack
// it takes.

part proofs/cube

import ./grid { Label, Level, Point, Region, Shape }
import ./rows { lanes }
import ./symmetry { Mask }

// The shape of one level of a brick.
pub data Sides { x: Side, y: Side, z: Side }
pub type Side = Int where 1 <= it <= 64

// A position along a side.
pub type Offset = Int where 0 <= it < 64

// How many cells the largest brick has on a side at some level.
pub spec fn longest_side(level: Level) -> Int { max(1, 64 >> level) }

pub inline fn Sides.of(shape: Shape) -> Sides { Sides { x: shape.x, y: shape.y, z: shape.z } }

pub spec fn Sides.are(self, shape: Shape) -> Bool {
  @x == shape.x and @y == shape.y and @z == shape.z
}

pub inline fn Sides.halved(self) -> Sides {
  Sides { x: (@x + 1) / 2, y: (@y + 1) / 2, z: (@z + 1) / 2 }
}

// Returns the side of the smallest cube that these fit in.
pub inline fn Sides.cube(self) -> Side {
  claim result is 1 | 2 | 4 | 8 | 16 | 32 | 64
  claim result / 2 < max(@x, max(@y, @z)) <= result

  1 << (max(@x, max(@y, @z)) - 1).bit_width()
}

// Whether these take up all of the cube that they're in.
pub inline fn Sides.are_whole_cube(self, side: Side) -> Bool { @x & @y & @z == side }

// Whether the rows of lanes above these cells cover them exactly, so that they needn't be in a
// cube.
pub inline fn Sides.are_whole_rows(self) -> Bool {
  @are_whole_cube(@cube())
    or (@x == @cube() and @x >= 8 and @y % max(2, 4 * lanes / @x) == 0 and @z % 2 == 0)
}

pub inline fn Sides.are_even(self) -> Bool { (@x | @y | @z) & 1 == 0 }

// Whether these are the children of cells in a cube of some side.
pub fn Sides.are_under(self, side: Side) -> Bool { side < max(@x, max(@y, @z)) <= 2 * side }

// Returns the children of a coarser cell that aren't beyond these sides.
pub inline fn Sides.children_of(self, at: Position) -> Mask {
  present(@x - 2 * at.x, 0x55) & present(@y - 2 * at.y, 0x33) & present(@z - 2 * at.z, 0x0f)
}

inline fn present(cells_left: Int, near_half: Mask) -> Mask {
  if cells_left >= 2 { 0xff } else if cells_left == 1 { near_half } else { 0 }
}

pub data Position { x: Offset, y: Offset, z: Offset }

pub spec fn Sides.has(self, at: Position) -> Bool { at.x < @x and at.y < @y and at.z < @z }

// A cube's cells are numbered along x first, then y, then z.
pub inline fn position<side>(number: Size) -> Position {
  Position { x: number % side, y: number / side % side, z: number / (side * side) }
}

pub spec fn is_cell<side>(sides: Sides, number: Int) -> Bool {
  0 <= number < side * side * side and sides.has(position<side>(number))
}

// Returns the number of a cell's parent, in the cube above.
pub inline fn parent<side>(number: Size) -> Size {
  at = position<side>(number)
  (at.z / 2 * (side / 2) + at.y / 2) * (side / 2) + at.x / 2
}

// Whether a row of lanes starts at a number, and has any of a brick's cells.
pub spec fn is_row<side>(sides: Sides, number: Int) -> Bool {
  0 <= number < side * side * min(side, sides.z)
    and number % lanes == 0
    and number / side % side < sides.y
}

pub spec fn is_in_row<side>(sides: Sides, number: Int) -> Bool {
  number < side * side * side and is_row<side>(sides, number - number % lanes)
}

// Visits the first number of each row of lanes that has any of a brick's cells. In a small cube, a
// row of lanes covers several lines of cells.
pub inline fn each_row<side>(sides: Sides, visit: fn(Size)) {
  require sides.y <= side, sides.z <= side

  for z in 0..plane_count<side>(sides) {
    for row in 0..rows_in_plane<side>(sides) { visit(z * side * side + row * lanes) }
  }
}

pub inline fn plane_count<side>(sides: Sides) -> Int {
  if side * side < lanes { 1 } else { sides.z }
}

pub inline fn rows_in_plane<side>(sides: Sides) -> Int { (sides.y * side + lanes - 1) / lanes }

// A cube's labels have a margin before and after them, so that any row's neighbors can be loaded.
pub inline fn margin<side>() -> Size { side * side + lanes }

pub type Labels<side> = [Label; side * side * side + 2 * (side * side + lanes)]

pub inline fn labels<side>() -> Labels<side> { [0; side * side * side + 2 * (side * side + lanes)] }

// Returns an item for each cell of a cube, and enough more that the smallest has a whole row.
pub inline fn each_cell<side, T: Plain>(item: T) -> [T; side * side * side + lanes] {
  [item; side * side * side + lanes]
}

// Where one level of a brick is in a list, which may hold a whole grid.
pub data Window { sides: Sides, first: Size, row: Size, plane: Size }

// Whether a list of some size has the first `x` by `y` by `z` cells from this window's corner.
pub spec fn Window.spans(self, x: Int, y: Int, z: Int, size: Int) -> Bool {
  @first + (z - 1) * @plane + (y - 1) * @row + x <= size
}

pub spec fn Window.fits(self, size: Int) -> Bool { @spans(@sides.x, @sides.y, @sides.z, size) }

// Whether the list also has all the cells that are under these cells' parents' rows of lanes.
pub spec fn Window.fits_rows(self, size: Int) -> Bool {
  side = @sides.cube()
  y = if side <= 8 {
    side
  } else if side == 16 {
    (@sides.y + 3) / 4 * 4
  } else {
    (@sides.y + 1) / 2 * 2
  }

  @spans(side, y, if side <= 4 { side } else { (@sides.z + 1) / 2 * 2 }, size)
}

pub spec fn Window.cell(self, cells: [Label], x: Int, y: Int, z: Int) -> Label? {
  cells.get(@line(y, z) + x)
}

spec fn Window.line(self, y: Int, z: Int) -> Int { @first + z * @plane + y * @row }

// Whether none of a window's cells has a label.
pub spec fn Window.lacks(self, cells: [Label], label: Label) -> Bool {
  every at: Position {
    not @sides.has(at) or @cell(cells, at.x, at.y, at.z) != label
  }
}

// Whether no two of a window's lines overlap.
pub spec fn Window.has_separate_lines(self) -> Bool {
  @sides.x <= @row and @sides.y * @row <= @plane
}

// Whether an index in the list is outside the window.
pub spec fn Window.misses(self, index: Int) -> Bool {
  opaque

  every z in 0..@sides.z {
    every y in 0..@sides.y { not (0 <= index - @line(y, z) < @sides.x) }
  }
}

pub spec fn Window.leaves_the_rest(self, before: [Label], after: [Label]) -> Bool {
  after.size == before.size and every at in 0..after.size {
    if @misses(at) { after[at] == before[at] }
  }
}

// Whether this is the corner of a cube, so that no two of its lines overlap.
pub spec fn Window.is_in_cube(self) -> Bool {
  @plane == @row * @row and @row % 2 == 0 and max(@sides.x, max(@sides.y, @sides.z)) <= @row <= 64
}

// The same window, with the cells just beyond each odd side.
pub spec fn Window.padded(self) -> Window {
  Sides { x, y, z } = @sides
  Window { ..self, sides: Sides { x: x + x % 2, y: y + y % 2, z: z + z % 2 } }
}

internal fn Window.of(whole: Shape, region: Region) -> Window {
  proved require whole.contains(region)
    and region.shape.is_brick()
    and whole.cell_count() is not none
  claim never panics
  claim result.fits(whole.x * whole.y * whole.z)

  Window {
    sides: Sides.of(region.shape),
    first: whole.index(region.origin.x, region.origin.y, region.origin.z),
    row: whole.x,
    plane: whole.x * whole.y,
  }
}

// For a list that has the cells of one region, of which these are a part.
internal fn Window.on_part(whole: Region, part: Region) -> Window {
  proved require whole.contains(part)
    and part.shape.is_brick()
    and whole.shape.cell_count() is not none
  claim never panics
  claim result.sides.are(part.shape) and result.fits(whole.shape.x * whole.shape.y * whole.shape.z)
  claim result.is_on(whole, part)

  Window.of(whole.shape, whole.locate(part))
}

// Copies the cells that a brick shares with a box, from the box's list into the brick's.
internal fn paste_overlap(edit cells: [Label], brick: Region, from: [Label], box: Region) {
  proved require brick.shape.is_brick() and brick.has_end() and brick.meets(box)
  proved require brick.shape.cell_count() == cells.size and box.shape.cell_count() == from.size
  claim never panics
  claim every point: Point { shows_box(old cells, cells, brick, from, box, point) }

  shared = brick.overlap(box)
  (window, source) = (Window.on_part(brick, shared), Window.on_part(box, shared))
  window.paste(edit cells, from, source)
  prove every point: Point { shows_box(old cells, cells, brick, from, box, point) } by {
    if brick.has(point) and box.has(point) {
      part_is_copied(cells, window, brick, from, source, box, shared, point)
    } else if brick.has(point) {
      rest_is_missed(window, brick, shared, point)
    }
  }
}

// A brick's cell has the box's label if it's in the box, and otherwise the one that it had.
pub spec fn shows_box(
  before: [Label],
  after: [Label],
  brick: Region,
  from: [Label],
  box: Region,
  point: Point,
) -> Bool {
  not brick.has(point)
    or brick.label(after, point)
      == if box.has(point) { box.label(from, point) } else { brick.label(before, point) }
}

// For a list that has just these cells.
pub fn Window.whole(shape: Shape) -> Window {
  Window { sides: Sides.of(shape), first: 0, row: shape.x, plane: shape.x * shape.y }
}

pub inline fn Window.in_cube(sides: Sides, side: Side, first: Size) -> Window {
  Window { sides, first, row: side, plane: side * side }
}

// Returns room for these cells in their cube. The planes that no row of lanes reaches are left out.
pub fn Sides.new_cube(self) -> List<Label> {
  claim never panics
  claim result.size == @cube() * @cube() * max(4, @z + 1)
  claim Window.in_cube(self, @cube(), 0).fits(result.size)
  claim Window.in_cube(self, @cube(), 0).fits_rows(result.size)

  List.filled(@cube() * @cube() * max(4, @z + 1), 0)
}

pub inline fn Window.index(self, x: Offset, y: Offset, z: Offset) -> Int {
  @first + z * @plane + y * @row + x
}

// Returns where a coarser cell's children are, as four pairs along x.
pub inline fn Window.pairs(self, at: Position) -> [Int; 4] {
  start = @index(2 * at.x, 2 * at.y, 2 * at.z)
  [start, start + @row, start + @plane, start + @plane + @row]
}

// Where a child is, given the number of its parent in the cube above.
pub spec fn Window.child_index<side>(self, number: Int, child: Int) -> Int {
  opaque

  x = 2 * (number % side) + child % 2
  y = 2 * (number / side % side) + child / 2 % 2
  z = 2 * (number / (side * side)) + child / 4
  @first + z * @plane + y * @row + x
}

pub spec fn Window.family<side>(self, cells: [Label], number: Int) -> [Label; 8] {
  opaque

  claim every child in 0..8 {
    result[child] == (cells.get(@child_index<side>(number, child)) else 0)
  }

  var children = [Label(0); 8]
  for child in 0..8 {
    children[child] = cells.get(@child_index<side>(number, child)) else 0
  }

  children
}

// Returns how far each child is from child 0.
pub inline fn Window.child_offsets(self) -> [Int; 8] {
  [0, 1, @row, @row + 1, @plane, @plane + 1, @plane + @row, @plane + @row + 1]
}

pub inline fn Window.children<side>(self, cells: [Label], number: Size) -> [Label; 8] {
  claim result == @family<side>(cells, number)

  var children = [Label(0); 8]
  for pair, start in @pairs(position<side>(number)) {
    both = cells[start..start + 2]
    (children[2 * pair], children[2 * pair + 1]) = (both[0], both[1])
  }

  children
}

// Copies in the cells of another window with the same sides.
internal simd fn Window.paste(self, edit cells: [Label], from: [Label], source: Window) {
  proved require @sides == source.sides and @fits(cells.size) and source.fits(from.size)
  claim never panics
  claim if @has_separate_lines() { @is_pasted(cells, from, source, 0, @sides.z) }
  claim @leaves_the_rest(old cells, cells)

  for z in 0..@sides.z {
    invariant if @has_separate_lines() { @is_pasted(cells, from, source, 0, z) }

    for y in 0..@sides.y {
      invariant if @has_separate_lines() { @is_pasted(cells, from, source, y, z) }

      prove every at in @line(y, z)..@line(y, z) + @sides.x { not @misses(at) }
      (to, start) = (@index(0, y, z), source.index(0, y, z))
      cells.prefetch(to + 2 * @plane + @sides.x - 1)
      from.prefetch(start + 2 * source.plane + @sides.x - 1)
      cells[to..to + @sides.x].copy_from(from[start..start + @sides.x])
    }
  }
}

internal simd fn Window.fill(self, edit cells: [Label], label: Label) {
  proved require @fits(cells.size)
  claim never panics

  for z in 0..@sides.z {
    for y in 0..@sides.y {
      start = @index(0, y, z)
      cells[start..start + @sides.x].fill(label)
    }
  }
}

// Along each odd side, copies the last cells to the ones just beyond them. That doubles every vote
// there, so it changes neither the winner nor which label comes first.
internal fn Window.pad_to_even(self, edit cells: [Label]) {
  proved require @is_in_cube()
  claim every at: Position {
    if @sides.has(at) {
      @cell(cells, at.x, at.y, at.z) == @cell(old cells, at.x, at.y, at.z)
    }
  }

  claim every label: Label {
    if @lacks(old cells, label) { @padded().lacks(cells, label) }
  }

  Sides { x, y, z } = @sides
  if x % 2 == 1 { @pad_lines(edit cells) }

  if y % 2 == 1 { @pad_planes(edit cells) }

  spec deep = cells
  if z % 2 == 1 {
    cells.copy_items(@index(0, 0, z - 1), @index(0, 0, z), @plane)
  }

  prove every at: Position {
    if @padded().sides.has(at) {
      from = @sides.nearest(at)
      @sides.has(from)
        and @cell(cells, at.x, at.y, at.z) == @cell(old cells, from.x, from.y, from.z)
    }
  } by {
    near = @sides.nearest(at)
    prove at.y * @row + at.x < @plane
    prove @cell(cells, at.x, at.y, at.z) == @cell(deep, at.x, at.y, near.z)
  }
}

inline fn Window.pad_lines(self, edit cells: [Label]) {
  proved require @is_in_cube() and @sides.x < @row
  claim @has_padded_lines(old cells, cells, 0, @sides.z)

  for z in 0..@sides.z {
    invariant @has_padded_lines(old cells, cells, 0, z)

    for y in 0..@sides.y {
      invariant @has_padded_lines(old cells, cells, y, z)

      proof lines_are_apart(self, y, z)
      prove @cell(cells, @sides.x - 1, y, z) == @cell(old cells, @sides.x - 1, y, z)
      cells[@index(@sides.x, y, z)] = cells[@index(@sides.x - 1, y, z)]
    }
  }
}

inline fn Window.pad_planes(self, edit cells: [Label]) {
  proved require @is_in_cube() and @sides.y < @row
  claim @has_padded_planes(old cells, cells, @sides.z)

  for z in 0..@sides.z {
    invariant @has_padded_planes(old cells, cells, z)

    proof lines_are_apart(self, @sides.y, z)
    prove every x in 0..@row {
      @cell(cells, x, @sides.y - 1, z) == @cell(old cells, x, @sides.y - 1, z)
    }

    cells.copy_items(@index(0, @sides.y - 1, z), @index(0, @sides.y, z), @row)
  }
}

// A row of lanes has 32 children in each of the four pairs. This visits each stretch of those
// that's together in the window, with its place among the 32, and its place in the window.
pub inline fn Window.each_line<side>(self, number: Size, pair: Int, visit: fn(Int, Int)) {
  start = @pairs(position<side>(number))[pair]
  for line in 0..line_count<side>() { visit(2 * side * line, start + @line_offset<side>(line)) }
}

inline fn line_count<side>() -> Int { min(side * side, max(lanes / side, 1)) }

inline fn Window.line_offset<side>(self, line: Int) -> Int {
  2 * (line % side) * @row + 2 * (line / side) * @plane
}

// Returns one of those pairs. In a cube with fewer cells than lanes, the rest are blank.
internal inline fn Window.load_pair<side, T: Plain + Equal>(
  self,
  cells: [T],
  number: Size,
  pair: Int,
  blank: T,
) -> [T; 2 * lanes] {
  proved require number % lanes == 0 and number < side * side * side and 0 <= pair < 4
  claim every k in 0..2 * min(lanes, side * side * side) {
    cells.get(@child_index<side>(number + k / 2, 2 * pair + k % 2)) == result[k]
  }

  var both = [blank; 2 * lanes]
  first = @pairs(position<side>(number))[pair]
  for line in 0..line_count<side>() {
    invariant every k in 0..line * line_size<side>() {
      cells.get(@child_index<side>(number + k / 2, 2 * pair + k % 2)) == both[k]
    }

    (place, start) = (line * line_size<side>(), first + @line_offset<side>(line))
    prove every k in place..place + line_size<side>() {
      @child_index<side>(number + k / 2, 2 * pair + k % 2) == start + k - place
    }

    part = cells[start..start + line_size<side>()]
    for k in 0..line_size<side>() { both[place + k] = part[k] }
  }

  both
}

internal inline fn Window.store_pair<side>(
  self,
  edit cells: [Label],
  number: Size,
  pair: Int,
  both: [Label; 2 * lanes],
) {
  proved require @sides.are_under(side) and is_row<side>(@sides.halved(), number)
  proved require 0 <= pair < 4 and @fits_rows(cells.size)
  claim never panics

  @each_line<side>(number, pair, (place, start) => {
    edit line = cells[start..start + line_size<side>()]
    for k in 0..line_size<side>() { line[k] = both[place + k] }
  })
}

// In a whole grid, a brick's lines are short and far apart, so the processor can't guess which
// comes next. This fetches what a row of lanes has in one of its two planes, in the brick that's
// `ahead` along x. Callers fetch each plane in a different loop, so that memory is busy for longer.
internal inline fn Window.prefetch<side>(
  self,
  cells: [Label],
  number: Size,
  plane: Int,
  ahead: Int,
) {
  proved require @sides.are_under(side) and is_row<side>(@sides.halved(), number)
  proved require 0 <= plane < 2 and 0 <= ahead < 2
  claim never panics

  if side < lanes / 2 or @row <= 2 * side { return }
  for pair in 2 * plane..2 * plane + 2 {
    @each_line<side>(number, pair, (_, start) => {
      for k in 0..line_size<side>() by lanes {
        cells.prefetch(start + 2 * side * ahead + k + lanes - 1)
      }
    })
  }
}

pub inline fn line_size<side>() -> Int { 2 * min(side, lanes) }
