// Boxes of labeled cells, and the parts of them.

// The number of the bone, stone or asphalt that a cell belongs to.
pub type Label = u32

// How many times a grid has been halved along each axis, so 0 is full detail. A Size is at most
// 2^56, so every grid is down to one cell by the last level.
pub type Level = Int where 0 <= it <= 56

// The number of cells along each axis.
pub data Shape { x: Size, y: Size, z: Size }

// The position of a cell, counting from 0.
pub data Point { x: Size, y: Size, z: Size }

// A box of cells inside a grid. Its origin is its cell with the lowest coordinates.
pub data Region { origin: Point, shape: Shape }

// The cells run along x first, then y, then z.
pub type Grid { pub readonly shape: Shape, pub readonly cells: List<Label> }
  where shape.cell_count() == cells.size

// The number of cells that were given isn't the number that the shape has.
pub data WrongCellCount { shape: Shape, given: Size }

WrongCellCount is Shown {
  fn text(self) -> Text {
    "{@given} cells don't make a grid of {@shape.x} by {@shape.y} by {@shape.z}"
  }
}

// Returns none if there are too many cells to count in a Size.
pub fn Shape.cell_count(self) -> Size? {
  claim if result is some(count) { count == @x * @y * @z } else { @x * @y * @z > 1 << 56 }

  if @x == 0 or @y == 0 or @z == 0 { return 0 }
  Size.of(try (try @x.checked_mul(@y)).checked_mul(@z))
}

internal inline fn Shape.count_to_allocate(self) -> Size {
  @cell_count() else panic("the grid has more cells than any memory can hold")
}

// Returns the shape at a coarser level. A coarse cell at a far edge may cover fewer cells.
pub fn Shape.at_level(self, level: Level) -> Shape {
  round_up = (1 << level) - 1
  Shape { x: (@x + round_up) >> level, y: (@y + round_up) >> level, z: (@z + round_up) >> level }
}

// Returns the first level at which no axis has more than one cell.
pub fn Shape.top_level(self) -> Level {
  if @longest() == 0 { 0 } else { (@longest() - 1).bit_width() }
}

internal fn Shape.longest(self) -> Size { max(@x, max(@y, @z)) }

// Whether this could be the shape of a brick.
internal spec fn Shape.is_brick(self) -> Bool { min(@x, min(@y, @z)) > 0 and @longest() <= 64 }

pub fn Shape.has(self, point: Point) -> Bool { point.x < @x and point.y < @y and point.z < @z }

internal fn Shape.is_empty(self) -> Bool { @x == 0 or @y == 0 or @z == 0 }

// Whether a region is inside this shape. An empty one may be at the far edge, but not beyond it.
internal fn Shape.encloses(self, region: Region) -> Bool {
  Region { origin, shape } = region
  origin.x + shape.x <= @x and origin.y + shape.y <= @y and origin.z + shape.z <= @z
}

// Whether a region is inside this shape, and isn't empty.
internal spec fn Shape.contains(self, region: Region) -> Bool {
  Region { origin, shape } = region
  0 < shape.x <= @x - origin.x and 0 < shape.y <= @y - origin.y and 0 < shape.z <= @z - origin.z
}

internal spec fn Region.sticks_out_of(self, whole: Shape) -> Bool {
  @origin.x + @shape.x > whole.x or @origin.y + @shape.y > whole.y or @origin.z + @shape.z > whole.z
}

pub spec fn Region.has(self, point: Point) -> Bool {
  0 <= point.x - @origin.x < @shape.x
    and 0 <= point.y - @origin.y < @shape.y
    and 0 <= point.z - @origin.z < @shape.z
}

// Where a cell is in a list of just this region's cells.
internal spec fn Region.index(self, point: Point) -> Int {
  ((point.z - @origin.z) * @shape.y + point.y - @origin.y) * @shape.x + point.x - @origin.x
}

internal spec fn Region.label(self, cells: [Label], point: Point) -> Label? {
  cells.get(@index(point))
}

// Whether a region could be part of some grid.
internal spec fn Region.has_end(self) -> Bool {
  max(@origin.x + @shape.x, max(@origin.y + @shape.y, @origin.z + @shape.z)) <= 1 << 56
}

// Whether a part is inside a region, and isn't empty.
internal spec fn Region.contains(self, part: Region) -> Bool {
  Region { origin, shape } = part
  @origin.x <= origin.x < origin.x + shape.x <= @origin.x + @shape.x
    and @origin.y <= origin.y < origin.y + shape.y <= @origin.y + @shape.y
    and @origin.z <= origin.z < origin.z + shape.z <= @origin.z + @shape.z
}

// Whether two regions have a cell in common.
internal spec fn Region.meets(self, other: Region) -> Bool {
  (a, b) = (@origin, other.origin)
  max(a.x, b.x) < min(a.x + @shape.x, b.x + other.shape.x)
    and max(a.y, b.y) < min(a.y + @shape.y, b.y + other.shape.y)
    and max(a.z, b.z) < min(a.z + @shape.z, b.z + other.shape.z)
}

internal fn Region.whole(shape: Shape) -> Region {
  Region { origin: Point { x: 0, y: 0, z: 0 }, shape }
}

internal inline fn Region.cell(origin: Point) -> Region {
  Region { origin, shape: Shape { x: 1, y: 1, z: 1 } }
}

// Returns the point just past a region along every axis.
inline fn Region.end(self) -> Point {
  Point { x: @origin.x + @shape.x, y: @origin.y + @shape.y, z: @origin.z + @shape.z }
}

inline fn Region.between(origin: Point, end: Point) -> Region {
  Region { origin, shape: Shape { x: end.x - origin.x, y: end.y - origin.y, z: end.z - origin.z } }
}

// Returns the cells that two regions share. They have to meet.
internal inline fn Region.overlap(self, other: Region) -> Region {
  (a, b, end) = (@origin, other.origin, @end())
  Region.between(
    Point { x: max(a.x, b.x), y: max(a.y, b.y), z: max(a.z, b.z) },
    Point {
      x: min(end.x, b.x + other.shape.x),
      y: min(end.y, b.y + other.shape.y),
      z: min(end.z, b.z + other.shape.z),
    },
  )
}

// Returns the coarser cells that cover a region, which mustn't be empty.
internal inline fn Region.at_level(self, level: Level) -> Region {
  (end, round_up) = (@end(), (1 << level) - 1)
  Region.between(
    Point { x: @origin.x >> level, y: @origin.y >> level, z: @origin.z >> level },
    Point {
      x: (end.x + round_up) >> level,
      y: (end.y + round_up) >> level,
      z: (end.z + round_up) >> level,
    },
  )
}

// Returns this shape's cells that are under a region of a coarser level.
internal fn Shape.under(self, coarse: Region, level: Level) -> Region {
  proved require @at_level(level).contains(coarse)
  claim never panics
  claim @contains(result) and result.shape.at_level(level) == coarse.shape

  proof {
    span_is_under(@x, coarse.origin.x, coarse.shape.x, level)
    span_is_under(@y, coarse.origin.y, coarse.shape.y, level)
    span_is_under(@z, coarse.origin.z, coarse.shape.z, level)
  }

  (origin, end) = (coarse.origin, coarse.end())
  Region.between(
    Point { x: origin.x << level, y: origin.y << level, z: origin.z << level },
    Point { x: min(end.x << level, @x), y: min(end.y << level, @y), z: min(end.z << level, @z) },
  )
}

// Returns some of a region's planes along z.
internal inline fn Region.planes(self, first: Size, count: Size) -> Region {
  Region { origin: Point { ..@origin, z: @origin.z + first }, shape: Shape { ..@shape, z: count } }
}

// Returns a part of a region, counted from the region's own origin.
internal inline fn Region.locate(self, part: Region) -> Region {
  Region {
    ..part,
    origin: Point {
      x: part.origin.x - @origin.x,
      y: part.origin.y - @origin.y,
      z: part.origin.z - @origin.z,
    },
  }
}

// Returns a cell's position in a list that runs along x first, then y, then z.
internal inline fn Shape.index(self, x: Int, y: Int, z: Int) -> Int {
  claim if 0 <= y < @y and 0 <= z < @z { x <= result <= @x * @y * @z - @x + x }

  (z * @y + y) * @x + x
}

// Returns the position of the cell that has an index in a grid's `cells`.
pub fn Shape.point(self, index: Size) -> Point {
  require @cell_count() is some(count) and index < count
  claim never panics
  claim @has(result) and result.z == index / (@x * @y)
  claim @index(result.x, result.y, result.z) == index

  row = index / @x
  Point { x: index % @x, y: row % @y, z: row / @y }
}

pub fn Grid.new(shape: Shape, take cells: List<Label>) -> Grid fails WrongCellCount {
  claim fails == (shape.cell_count() != old cells.size)
  claim if succeeds { result.shape == shape and result.cells == old cells }

  if shape.cell_count() != cells.size { fail WrongCellCount { shape, given: cells.size } }
  Grid { shape, cells }
}

internal fn Grid.of(shape: Shape, take cells: List<Label>) -> Grid { Grid { shape, cells } }

pub fn Grid.filled(shape: Shape, label: Label) -> Grid {
  Grid { shape, cells: List.filled(shape.count_to_allocate(), label) }
}

// Makes a grid by asking for each cell's label, in the order of `cells`.
pub fn Grid.filled_by(shape: Shape, label_at: fn(Point) -> Label) -> Grid {
  cells = List.filled_by(shape.count_to_allocate(), index => label_at(shape.point(index)))
  Grid { shape, cells }
}

// Returns none if the point is outside the grid.
pub fn Grid.get(self, point: Point) -> Label? {
  if @shape.has(point) { @cells[@shape.index(point.x, point.y, point.z)] } else { none }
}

internal fn Grid.row(self, y: Int, z: Int) -> [Label] {
  proved require 0 <= y < @shape.y and 0 <= z < @shape.z and @shape.x > 0
  claim never panics
  claim result.size == @shape.x

  start = @shape.index(0, y, z)
  @cells[start..start + @shape.x]
}

// Whether any cell of a region has a label.
internal spec fn Grid.has_label(self, region: Region, label: Label) -> Bool {
  any at: Point { region.shape.has(at) and @cell_in(region, at) == label }
}

internal spec fn Grid.cell_in(self, region: Region, at: Point) -> Label? {
  origin = region.origin
  @cells.get(origin.x + at.x + @shape.x * (origin.y + at.y + @shape.y * (origin.z + at.z)))
}

// Whether every cell of a region has one label.
internal spec fn Grid.is_all(self, region: Region, label: Label) -> Bool {
  every z in region.origin.z..region.origin.z + region.shape.z {
    every y in region.origin.y..region.origin.y + region.shape.y {
      @line_is_all(region, y, z, label)
    }
  }
}

spec fn Grid.line_is_all(self, region: Region, y: Int, z: Int, label: Label) -> Bool {
  opaque

  start = region.origin.x + @shape.x * (y + @shape.y * z)
  0 <= start <= @cells.size - region.shape.x
    and every cell in @cells[start..start + region.shape.x] { cell == label }
}

// Returns the label that every cell of a region has, if there is one. The region has to be inside
// the grid, and not empty.
internal simd fn Grid.sole_label(self, region: Region) -> Label? {
  proved require @shape.contains(region)
  claim every label: Label { (result == label) == @is_all(region, label) }
  claim if result is none { region.shape.longest() > 1 }

  Region { origin, shape } = region
  label = @cells[@shape.index(origin.x, origin.y, origin.z)]
  prove every other: Label {
    if @is_all(region, other) {
      @line_is_all(region, origin.y, origin.z, other) and other == label
    }
  }

  for z in origin.z..origin.z + shape.z {
    for y in origin.y..origin.y + shape.y {
      invariant every j in origin.y..y { @line_is_all(region, j, z, label) }

      start = @shape.index(origin.x, y, z)
      @prefetch_next_plane(start, shape.x)
      is_uniform = are_all(@cells[start..start + shape.x], label)
      prove is_uniform == @line_is_all(region, y, z, label)
      if not is_uniform { return none }
    }
  }

  label
}

inline fn are_all(cells: [Label], label: Label) -> Bool {
  claim result == every cell in cells { cell == label }

  var differences = u32(0)
  for cell in cells { differences |= cell ^ label }
  differences == 0
}

// A brick's rows are short and far apart, so the processor can't guess which comes next.
internal inline fn Grid.prefetch_next_plane(self, start: Int, width: Size) {
  for x in 0..width by 16 { @cells.prefetch(start + @shape.x * @shape.y + x) }
}

internal proof fn uniform_region_has_one_label(whole: Grid, region: Region, label: Label) {
  require whole.shape.contains(region), whole.is_all(region, label)
  claim every other: Label { whole.has_label(region, other) == (other == label) }

  prove every at: Point {
    if region.shape.has(at) { whole.cell_in(region, at) == label }
  } by {
    prove whole.line_is_all(region, region.origin.y + at.y, region.origin.z + at.z, label)
  }

  corner = Point { x: 0, y: 0, z: 0 }
  prove region.shape.has(corner) and whole.cell_in(region, corner) == label
}

internal proof fn index_is_undone(shape: Shape, at: Point) {
  require shape.cell_count() is not none, shape.has(at)
  claim shape.point(shape.index(at.x, at.y, at.z)) == at

  row = at.z * shape.y + at.y
  prove (row * shape.x + at.x) / shape.x == row
}

// Along one axis, the cells under some coarse ones halve to just those.
proof fn span_is_under(extent: Size, start: Size, count: Size, level: Level) {
  require 0 < count <= ((extent + (1 << level) - 1) >> level) - start

  spec size = min((start + count) << level, extent) - (start << level)
  claim size > 0 and (start + count) << level < 1 << 58
  claim (size + (1 << level) - 1) >> level == count
}

internal proof fn levels_add_up(shape: Shape, first: Level, more: Level) {
  require first + more <= 56
  claim shape.at_level(first).at_level(more) == shape.at_level(first + more)

  halvings_add_up(shape.x, first, more)
  halvings_add_up(shape.y, first, more)
  halvings_add_up(shape.z, first, more)
}

proof fn halvings_add_up(extent: Size, first: Level, more: Level) {
  require first + more <= 56
  claim (((extent + (1 << first) - 1) >> first) + (1 << more) - 1) >> more
    == (extent + (1 << (first + more)) - 1) >> (first + more)
}

internal proof fn part_has_fewer_cells(whole: Shape, part: Region) {
  require whole.contains(part), whole.cell_count() is not none
  claim part.shape.cell_count() is not none
}

internal proof fn planes_fit(plane: Int, count: Size, start: Size, size: Size) {
  require plane > 0, start + size <= plane * count
  claim start / plane + size / plane <= count and plane * (size / plane) <= size
}
