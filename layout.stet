// How a grid is divided into bricks. They're numbered along x first, then y, then z.

import ./grid { Level, Point, Region, Shape }

// The number of cells along a brick's edge. Smaller bricks are quicker to unpack one at a time, and
// let a search skip more. Larger ones pack tighter.
pub type BrickSide = Int where 2 <= it <= 64, it.is_power_of_two()

// The level at which a whole brick is one cell.
pub type Depth = Int where 1 <= it <= 6

// One for each cell of the largest brick.
pub const most_labels = 64 * 64 * 64

pub data Layout { shape: Shape, depth: Depth }

pub fn Layout.new(shape: Shape, side: BrickSide) -> Layout {
  Layout { shape, depth: side.bit_width() - 1 }
}

pub fn Layout.side(self) -> Int { 1 << @depth }

// Returns the number of bricks along each axis.
pub fn Layout.bricks(self) -> Shape { @shape.at_level(@depth) }

// Whether the largest brick takes up at most a 64th of the smallest cube that it fits in.
pub fn Layout.has_thin_bricks(self) -> Bool {
  largest = Shape {
    x: min(@side(), @shape.x),
    y: min(@side(), @shape.y),
    z: min(@side(), @shape.z),
  }

  64 * largest.x * largest.y * largest.z <= 1 << (3 * largest.top_level())
}

// The position of a cell's brick, counted in bricks.
spec fn Layout.brick_of(self, point: Point) -> Point {
  Point { x: point.x >> @depth, y: point.y >> @depth, z: point.z >> @depth }
}

// Returns the cells that a brick covers. A brick at a far edge is cut short.
internal fn Layout.region(self, brick: Size) -> Region {
  proved require @bricks().cell_count() is some(count) and brick < count
  claim never panics
  claim @shape.contains(result)
  claim result.shape.longest() <= @side()
  claim every point: Point {
    result.has(point) == (@shape.has(point) and @brick_of(point) == @bricks().point(brick))
  }

  at = @bricks().point(brick)

  // A brick has at least one cell along each axis.
  proof {
    bricks_halve_evenly(@shape.x, at.x, @depth, 0)
    bricks_halve_evenly(@shape.y, at.y, @depth, 0)
    bricks_halve_evenly(@shape.z, at.z, @depth, 0)
  }

  side = @side()
  origin = Point { x: at.x * side, y: at.y * side, z: at.z * side }
  shape = Shape {
    x: min(side, @shape.x - origin.x),
    y: min(side, @shape.y - origin.y),
    z: min(side, @shape.z - origin.z),
  }

  Region { origin, shape }
}

// Whether a brick has some of a box's cells at a level, where its own cells are `region`.
pub spec fn Layout.is_under(self, box: Region, level: Level, brick: Int, region: Region) -> Bool {
  0 <= brick < (@bricks().cell_count() else 0)
    and region.shape == @region(brick).shape.at_level(level)
    and region.origin.x == @region(brick).origin.x >> level
    and region.origin.y == @region(brick).origin.y >> level
    and region.origin.z == @region(brick).origin.z >> level
    and @shape.at_level(level).contains(region)
    and region.meets(box)
}

// Visits the bricks under a box in order, at a level where a brick is still whole cells. Each comes
// with its number, and the cells that it has at that level.
internal inline fn Layout.each_brick_under<E>(
  self,
  box: Region,
  level: Level,
  visit: fn(Size, Region) fails E,
) fails E {
  proved require @bricks().cell_count() is not none and level <= @depth
  proved require @shape.at_level(level).contains(box)

  Region { origin, shape } = box.at_level(@depth - level)
  for z in origin.z..origin.z + shape.z {
    for y in origin.y..origin.y + shape.y {
      for x in origin.x..origin.x + shape.x {
        (brick, region) = @brick_under(proof_only(box), level, Point { x, y, z })
        visit(brick, region)
      }
    }
  }
}

// Returns the number and the cells of the brick at a position, which is counted in bricks.
fn Layout.brick_under(self, box: ProofOnly<Region>, level: Level, at: Point) -> (Size, Region) {
  proved require @bricks().cell_count() is not none and level <= @depth
  proved require @shape.at_level(level).contains(box) and box.at_level(@depth - level).has(at)
  claim never panics
  claim @is_under(box, level, result.0, result.1)

  (whole, steps) = (@shape.at_level(level), @depth - level)
  proof {
    grid.levels_add_up(@shape, level, steps)
    span_meets_brick(whole.x, box.origin.x, box.shape.x, at.x, steps)
    span_meets_brick(whole.y, box.origin.y, box.shape.y, at.y, steps)
    span_meets_brick(whole.z, box.origin.z, box.shape.z, at.z, steps)
    grid.index_is_undone(@bricks(), at)
    bricks_halve_evenly(@shape.x, at.x, @depth, level)
    bricks_halve_evenly(@shape.y, at.y, @depth, level)
    bricks_halve_evenly(@shape.z, at.z, @depth, level)
  }

  (@bricks().index(at.x, at.y, at.z), whole.under(Region.cell(at), steps))
}

// Returns the brick that has a cell, or none if the point is outside the grid.
internal fn Layout.brick_at(self, point: Point) -> Size? {
  proved require @bricks().cell_count() is not none
  claim never panics
  claim (result is not none) == @shape.has(point)
  claim if result is some(brick) { brick < (@bricks().cell_count() else 0) }
  claim every brick in 0..(@bricks().cell_count() else 0) {
    (result == brick) == @region(brick).has(point)
  }

  if not @shape.has(point) { return none }
  at = Point { x: point.x >> @depth, y: point.y >> @depth, z: point.z >> @depth }
  proof grid.index_is_undone(@bricks(), at)
  @bricks().index(at.x, at.y, at.z)
}

// Along one axis, a brick's part of a coarser level is the coarser level of its part.
proof fn bricks_halve_evenly(extent: Size, at: Size, depth: Depth, level: Level) {
  require level <= depth, at < (extent + (1 << depth) - 1) >> depth

  spec origin = at * (1 << depth)
  spec side = (1 << depth) >> level
  spec part = (min(1 << depth, extent - origin) + (1 << level) - 1) >> level
  claim origin >> level == at * side by { cases level }

  claim 0 < part == min(side, ((extent + (1 << level) - 1) >> level) - at * side)
}

proof fn span_meets_brick(extent: Size, start: Size, count: Size, at: Size, steps: Level) {
  require steps <= 6, 0 < count <= extent - start
  require start >> steps <= at < (start + count + (1 << steps) - 1) >> steps
  claim at < (extent + (1 << steps) - 1) >> steps by { cases steps }
  claim at << steps < start + count and start < (at + 1) << steps
}

pub proof fn brick_shrinks(shape: Shape, level: Level) {
  require shape.is_brick()
  claim shape.at_level(level).is_brick() and shape.at_level(level).longest() <= max(1, 64 >> level)
}
