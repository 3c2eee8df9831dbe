// How a grid is divided into bricks. They're numbered along x first, then y, then z.

import ./cube { Window }
import ./grid { Level, Point, Region, Shape }

// The number of cells along a brick's edge. Smaller bricks are quicker to unpack one at a time, and
// let a search skip more. Larger ones pack tighter.
pub type BrickSide = Int where 2 <= it <= 64, it.is_power_of_two()

// The level at which a whole brick is one cell.
pub type Depth = Int where 1 <= it <= 6

// One for each cell of the largest brick.
pub const most_labels = 64 * 64 * 64

pub data Layout { shape: Shape, depth: Depth }

pub fn Layout.new(shape: Shape, side: BrickSide) -> Layout {
  Layout { shape, depth: side.bit_width() - 1 }
}

pub fn Layout.side(self) -> Int { 1 << @depth }

// Returns the number of bricks along each axis.
pub fn Layout.bricks(self) -> Shape { @shape.at_level(@depth) }

// Whether the largest brick takes up at most a 64th of the smallest cube that it fits in.
pub fn Layout.has_thin_bricks(self) -> Bool {
  largest = Shape {
    x: min(@side(), @shape.x),
    y: min(@side(), @shape.y),
    z: min(@side(), @shape.z),
  }

  64 * largest.x * largest.y * largest.z <= 1 << (3 * largest.top_level())
}

// The position of a cell's brick, counted in bricks.
spec fn Layout.brick_of(self, point: Point) -> Point {
  Point { x: point.x >> @depth, y: point.y >> @depth, z: point.z >> @depth }
}

// Returns the cells that a brick covers. A brick at a far edge is cut short.
pub fn Layout.region(self, brick: Size) -> Region {
  proved require @bricks().cell_count() is some(count) and brick < count
  claim never panics
  claim @shape.contains(result)
  claim result.shape.longest() <= @side()
  claim every point: Point {
    result.has(point) == (@shape.has(point) and @brick_of(point) == @bricks().point(brick))
  }

  at = @bricks().point(brick)
  proof {
    bricks_halve_evenly(@shape.x, at.x, @depth, 0)
    bricks_halve_evenly(@shape.y, at.y, @depth, 0)
    bricks_halve_evenly(@shape.z, at.z, @depth, 0)
  }

  side = @side()
  origin = Point { x: at.x * side, y: at.y * side, z: at.z * side }
  shape = Shape {
    x: min(side, @shape.x - origin.x),
    y: min(side, @shape.y - origin.y),
    z: min(side, @shape.z - origin.z),
  }

  Region { origin, shape }
}

// A slab is the cells of one layer of bricks, at a level where a brick is still whole cells.
pub spec fn Layout.slab_size(self, layer: Int, level: Level) -> Int {
  whole = @shape.at_level(level)
  whole.x * whole.y * min(@side() >> level, whole.z - layer * (@side() >> level))
}

// Returns the size of each slab but the last, which may be thinner.
pub fn Layout.whole_slab_size(self, level: Level) -> Int {
  proved require level <= @depth
    and @shape.at_level(level).cell_count() is some(count)
    and count > 0
  claim never panics
  claim result > 0

  whole = @shape.at_level(level)
  whole.x * whole.y * (@side() >> level)
}

// Whether a slab starts at some index of the cells, and has some size.
pub spec fn Layout.is_slab(self, start: Size, level: Level, size: Int) -> Bool {
  level <= @depth
    and @shape.at_level(level).cell_count() is some(count)
    and start < count
    and start % @whole_slab_size(level) == 0
    and size == min(@whole_slab_size(level), count - start)
}

// Returns where a brick's cells go in its slab.
pub fn Layout.window_on_slab(self, brick: Size, level: Level) -> Window {
  proved require @bricks().cell_count() is some(count) and brick < count

  spec size = @slab_size(brick / (@bricks().x * @bricks().y), level)
  proved require level <= @depth and size <= 1 << 56
  claim never panics
  claim result.sides.are(@region(brick).shape.at_level(level)) and result.fits(size)

  spec at = @bricks().point(brick)
  proof {
    bricks_halve_evenly(@shape.x, at.x, @depth, level)
    bricks_halve_evenly(@shape.y, at.y, @depth, level)
    bricks_halve_evenly(@shape.z, at.z, @depth, level)
  }

  Region { origin, shape } = @region(brick)
  corner = Point { x: origin.x >> level, y: origin.y >> level, z: 0 }
  part = shape.at_level(level)
  slab = Shape { ..@shape.at_level(level), z: part.z }
  prove slab.x * slab.y * slab.z == size
  Window.of(slab, Region { origin: corner, shape: part })
}

// Returns the brick that has a cell, or none if the point is outside the grid.
pub fn Layout.brick_at(self, point: Point) -> Size? {
  proved require @bricks().cell_count() is not none
  claim never panics
  claim (result is not none) == @shape.has(point)
  claim if result is some(brick) { brick < (@bricks().cell_count() else 0) }
  claim every brick in 0..(@bricks().cell_count() else 0) {
    (result == brick) == @region(brick).has(point)
  }

  if not @shape.has(point) { return none }
  at = Point { x: point.x >> @depth, y: point.y >> @depth, z: point.z >> @depth }
  proof grid.index_is_undone(@bricks(), at)
  @bricks().index(at.x, at.y, at.z)
}

// Along one axis, a brick's part of a coarser level is the coarser level of its part.
proof fn bricks_halve_evenly(extent: Size, at: Size, depth: Depth, level: Level) {
  require level <= depth, at < (extent + (1 << depth) - 1) >> depth

  spec origin = at * (1 << depth)
  spec side = (1 << depth) >> level
  spec part = (min(1 << depth, extent - origin) + (1 << level) - 1) >> level
  claim origin >> level == at * side by { cases level }

  claim 0 < part == min(side, ((extent + (1 << level) - 1) >> level) - at * side)
}

pub proof fn slab_is_a_layer(tiling: Layout, level: Level, start: Size, size: Size) {
  require tiling.is_slab(start, level, size)

  spec layer = start / tiling.whole_slab_size(level)
  claim layer < tiling.bricks().z and size == tiling.slab_size(layer, level)

  whole = tiling.shape.at_level(level)
  prove start == whole.x * whole.y * (layer * (tiling.side() >> level))
  prove layer * (tiling.side() >> level) < whole.z
  prove layer < tiling.bricks().z
}
