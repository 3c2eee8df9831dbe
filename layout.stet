// How a grid is divided into bricks. They're numbered along x first, then y, then z.

import ./grid { Point, Region, Shape }

// The number of cells along a brick's edge. Smaller bricks are quicker to unpack one at a time, and
// let a search skip more. Larger ones pack tighter.
pub type BrickSide = Int where 2 <= it <= 64, it.is_power_of_two()

// The level at which a whole brick is one cell.
pub type Depth = Int where 1 <= it <= 6

// One for each cell of the largest brick.
pub const most_labels = 64 * 64 * 64

pub data Layout { shape: Shape, depth: Depth }

pub fn Layout.new(shape: Shape, side: BrickSide) -> Layout {
  Layout { shape, depth: side.bit_width() - 1 }
}

pub fn Layout.side(self) -> Int { 1 << @depth }

// Returns the number of bricks along each axis.
pub fn Layout.bricks(self) -> Shape { @shape.at_level(@depth) }

// Whether the largest brick takes up at most a 64th of the smallest cube that it fits in.
pub fn Layout.has_thin_bricks(self) -> Bool {
  largest = Shape {
    x: min(@side(), @shape.x),
    y: min(@side(), @shape.y),
    z: min(@side(), @shape.z),
  }

  64 * largest.x * largest.y * largest.z <= 1 << (3 * largest.top_level())
}

// Returns the cells that a brick covers. A brick at a far edge is cut short.
pub fn Layout.region(self, brick: Size) -> Region {
  at = @bricks().point(brick)
  side = @side()
  origin = Point { x: at.x * side, y: at.y * side, z: at.z * side }
  shape = Shape {
    x: min(side, @shape.x - origin.x),
    y: min(side, @shape.y - origin.y),
    z: min(side, @shape.z - origin.z),
  }

  Region { origin, shape }
}

// Returns the brick that has a cell, or none if the point is outside the grid.
pub fn Layout.brick_at(self, point: Point) -> Size? {
  if not @shape.has(point) { return none }
  @bricks().index(point.x >> @depth, point.y >> @depth, point.z >> @depth)
}
