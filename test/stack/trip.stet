// A library that imports the package, for host.c to call.

import fossil { BrickSide, Grid, Shape }

// Whether a grid of one whole brick comes back, by both ways of unpacking.
export fn comes_back(side: BrickSide) -> Bool {
  grid = Grid.filled_by(Shape { x: side, y: side, z: side }, at => u32((at.x + at.y * at.z) % 3))
  {
    volume = fossil.open(fossil.pack(grid, side))
    volume.unpack() == grid and volume.unpack_brick(0) == grid
  } catch _ {
    false
  }
}
