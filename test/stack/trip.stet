// A library that imports the package, for host.c to call.

import fossil { BrickSide, Correction, Grid, Point, Region, Renumbering, Shape }

// Whether a grid of one whole brick comes back, by each way of unpacking, by correcting a blank
// one, and by swapping two labels twice.
export fn comes_back(side: BrickSide) -> Bool {
  grid = Grid.filled_by(Shape { x: side, y: side, z: side }, at => u32((at.x + at.y * at.z) % 3))
  {
    bytes = fossil.pack(grid, side)
    volume = fossil.open(bytes)
    blank = fossil.open(fossil.blank(grid.shape, 0, side))
    origin = Point { x: 0, y: 0, z: 0 }
    line = Region { origin, shape: Shape { x: side, y: 1, z: 1 } }
    swap = [Renumbering { from: 0, to: 1 }, Renumbering { from: 1, to: 0 }]
    volume.unpack() == grid
      and volume.unpack_brick(0) == grid
      and volume.cut(line).cells == grid.cells[..side]
      and volume.correct([]) == bytes
      and blank.correct([Correction { origin, grid }]) == bytes
      and fossil.open(volume.renumber(swap)).renumber(swap) == bytes
  } catch _ {
    false
  }
}
