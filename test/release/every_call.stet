// The most that a program can do with the package: it makes every call in README.md's table, and
// rescues a file. It writes the file of a small scan, and fails if any answer about that is wrong.

import fossil { Correction, Grid, Point, Renumbering, Shape }
import io

data Mismatch {}

fn main() {
  shape = Shape { x: 4, y: 2, z: 2 }
  grid = Grid.new(shape, [5, 9, 9, 0, 5, 9, 9, 0, 5, 5, 5, 0, 5, 5, 5, 0])
  bytes = fossil.pack(grid, brick_side: 2)
  volume = fossil.open(bytes)
  blank = fossil.open(fossil.blank(shape, 0, brick_side: 2))
  origin = Point { x: 0, y: 0, z: 0 }

  is_right = volume.unpack() == grid
    and volume.unpack(level: 1, max_cells: 2).cells == [5, 0]
    and volume.unpack_brick(0).cells == [5, 9, 5, 9, 5, 5, 5, 5]
    and volume.cut(volume.region(1)) == volume.unpack_brick(1)
    and blank.correct([Correction { origin, grid }]) == bytes
    and fossil.open(volume.renumber([Renumbering { from: 9, to: 1 }])).labels(0) == [1, 5]
    and fossil.open(bytes[..66], rescue: true).unpack_brick(0) == volume.unpack_brick(0)
    and volume.bricks_with(9) == [0, 1]
    and volume.brick_at(Point { x: 2, y: 0, z: 0 }) == 1
    and (volume.shape(), volume.brick_side(), volume.brick_count()) == (shape, 2, 2)

  if not is_right { fail Mismatch {} }
  io.write_stdout(bytes)
}
