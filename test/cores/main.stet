// Packs some scans and writes the files to standard output, so that test/cores.sh can compare what
// different numbers of cores give. It fails if a scan doesn't come back, or if cutting out a box
// and putting it back changes the file. It also writes each scan with some labels renumbered.

import fossil { Correction, Grid, Point, Region, Renumbering, Shape }
import io
import ../../bench/crowded/scan

data Mismatch {}

fn write_packed(grid: Grid, side: fossil.BrickSide, version: u8) {
  bytes = fossil.pack(grid, side)
  volume = fossil.open(bytes)
  if bytes[4] != version or volume.unpack() != grid { fail Mismatch {} }

  origin = Point { x: 1, y: 1, z: 1 }
  shape = Shape { x: grid.shape.x / 2, y: grid.shape.y / 2, z: grid.shape.z / 2 }
  same = Correction { origin, grid: volume.cut(Region { origin, shape }) }
  if volume.correct([same]) != bytes { fail Mismatch {} }
  io.write_stdout(bytes)

  pairs = List.filled_by(2000, label => Renumbering { from: u32(label), to: u32(1500 - label / 2) })
  io.write_stdout(volume.renumber(pairs))
}

fn main() {
  block = scan.crowded(Shape { x: 270, y: 250, z: 260 }).grid
  for side in [2, 4, 8, 16, 32, 64] { write_packed(block, side, version: 2) }

  // The same cells in a thin rod.
  rod = Grid.new(Shape { x: 2, y: 2, z: block.cells.size / 4 }, block.cells)
  write_packed(rod, 32, version: 1)
}
