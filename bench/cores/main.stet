// Packs some scans and writes the files to standard output, so that test/cores.sh can compare what
// different numbers of cores give. It fails if a scan doesn't come back.

import fossil { Grid, Shape }
import io
import ../crowded/scan

data Mismatch {}

fn write_packed(grid: Grid, side: fossil.BrickSide, version: u8) {
  bytes = fossil.pack(grid, side)
  if bytes[4] != version or fossil.open(bytes).unpack() != grid { fail Mismatch {} }
  io.write_stdout(bytes)
}

fn main() {
  block = scan.crowded(Shape { x: 270, y: 250, z: 260 }).grid
  for side in [2, 4, 8, 16, 32, 64] { write_packed(block, side, version: 2) }

  // The same cells in a thin rod.
  rod = Grid.new(Shape { x: 2, y: 2, z: block.cells.size / 4 }, block.cells)
  write_packed(rod, 32, version: 1)
}
