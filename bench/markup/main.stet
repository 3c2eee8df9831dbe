// Times marking up a scan. Each job is a run of its own, so that the peak memory is that job's.
//
// - `scan` writes the crowded scan's file to standard output.
// - `cut` reads that from standard input, and cuts some boxes.
// - `correct` reads it, changes a few cells, and writes the new file.
// - `repack` writes the same, by unpacking and packing the whole grid.
// - `vast` starts, corrects and cuts a scan that's far too large to unpack.

import fossil { Correction, Grid, Label, Point, Region, Shape }
import io
import unix { Process }
import ../crowded/scan

const chip: Label = 1_000_000

const chips = [
  Point { x: 0, y: 0, z: 0 },
  Point { x: 375, y: 345, z: 300 },
  Point { x: 749, y: 689, z: 599 },
]

data Mismatch {}
data TooCostly {}

fn timed<T: Owned, E>(name: Str, work: fn() -> T fails E) -> T fails E {
  start = Clock.monotonic()
  answer = work()
  milliseconds = 1000.0 * (Clock.monotonic() - start).float_seconds()
  Log.line("{name}: {milliseconds.to_fixed(2)} ms")
  answer
}

fn peak_megabytes() -> Int {
  :ok(_, _, bytes) = Process.resource_usage() else panic("a process can ask what it has used")
  bytes.ceil_div(1_000_000)
}

fn one_cell(origin: Point, label: Label) -> Correction {
  Correction { origin, grid: Grid.filled(Shape { x: 1, y: 1, z: 1 }, label) }
}

fn cut(volume: fossil.Volume) {
  bone = Region { origin: Point { x: 300, y: 300, z: 300 }, shape: Shape { x: 60, y: 60, z: 60 } }
  slice = Region { origin: Point { x: 0, y: 0, z: 300 }, shape: Shape { ..volume.shape(), z: 1 } }
  _ = timed("cut a cube of 60", () => volume.cut(bone))
  _ = timed("cut a slice", () => volume.cut(slice))
}

fn correct(volume: fossil.Volume) {
  io.write_stdout(timed("correct", () => volume.correct(chips.map(at => one_cell(at, chip)))))
  if peak_megabytes() >= 200 { fail TooCostly {} }
}

fn repack(volume: fossil.Volume) {
  shape = volume.shape()
  var cells = copy timed("unpack", () => volume.unpack()).cells
  for at in chips { cells[at.x + shape.x * (at.y + shape.y * at.z)] = chip }
  grid = Grid.new(shape, cells)
  io.write_stdout(timed("pack", () => fossil.pack(grid)))
}

fn vast() {
  start = Clock.monotonic()
  shape = Shape { x: 4096, y: 4096, z: 4096 }
  blank = fossil.open(timed("blank", () => fossil.blank(shape, 0, brick_side: 64)))
  corner = one_cell(Point { x: 4095, y: 4095, z: 4095 }, 7)
  marked = fossil.open(timed("correct", () => blank.correct([corner])))
  if marked.bricks_with(7) != [262_143] { fail Mismatch {} }

  last = Region { origin: Point { x: 0, y: 0, z: 4095 }, shape: Shape { ..shape, z: 1 } }
  slice = timed("cut a slice", () => marked.cut(last))
  is_right = slice.shape == last.shape
    and slice.cells.last() == 7
    and slice.cells.count(label => label != 0) == 1

  if not is_right { fail Mismatch {} }
  if Clock.monotonic() - start >= 10s or peak_megabytes() >= 1000 { fail TooCostly {} }
}

fn main() -> u8 {
  match Env.args().first() else "" {
    "scan" => io.write_stdout(fossil.pack(scan.crowded(Shape { x: 750, y: 690, z: 600 }).grid))
    "cut" => cut(fossil.open(io.read_stdin()))
    "correct" => correct(fossil.open(io.read_stdin()))
    "repack" => repack(fossil.open(io.read_stdin()))
    "vast" => vast()
    else => {
      Log.line("give a job: scan, cut, correct, repack or vast")
      return 2
    }
  }

  Log.line("peak memory: {peak_megabytes()} MB")
  0
}
