// Times marking up a scan. Each job is a run of its own, so that the peak memory is that job's.
//
// - `scan` writes the crowded scan's file to standard output.
// - `cut` reads that from standard input, and cuts some boxes.
// - `correct` reads it, changes a few cells, and writes the new file.
// - `repack` writes the same, by unpacking and packing the whole grid.
// - `renumber` reads it, gives every label a new number, and writes the new file.
// - `relabel` writes the same, by unpacking the whole grid, changing each cell and packing it.
// - `vast` starts, corrects and cuts a scan that's far too large to unpack.
// - `renumber-vast` starts, corrects, renumbers and searches that scan.

import fossil { Correction, Grid, Label, Point, Region, Renumbering, Shape }
import io
import ../crowded/scan
import ../usage { peak_megabytes }

const chip: Label = 1_000_000

const chips = [
  Point { x: 0, y: 0, z: 0 },
  Point { x: 375, y: 345, z: 300 },
  Point { x: 749, y: 689, z: 599 },
]

data Mismatch {}
data TooCostly {}

fn timed<T: Owned, E>(name: Str, work: fn() -> T fails E) -> T fails E {
  start = Clock.monotonic()
  answer = work()
  milliseconds = 1000.0 * (Clock.monotonic() - start).float_seconds()
  Log.line("{name}: {milliseconds.to_fixed(2)} ms")
  answer
}

fn one_cell(origin: Point, label: Label) -> Correction {
  Correction { origin, grid: Grid.filled(Shape { x: 1, y: 1, z: 1 }, label) }
}

fn cut(volume: fossil.Volume) {
  bone = Region { origin: Point { x: 300, y: 300, z: 300 }, shape: Shape { x: 60, y: 60, z: 60 } }
  slice = Region { origin: Point { x: 0, y: 0, z: 300 }, shape: Shape { ..volume.shape(), z: 1 } }
  _ = timed("cut a cube of 60", () => volume.cut(bone))
  _ = timed("cut a slice", () => volume.cut(slice))
}

fn correct(volume: fossil.Volume) {
  io.write_stdout(timed("correct", () => volume.correct(chips.map(at => one_cell(at, chip)))))
  if peak_megabytes() >= 200 { fail TooCostly {} }
}

fn repack(volume: fossil.Volume) {
  shape = volume.shape()
  var cells = copy timed("unpack", () => volume.unpack()).cells
  for at in chips { cells[at.x + shape.x * (at.y + shape.y * at.z)] = chip }
  grid = Grid.new(shape, cells)
  io.write_stdout(timed("pack", () => fossil.pack(grid)))
}

// This shuffles the labels' order, and changes each of them.
fn catalog_number(label: Label) -> Label { (label +% 1) *% 0x9e37_79b9 }

fn renumber(volume: fossil.Volume) {
  var labels = Set<Label>()
  for brick in 0..volume.brick_count() { labels.extend(volume.labels(brick)) }
  pairs = labels.map(from => Renumbering { from, to: catalog_number(from) })
  Log.line("{pairs.size} labels")
  io.write_stdout(timed("renumber", () => volume.renumber(pairs)))
  if peak_megabytes() >= 200 { fail TooCostly {} }
}

fn relabel(volume: fossil.Volume) {
  grid = Grid.new(volume.shape(), volume.unpack().cells.map(catalog_number))
  io.write_stdout(fossil.pack(grid))
}

// It's all 0, but for a 7 in its last cell.
fn vast_scan() -> fossil.Volume {
  shape = Shape { x: 4096, y: 4096, z: 4096 }
  blank = fossil.open(timed("blank", () => fossil.blank(shape, 0, brick_side: 64)))
  corner = one_cell(Point { x: 4095, y: 4095, z: 4095 }, 7)
  fossil.open(timed("correct", () => blank.correct([corner])))
}

fn vast() {
  start = Clock.monotonic()
  marked = vast_scan()
  if marked.bricks_with(7) != [262_143] { fail Mismatch {} }

  last = Region { origin: Point { x: 0, y: 0, z: 4095 }, shape: Shape { ..marked.shape(), z: 1 } }
  slice = timed("cut a slice", () => marked.cut(last))
  is_right = slice.shape == last.shape
    and slice.cells.last() == 7
    and slice.cells.count(label => label != 0) == 1

  if not is_right { fail Mismatch {} }
  if Clock.monotonic() - start >= 10s or peak_megabytes() >= 1000 { fail TooCostly {} }
}

fn renumber_vast() {
  start = Clock.monotonic()
  marked = vast_scan()
  pairs = [Renumbering { from: 0, to: 1 }, Renumbering { from: 7, to: 70 }]
  volume = fossil.open(timed("renumber", () => marked.renumber(pairs)))
  is_right = volume.bricks_with(70) == [262_143]
    and volume.bricks_with(1).size == 262_144
    and volume.bricks_with(0).is_empty()
    and volume.bricks_with(7).is_empty()

  if not is_right { fail Mismatch {} }
  if Clock.monotonic() - start >= 10s or peak_megabytes() >= 1000 { fail TooCostly {} }
}

fn main() -> u8 {
  match Env.args().first() else "" {
    "scan" => io.write_stdout(fossil.pack(scan.crowded(Shape { x: 750, y: 690, z: 600 }).grid))
    "cut" => cut(fossil.open(io.read_stdin()))
    "correct" => correct(fossil.open(io.read_stdin()))
    "repack" => repack(fossil.open(io.read_stdin()))
    "renumber" => renumber(fossil.open(io.read_stdin()))
    "relabel" => relabel(fossil.open(io.read_stdin()))
    "vast" => vast()
    "renumber-vast" => renumber_vast()
    else => {
      Log.line("give a job: scan, cut, correct, repack, renumber, relabel, vast or renumber-vast")
      return 2
    }
  }

  Log.line("peak memory: {peak_megabytes()} MB")
  0
}
