// Measures the calls that can exhaust memory. Each job is a run of its own, so that the peak memory
// is that job's. It fails if that's over the limit that README.md gives.
//
// - `scan PATTERN X Y Z SIDE` writes a file to standard output.
// - `blank X Y Z SIDE` starts a scan, writes its file, and opens it.
// - `correct`, `renumber` and `unpack LEVEL` each read a file from standard input.

import fossil { BrickSide, Grid, Label, Point, Shape, Volume }
import io
import ../usage { peak_bytes, peak_megabytes }

// Stripes are four cells wide, and checks are one. Speckle has eight labels at random, and in noise
// nearly every cell has its own.
type Pattern = stripes | checks | speckle | noise

data BadArguments {}
data Mismatch {}
data TooCostly {}

fn Pattern.label(self, at: Point) -> Label {
  match self {
    :stripes => u32(at.x / 4 % 2)
    :checks => u32((at.x + at.y + at.z) % 2)
    :speckle => scrambled(at) % 8
    :noise => scrambled(at)
  }
}

fn scrambled(at: Point) -> u32 {
  mixed = (u64(at.x) +% (u64(at.y) <<% 28) +% (u64(at.z) <<% 46)) *% 0x9e37_79b9_7f4a_7c15
  u32(((mixed ^ (mixed >> 32)) *% 0xd6e8_feb8_6659_fd93) >> 32)
}

fn layout(numbers: [Int]) -> (Shape, BrickSide) {
  [x, y, z, side] = numbers else fail BadArguments {}
  (Shape { x, y, z }, side)
}

// Each limit leaves out some working room, which is for four cores here.
fn check_peak(limit: Int) {
  allowed = limit + 40_000_000
  Log.line("peak memory: {peak_megabytes()} MB, of {allowed / 1_000_000} MB allowed")
  if peak_bytes() > allowed { fail TooCostly {} }
}

fn blank(shape: Shape, side: BrickSide) {
  bytes = fossil.blank(shape, 0xffff_ffff, side)
  io.write_stdout(bytes)
  bricks = shape.at_level(side.trailing_zeros()).cell_count() else fail BadArguments {}
  check_peak(bricks * if bytes[4] == 1 { 140 } else { 50 })
  if fossil.open(bytes).brick_count() != bricks { fail Mismatch {} }
  check_peak(140 * bricks)
}

fn memory_to_change(volume: Volume) -> Int {
  var bytes = 300 * volume.brick_count()
  for brick in 0..volume.brick_count() {
    Shape { x, y, z } = volume.region(brick).shape
    if volume.labels(brick).size > 1 { bytes += 60 * x * y * z }
  }

  bytes
}

fn change(job: fn(Volume) -> List<u8> fails fossil.Damaged | fossil.Outside) {
  volume = fossil.open(io.read_stdin())
  Log.line("the new file has {job(volume).size} bytes")
  check_peak(memory_to_change(volume))
}

fn unpack(level: fossil.Level) {
  volume = fossil.open(io.read_stdin())
  opened = peak_bytes()
  cells = volume.unpack(level).cells.size
  check_peak(opened + 4 * cells + 6 * volume.brick_count())
}

fn main() {
  args = Env.args()
  numbers = args.filter_map(arg => arg.to_int())
  match args.first() else "" {
    "scan" => {
      pattern = Pattern.from_name(args.get(1) else "") else fail BadArguments {}
      (shape, side) = layout(numbers)
      io.write_stdout(fossil.pack(Grid.filled_by(shape, at => pattern.label(at)), side))
    }
    "blank" => {
      (shape, side) = layout(numbers)
      blank(shape, side)
    }
    "correct" => change(volume => volume.correct([]))
    "renumber" => change(volume => volume.renumber([]))
    "unpack" => unpack(numbers.first() else fail BadArguments {})
    else => fail BadArguments {}
  }
}
