// Times a crowded scan through all that a viewer does with it, and checks that it comes back
// exactly. Its argument is the number of rounds, and it prints each step's best time.

import fossil { Grid, Label, Level, Shape }
import random
import ./scan

const shape = Shape { x: 750, y: 690, z: 600 }
const brick_visits = 10_000
const searches = 5_000

data Mismatch {}

type Stopwatch { best: Map<Text, Duration> = Map() }

fn Stopwatch.time<T: Owned, E>(edit self, step: Str, work: fn() -> T fails E) -> T fails E {
  start = Clock.monotonic()
  answer = work()
  taken = Clock.monotonic() - start
  edit best = @best.get_or_insert(step, taken)
  best = min(best, taken)
  answer
}

// A digest of some of the cells, so that two builds' answers can be compared.
fn digest(grid: Grid) -> u64 {
  var sum = u64(grid.cells.size)
  for at in 0..grid.cells.size by 1021 { sum = sum *% 31 +% u64(grid.cells[at]) }
  sum
}

// Returns the packed size, and a digest of the answers.
fn round(grid: Grid, wanted: [Label], edit watch: Stopwatch) -> (Size, u64) {
  bytes = watch.time("pack", () => fossil.pack(grid, brick_side: 32))
  size = bytes.size
  volume = watch.time("open", () => fossil.open(bytes))

  var sum = u64(0)
  for level in reverse 1..=3 {
    sum +%= digest(watch.time("preview at level {level}", () => volume.unpack(level)))
  }

  if watch.time("unpack", () => volume.unpack()) != grid { fail Mismatch {} }

  sum +%= watch.time("{brick_visits.with_commas()} bricks", () => {
    var rng = random.new(2), seen = u64(0)
    for visit in 0..brick_visits {
      level: Level = if visit % 2 == 0 { 0 } else { 1 + rng.below(2) }
      seen +%= digest(volume.unpack_brick(rng.below(volume.brick_count()), level))
    }

    seen
  })

  sum +%= watch.time("{searches.with_commas()} searches", () => {
    u64(wanted.sum(label => volume.bricks_with(label).sum()))
  })

  (size, sum)
}

fn print_time(step: Str, taken: Duration) {
  Console.print("{step.pad_end(20)}{(1000.0 * taken.float_seconds()).to_fixed(2).pad_start(9)} ms")
}

fn main() -> u8 {
  rounds = (Env.args().first() else "5").to_int() else {
    Log.line("give the number of rounds")
    return 2
  }

  made = scan.crowded(shape)
  asphalt = F64(made.grid.cells.count(label => label == 0)) / F64(made.grid.cells.size)
  Console.print("{made.last_label} labels, {(100.0 * asphalt).to_fixed(1)}% asphalt")

  var rng = random.new(3), watch = Stopwatch {}
  wanted = rng.sample(List.filled_by(made.last_label, i => Label(i + 1)), searches)
  for number in 0..rounds {
    (size, sum) = round(made.grid, wanted, edit watch)
    if number == 0 {
      Console.print("{size.with_commas()} bytes, and the digest is {sum.hex(16)}")
    }
  }

  for step, taken in watch.best { print_time(step, taken) }
  print_time("in all", watch.best.values().sum())
  0
}
