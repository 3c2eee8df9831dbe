// Times the package on made-up scans, and checks that each comes back exactly.
// Its argument is the number of cells along a scan's edge.

import fossil { BrickSide, Grid, Label, Shape }
import random { Rng }

type Edge = Size where it >= 4

// Stones are lumpy balls, bones are chains of smaller ones, and chips are single cells.
fn tar_block(side: Size) -> Grid {
  var rng = random.new(1), cells = List.filled(side.pow(3), Label(0)), label = Label(0)
  for _ in 0..cells.size / 150_000 + 1 {
    label += 1
    var center = random_point(edit rng, side)
    if rng.chance(0.7) {
      radius = 4.0 + 16.0 * rng.float()
      for _ in 0..4 {
        paint_ball(edit cells, side, center, radius * (0.6 + 0.4 * rng.float()), label)
        for edit along in center { along += radius * (rng.float() - 0.5) }
      }
    } else {
      direction = [rng.normal(), rng.normal(), rng.normal()]
      radius = 2.0 + 5.0 * rng.float()
      for step in 0..80 {
        paint_ball(
          edit cells,
          side,
          center,
          radius * (1.0 + (F64(step - 40) / 45.0).powi(4)),
          label,
        )
        for axis in 0..3 { center[axis] += direction[axis] + 0.3 * rng.normal() }
      }
    }

    cells[rng.below(cells.size)] = 1_000_000 + label
  }

  Grid.new(Shape { x: side, y: side, z: side }, cells)
}

fn random_point(edit rng: Rng, side: Size) -> [F64; 3] {
  [F64(side) * rng.float(), F64(side) * rng.float(), F64(side) * rng.float()]
}

fn paint_ball(edit cells: [Label], side: Size, center: [F64; 3], radius: F64, label: Label) {
  low = center.map(along => (along - radius).to_int_clamped(0, side))
  high = center.map(along => (along + radius + 1.0).to_int_clamped(0, side))
  for z in low[2]..high[2] {
    for y in low[1]..high[1] {
      left = radius.powi(2) - (F64(z) - center[2]).powi(2) - (F64(y) - center[1]).powi(2)
      for x in low[0]..high[0] {
        if (F64(x) - center[0]).powi(2) < left { cells[(z * side + y) * side + x] = label }
      }
    }
  }
}

// The worst case, in which nearly every cell has a label of its own.
fn noise(side: Size) -> Grid {
  var rng = random.new(2)
  Grid.filled_by(Shape { x: side, y: side, z: side }, _ => u32.wrap(rng.next()))
}

fn timed<T: Owned, E>(name: Str, work: fn() -> T fails E) -> T fails E {
  start = Clock.monotonic()
  answer = work()
  milliseconds = 1000.0 * (Clock.monotonic() - start).float_seconds()
  Console.print("  {name.pad_end(24)}{milliseconds.to_fixed(2).pad_start(9)} ms")
  answer
}

data Mismatch {}

fn measure(name: Str, scan: Grid, brick_side: BrickSide) {
  Console.print("{name}, {scan.shape.x} cells on a side, in bricks of {brick_side}")
  bytes = timed("pack", () => fossil.pack(scan, brick_side))
  size = bytes.size
  volume = timed("open", () => fossil.open(bytes))
  _ = timed("search", () => volume.bricks_with(1))
  _ = timed("preview at level 2", () => volume.unpack(2))
  _ = timed("{volume.brick_count()} bricks in turn", () => {
    for brick in 0..volume.brick_count() { _ = volume.unpack_brick(brick) }
    true
  })

  if timed("unpack", () => volume.unpack()) != scan { fail Mismatch {} }
  bits = 8.0 * F64(size) / F64(scan.cells.size)
  Console.print("  {size.with_commas()} bytes, or {bits.to_fixed(4)} bits a cell")
}

fn edge_from_args() -> Edge? {
  if Env.args().first() is some(arg) { Edge.of(try arg.to_int()) } else { 512 }
}

fn main() -> u8 {
  side = edge_from_args() else {
    Log.line("give the number of cells along an edge, which is at least 4")
    return 2
  }

  scan = tar_block(side)
  for brick_side in [16, 32, 64] { measure("A tar block", scan, brick_side) }
  measure("Bare asphalt", Grid.filled(scan.shape, 1), 32)
  measure("Noise", noise(side / 4), 64)
  0
}
