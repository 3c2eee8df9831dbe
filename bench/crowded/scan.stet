// Makes up a crowded scan. About a third of its cells belong to bones and stones that touch one
// another and have rough surfaces, and there are chips of one cell in the asphalt between them.

import fossil { Grid, Label, Shape }
import random { Rng }

const asphalt: Label = 0

// A scan of 750 by 690 by 600 cells has 40,000 bones and stones, and 10,000 chips.
const cells_for_each_find = 7_762
const finds_for_each_chip = 4

// An ellipsoid. Each axis is a direction divided by the radius along it.
data Find { label: Label, center: [F64; 3], axes: [[F64; 3]; 3], longest: F64, shortest: F64 }

pub data Scan { grid: Grid, last_label: Label }

pub fn crowded(shape: Shape) -> Scan {
  var rng = random.new(1), cells = List.filled(shape.x * shape.y * shape.z, asphalt)
  count = cells.size.ceil_div(cells_for_each_find)
  finds = List.filled_by(count, i => Find.random(edit rng, shape, Label(i + 1)))
  cells.parallel_chunks(shape.x * shape.y, (start, edit plane) => {
    for find in finds { find.paint(edit plane, shape, start / plane.size) }
  })

  var last_label = Label(count)
  for _ in 0..count {
    at = rng.below(cells.size)
    if cells[at] == asphalt and last_label < count + count / finds_for_each_chip {
      last_label += 1
      cells[at] = last_label
    }
  }

  Scan { grid: Grid.new(shape, cells), last_label }
}

// A find is 4 to 60 cells across, and small ones are commoner. A stone is roundish, and a bone is
// long.
fn Find.random(edit rng: Rng, shape: Shape, label: Label) -> Find {
  longest = 2.0 * F64(15.0).pow(rng.float().pow(2.33))
  thinness = if rng.chance(0.6) { 0.7 + 0.3 * rng.float() } else { 0.25 + 0.3 * rng.float() }
  shortest = max(2.0, longest * thinness)
  along = unit([rng.normal(), rng.normal(), rng.normal()])
  across = unit(cross(along, [rng.normal(), rng.normal(), rng.normal()]))
  Find {
    label,
    center: [F64(shape.x) * rng.float(), F64(shape.y) * rng.float(), F64(shape.z) * rng.float()],
    axes: [over(along, longest), over(across, shortest), over(cross(along, across), shortest)],
    longest,
    shortest,
  }
}

// A find only takes cells from the asphalt, so it grows around the earlier ones and touches them.
// Each cell moves the surface in or out by up to half a cell, at random.
fn Find.paint(self, edit plane: [Label], shape: Shape, z: Int) {
  reach = @longest * (1.0 + 0.5 / @shortest)
  if (F64(z) - @center[2]).abs() > reach { return }

  low = @center.map(along => (along - reach).to_int_clamped(0, 1 << 32))
  high = @center.map(along => (along + reach + 1.0).to_int_clamped(0, 1 << 32))
  for y in low[1]..min(high[1], shape.y) {
    for x in low[0]..min(high[0], shape.x) {
      offset = [F64(x) - @center[0], F64(y) - @center[1], F64(z) - @center[2]]
      distance = @axes.sum(axis => dot(axis, offset).powi(2))
      surface = 1.0 + jitter((z * shape.y + y) * shape.x + x, @label) / @shortest
      edit cell = plane[y * shape.x + x]
      if distance < surface * surface and cell == asphalt { cell = @label }
    }
  }
}

// Returns a number from -0.5 to 0.5.
fn jitter(cell: Size, label: Label) -> F64 {
  mixed = (u64(cell) ^ (u64(label) << 32)) *% 0x9e37_79b9_7f4a_7c15
  F64(((mixed ^ (mixed >> 32)) *% 0xd6e8_feb8_6659_fd93) >> 48) / 65_536.0 - 0.5
}

fn dot(a: [F64; 3], b: [F64; 3]) -> F64 { a[0] * b[0] + a[1] * b[1] + a[2] * b[2] }
fn over(a: [F64; 3], divisor: F64) -> [F64; 3] { [a[0] / divisor, a[1] / divisor, a[2] / divisor] }
fn unit(a: [F64; 3]) -> [F64; 3] { over(a, dot(a, a).sqrt()) }

fn cross(a: [F64; 3], b: [F64; 3]) -> [F64; 3] {
  [a[1] * b[2] - a[2] * b[1], a[2] * b[0] - a[0] * b[2], a[0] * b[1] - a[1] * b[0]]
}
