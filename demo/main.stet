// Packs a small tar pit block, draws a slice of it from coarse to fine, and finds a bone chip.

import fossil { Grid, Label, Point, Shape }

const asphalt: Label = 0
const stone: Label = 1
const femur: Label = 2
const chip: Label = 3

const slice = 16

fn is_in_ball(at: Point, x: Int, y: Int, radius: Int) -> Bool {
  (at.x - x).pow(2) + (at.y - y).pow(2) + (at.z - slice).pow(2) < radius.pow(2)
}

// This stands in for the volunteers' work. With real cells, call `Grid.new(shape, cells)`.
fn label_at(at: Point) -> Label {
  is_shaft = 6 <= at.x <= 32 and is_in_ball(at, at.x, 7, 3)
  is_knob = [6, 32].any(x => is_in_ball(at, x, 4, 4) or is_in_ball(at, x, 10, 4))
  if is_shaft or is_knob { return femur }
  if is_in_ball(at, 42, 11, 5) { return stone }
  if at == Point { x: 21, y: 13, z: slice } { chip } else { asphalt }
}

// A cell is drawn larger at a coarser level, so that every picture is the same size.
fn draw(grid: Grid, level: fossil.Level) {
  glyphs = ["..", "()", "##", "<>"]
  for y in 0..grid.shape.y << level {
    var line = ""
    for x in 0..grid.shape.x << level {
      label = grid.get(Point { x: x >> level, y: y >> level, z: slice >> level })
      line.add(glyphs[label else panic("the slice is inside the grid")])
    }

    Console.print(line)
  }
}

fn main() {
  scan = Grid.filled_by(Shape { x: 48, y: 16, z: 64 }, label_at)
  bytes = fossil.pack(scan, brick_side: 16)
  Console.print("{scan.cells.size.with_commas()} cells pack into {bytes.size.with_commas()} bytes.")

  volume = fossil.open(bytes)
  for level in reverse 0..3 {
    Console.print("\nLevel {level}")
    draw(volume.unpack(level), level)
  }

  // The chip is too small for any preview, but its brick's list names it.
  found = volume.bricks_with(chip)
  Console.print("\nA search for the chip unpacks {found.size} of {volume.brick_count()} bricks.")
  for brick in found {
    origin = volume.region(brick).origin
    cells = volume.unpack_brick(brick)
    for index, label in cells.cells {
      if label != chip { continue }
      at = cells.shape.point(index)
      Console.print("It's at {origin.x + at.x}, {origin.y + at.y}, {origin.z + at.z}.")
    }
  }
}
