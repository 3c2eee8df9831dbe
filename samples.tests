// Grids for the tests to work on.

import random
import ./grid { Grid, Label, Point, Shape }

// Blobs are like a real scan. Chips are lone cells, which lose every vote. Speckle has three labels
// at random, so ties are common. In noise, nearly every cell has a label of its own.
pub type Texture = blobs | chips | speckle | noise

pub type Extent = Int where 0 <= it <= 13
pub data Sample { x: Extent, y: Extent, z: Extent, texture: Texture, seed: u32 }

data Blob { center: Point, radius: Int, label: Label }

const awkward_labels: [Label; 6] = [0, 1, 127, 128, 0x8000_0000, 0xffff_ffff]

pub fn Sample.grid(self) -> Grid { textured(Shape { x: @x, y: @y, z: @z }, @texture, @seed) }

pub fn textured(shape: Shape, texture: Texture, seed: u32) -> Grid {
  var rng = random.new(seed)
  background = awkward_labels[rng.below(6)]
  blobs = List.filled_by(8, _ => Blob {
    center: Point {
      x: rng.below(shape.x + 1),
      y: rng.below(shape.y + 1),
      z: rng.below(shape.z + 1),
    },
    radius: 1 + rng.below(shape.x / 3 + 2),
    label: awkward_labels[rng.below(6)],
  })

  Grid.filled_by(shape, at => match texture {
    :blobs => blobs.first_where(blob => blob.has(at))?.label else background
    :chips => if rng.below(150) == 0 { u32(rng.below(5)) } else { background }
    :speckle => u32(rng.below(3))
    :noise => u32.wrap(rng.next())
  })
}

fn Blob.has(self, at: Point) -> Bool {
  (at.x - @center.x).pow(2) + (at.y - @center.y).pow(2) + (at.z - @center.z).pow(2) < @radius.pow(2)
}

// The grid that's in each file in golden/.
pub fn ball_stripe_and_chip() -> Grid {
  Grid.filled_by(Shape { x: 10, y: 6, z: 5 }, at => {
    if at == Point { x: 9, y: 0, z: 4 } { return 70_000 }
    if (at.x - 3).pow(2) + (at.y - 3).pow(2) + (at.z - 2).pow(2) < 7 {
      12
    } else {
      u32(Int(at.y == 4))
    }
  })
}
