// Grids, files and changes for the tests to work on.

import random { Rng }
import ./correction { Correction }
import ./file
import ./fossil { Volume }
import ./grid { Grid, Label, Point, Region, Shape }
import ./layout { BrickSide, Depth, Layout }
import ./renumbering { Renumbering }
import ./version1/brick { Draft }
import ./version1/files as version1

// Blobs are like a real scan. Chips are lone cells, which lose every vote. Speckle has three labels
// at random, so ties are common. In noise, nearly every cell has a label of its own.
pub type Texture = blobs | chips | speckle | noise

pub type Extent = Int where 0 <= it <= 13
pub data Sample { x: Extent, y: Extent, z: Extent, texture: Texture, seed: u32 }

data Blob { center: Point, radius: Int, label: Label }

const awkward_labels: [Label; 6] = [0, 1, 127, 128, 0x8000_0000, 0xffff_ffff]

pub fn Sample.grid(self) -> Grid { textured(Shape { x: @x, y: @y, z: @z }, @texture, @seed) }

// The inner loops are compiled once for each side of cube, and a Sample only reaches the small
// ones. This returns a brick that needs a cube of 2^depth, and that may be whole, flat or cut
// anywhere.
pub fn brick(depth: Depth, texture: Texture, seed: u32) -> Grid {
  var rng = random.new(seed)
  side = 1 << depth
  var extents = List.filled_by(3, _ => [side, side - 1, 1 + rng.below(side)][rng.below(3)])
  extents[0] = max(extents[0], side + 1 - extents[0])
  rng.shuffle(edit extents)
  textured(Shape { x: extents[0], y: extents[1], z: extents[2] }, texture, seed)
}

pub fn cube_of(side: Size, texture: Texture) -> Grid {
  textured(Shape { x: side, y: side, z: side }, texture, 8)
}

pub fn textured(shape: Shape, texture: Texture, seed: u32) -> Grid {
  var rng = random.new(seed)
  background = awkward_labels[rng.below(6)]
  blobs = List.filled_by(8, _ => Blob {
    center: Point {
      x: rng.below(shape.x + 1),
      y: rng.below(shape.y + 1),
      z: rng.below(shape.z + 1),
    },
    radius: 1 + rng.below(shape.x / 3 + 2),
    label: awkward_labels[rng.below(6)],
  })

  Grid.filled_by(shape, at => match texture {
    :blobs => blobs.first_where(blob => blob.has(at))?.label else background
    :chips => if rng.below(150) == 0 { u32(rng.below(5)) } else { background }
    :speckle => u32(rng.below(3))
    :noise => u32.wrap(rng.next())
  })
}

fn Blob.has(self, at: Point) -> Bool {
  (at.x - @center.x).pow(2) + (at.y - @center.y).pow(2) + (at.z - @center.z).pow(2) < @radius.pow(2)
}

// Packs a grid in version 1, whatever its shape.
pub fn in_version1(grid: Grid, side: BrickSide) -> List<u8> {
  layout = Layout.new(grid.shape, side)
  version1.pack(layout, brick => Draft.new(grid, layout.region(brick)))
}

// Where a file's directory ends, and its checksum starts.
pub fn directory_end(bytes: [u8]) -> Size { 13 + Int(bytes.load_le64(5)) }

// Ruins some bricks' streams. A forged one is made empty, and has a checksum to match.
pub fn with_damage(good: [u8], bricks: [Int], is_forged: Bool) -> List<u8> {
  directory = file.read_directory(good)
  var flipped = copy good, forged = file.Part.new()
  for brick, entry in directory.entries {
    if bricks.has(brick) { flipped[entry.stream.start] ^= 1 }
    end = if bricks.has(brick) { entry.stream.start } else { entry.stream.end }
    forged.add(
      directory.labels[entry.labels.start..entry.labels.end],
      good[entry.stream.start..end],
    )
  }

  if is_forged { file.write(directory.layout, directory.coding, [forged]) } else { flipped }
}

pub fn box(origin: (Size, Size, Size), shape: (Size, Size, Size)) -> Region {
  Region {
    origin: Point { x: origin.0, y: origin.1, z: origin.2 },
    shape: Shape { x: shape.0, y: shape.1, z: shape.2 },
  }
}

pub fn correction(
  origin: (Size, Size, Size),
  shape: (Size, Size, Size),
  cells: [Label],
) -> Correction {
  region = box(origin, shape)
  Correction { origin: region.origin, grid: Grid.of(region.shape, cells) }
}

pub fn one_cell(origin: (Size, Size, Size), label: Label) -> Correction {
  correction(origin, (1, 1, 1), [label])
}

// Some are all one label, so that they can leave a brick uniform.
pub fn random_corrections(shape: Shape, seed: u32) -> List<Correction> {
  var rng = random.new(seed)
  List.filled_by(rng.below(6), _ => {
    region = box_in(edit rng, shape)
    texture = Texture.all[rng.below(4)]
    Correction {
      origin: region.origin,
      grid: textured(region.shape, texture, u32.wrap(rng.next())),
    }
  })
}

// Most of their labels are the grid's own, so they often swap, chain, repeat and merge.
pub fn random_pairs(original: Grid, seed: u32) -> List<Renumbering> {
  var rng = random.new(seed)
  labels = Set.of(original.cells).keys() + [u32.wrap(rng.next()), 0, 0xffff_ffff]
  List.filled_by(rng.below(12), _ => Renumbering {
    from: labels[rng.below(labels.size)],
    to: labels[rng.below(labels.size)],
  })
}

// Returns a box that's inside a shape. It often reaches an edge, and is sometimes empty.
pub fn box_in(edit rng: Rng, shape: Shape) -> Region {
  (x, y, z) = (span_in(edit rng, shape.x), span_in(edit rng, shape.y), span_in(edit rng, shape.z))
  box((x.0, y.0, z.0), (x.1, y.1, z.1))
}

fn span_in(edit rng: Rng, extent: Size) -> (Size, Size) {
  start = [0, rng.below(extent + 1)][rng.below(2)]
  left = extent - start
  (start, [left, min(1 + rng.below(left + 1), left)][rng.below(2)])
}

// Each label spells out its cell's position, as the digits z, y and x.
pub fn scan_a() -> Grid {
  Grid.filled_by(Shape { x: 5, y: 4, z: 3 }, at => u32(at.x + 10 * at.y + 100 * at.z))
}

// It's in bricks of 2, and its last byte is flipped, which damages brick 11.
pub fn damaged_scan_a() -> Volume {
  var bytes = fossil.pack(scan_a(), 2)
  bytes[bytes.size - 1] ^= 1
  fossil.open(bytes)
}

pub fn scan_b() -> Grid {
  Grid.of(Shape { x: 4, y: 2, z: 2 }, [5, 9, 9, 0, 5, 9, 9, 0, 5, 5, 5, 0, 5, 5, 5, 0])
}

// A line that's thin enough for version 1. It's all 3, but for a bone of two cells, which is at the
// end of one brick of 64 and the start of the next.
pub fn line_of_200(bone: Label = 8) -> Grid {
  Grid.filled_by(Shape { x: 200, y: 1, z: 1 }, at => if at.x is 63 | 64 { bone } else { 3 })
}

// The grid that's in each file in golden/.
pub fn ball_stripe_and_chip() -> Grid {
  Grid.filled_by(Shape { x: 10, y: 6, z: 5 }, at => {
    if at == Point { x: 9, y: 0, z: 4 } { return 70_000 }
    if (at.x - 3).pow(2) + (at.y - 3).pow(2) + (at.z - 2).pow(2) < 7 {
      12
    } else {
      u32(Int(at.y == 4))
    }
  })
}
