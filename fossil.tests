import sim
import tasks
import ./layout { Depth }
import ./plain
import ./samples { Sample, Texture }
import ./version2

fn blocks() -> Grid { samples.textured(Shape { x: 12, y: 9, z: 7 }, :blobs, 3) }

// Packs a grid in version 2, even if its bricks are very thin.
fn in_version2(original: Grid, side: BrickSide) -> List<u8> {
  layout = Layout.new(original.shape, side)
  version2.pack(layout, brick => packing.part_of(original, layout.region(brick)))
}

// Returns the brick's position, counted in bricks.
fn Volume.position(self, brick: Int) -> Point {
  origin = @region(brick).origin
  Point { x: origin.x / @brick_side(), y: origin.y / @brick_side(), z: origin.z / @brick_side() }
}

test "every cell comes back with its exact label" (sample: Sample, depth: Depth) {
  original = sample.grid()
  volume = open(pack(original, 1 << depth))
  expect volume.shape() == original.shape and volume.brick_side() == 1 << depth
  expect volume.unpack() == original
}

test "grids that are empty, flat or a single cell come back" {
  shape = Shape { x: each(0, 1, 5), y: each(0, 1, 5), z: each(0, 1, 5) }
  original = samples.textured(shape, :speckle, 1)
  volume = open(pack(original, 4))
  expect volume.unpack() == original
  expect volume.unpack(3) == plain.preview(original, 3)
}

test "an empty grid with vast sides takes no time" {
  original = Grid.new(Shape { x: each(0, 1 << 56), y: 1 << 56, z: 0 }, [])
  volume = open(pack(original))
  expect volume.unpack() == original and volume.unpack(9).cells.is_empty()
}

test "the largest bricks come back, with more than one of them along each axis" {
  shape =
    each(Shape { x: 70, y: 9, z: 9 }, Shape { x: 9, y: 70, z: 9 }, Shape { x: 9, y: 9, z: 70 })
  original = samples.textured(shape, each(Texture.all), 5)
  expect open(pack(original, 64)).unpack() == original
}

test "a preview has the majority labels, whatever the bricks' size" (sample: Sample, depth: Depth) {
  original = sample.grid()
  volume = open(pack(original, 1 << depth))
  for level in [1, 2, 3, 4, 56] {
    expect volume.unpack(level) == plain.preview(original, level)
  }
}

test "a brick unpacks to its own part of the grid" (sample: Sample, depth: Depth, level: Depth) {
  original = sample.grid()
  volume = open(pack(original, 1 << depth))
  for brick in 0..volume.brick_count() {
    inside = plain.labels_in_cube(original, volume.position(brick), 1 << depth)
    part = Grid.new(volume.region(brick).shape, inside)
    expect volume.unpack_brick(brick) == part
    expect volume.unpack_brick(brick, level) == plain.preview(part, level)
    expect volume.brick_at(volume.region(brick).origin) == brick
  }
}

// Checks a grid of one brick: its list, and each level by both ways of unpacking.
fn expect_exact_brick(original: Grid, depth: Depth) {
  volume = open(in_version2(original, 1 << depth))
  expect volume.labels(0) == Set.of(original.cells).keys().sorted()

  var expected = copy original
  for level in 0..=depth {
    expect volume.unpack(level) == expected and volume.unpack_brick(0, level) == expected
    expected = plain.preview(expected, 1)
  }
}

test "a brick of any size is exact at every level" (depth: Depth, texture: Texture, seed: u32) {
  set_time_limit(120s)
  expect_exact_brick(samples.brick(depth, texture, seed), depth)
}

test "a brick of each side is exact, whether it's whole, a cell short or just over half" {
  set_time_limit(120s)
  depth = each(1..=6)
  side = 1 << depth
  expect_exact_brick(samples.cube_of(each(side, side - 1, side / 2 + 1), each(Texture.all)), depth)
}

// A brick that's written in place could spill into the next one, and a lone brick wouldn't show it.
test "bricks of each side are exact among their neighbors" {
  set_time_limit(120s)
  side = each(8, 16, 32, 64)
  shape = Shape { x: side + 3, y: side + each(2, 4, 7), z: side + 2 }
  var expected = samples.textured(shape, each(Texture.blobs, :speckle), 9)
  volume = open(pack(expected, side))
  for level in 0..=6 {
    expect volume.unpack(level) == expected
    expected = plain.preview(expected, 1)
  }
}

test "a brick unpacks even if every other is ruined" {
  volume = open(pack(blocks(), 4))
  for brick, entry in volume.directory.entries {
    var bytes = copy volume.bytes
    bytes[volume.directory.entries[0].stream.start..entry.stream.start].fill(0xff)
    bytes[entry.stream.end..].fill(0xff)
    expect open(bytes).unpack_brick(brick) == volume.unpack_brick(brick)
  }
}

test "a uniform brick costs only its label list" {
  one = pack(Grid.filled(Shape { x: 32, y: 32, z: 32 }, 5))
  three = pack(Grid.filled(Shape { x: 96, y: 32, z: 32 }, 5))
  expect one.size == 24 and three.size == one.size + 2 * 2
}

test "a caller can limit how many cells are unpacked" {
  volume = open(pack(blocks()))
  expect volume.unpack(max_cells: 12 * 9 * 7) succeeds
  expect volume.unpack(max_cells: 12 * 9 * 7 - 1) fails TooLarge { .. }
  expect volume.unpack(1, max_cells: 6 * 5 * 4) succeeds
}

test "a brick's list names exactly the labels inside it" (sample: Sample, depth: Depth) {
  original = sample.grid()
  volume = open(pack(original, 1 << depth))
  for brick in 0..volume.brick_count() {
    inside = plain.labels_in_cube(original, volume.position(brick), 1 << depth)
    expect volume.labels(brick) == Set.of(inside).keys().sorted()
  }
}

test "a search finds just the bricks where a label is" (sample: Sample, depth: Depth) {
  original = sample.grid()
  volume = open(pack(original, 1 << depth))
  for label in [u32(0), 1, 2, 128, 0xffff_ffff] {
    var expected = Set<Int>()
    for index, cell in original.cells {
      if cell == label {
        expected.add(try volume.brick_at(original.shape.point(index)))
      }
    }

    expect volume.bricks_with(label) == expected.keys().sorted()
  }
}

test "a search finds a chip that no preview shows" {
  chip = Point { x: 9, y: 3, z: 14 }
  volume = open(pack(Grid.filled_by(Shape { x: 16, y: 16, z: 16 }, at => u32(Int(at == chip))), 8))
  expect not volume.unpack(1).cells.has(1)
  expect volume.bricks_with(1) == [5]
  expect volume.unpack_brick(5).get(Point { x: 1, y: 3, z: 6 }) == 1
}

test "a search agrees with reading every list" (sample: Sample, depth: Depth, absent: Label) {
  original = sample.grid()
  volume = open(pack(original, 1 << depth))
  bricks = List.filled_by(volume.brick_count(), brick => brick)
  for label in Set.of(original.cells).keys().first_items(40).list() + [absent] {
    expect volume.bricks_with(label) == bricks.filter(brick => volume.labels(brick).has(label))
  }
}

test "a file of version 1 gives the same answers" (sample: Sample, depth: Depth, level: Depth) {
  original = sample.grid()
  of_version1 = open(samples.in_version1(original, 1 << depth))
  of_version2 = open(in_version2(original, 1 << depth))
  expect of_version1.unpack() == original and of_version1.unpack(level) == of_version2.unpack(level)
  for brick in 0..of_version2.brick_count() {
    expect of_version1.labels(brick) == of_version2.labels(brick)
    expect of_version1.unpack_brick(brick, level - 1) == of_version2.unpack_brick(brick, level - 1)
  }
}

test "only a grid with very thin bricks is packed in version 1" {
  versions = [
    Shape { x: 99, y: 2, z: 2 },
    Shape { x: 99, y: 70, z: 1 },
    Shape { x: 2, y: 1, z: 1 },
  ].map(shape => pack(Grid.filled(shape, 0))[4])
  expect versions == [1, 2, 2]
}

test "bricks that are whole, cut short and in several batches match version 1" {
  set_time_limit(120s)
  original = samples.textured(Shape { x: 66, y: 38, z: 34 }, each(Texture.blobs, :chips), 6)
  of_version2 = open(pack(original))
  of_version1 = open(samples.in_version1(original, 32))
  expect of_version2.unpack() == original
  for level in 0..3 {
    expect of_version2.unpack(level) == of_version1.unpack(level)
    for brick in 0..of_version2.brick_count() {
      expect of_version2.unpack_brick(brick, level) == of_version1.unpack_brick(brick, level)
    }
  }
}

test "a box's bricks join into its cells, wherever it starts and ends" {
  original = blocks()
  volume = open(pack(original, each(2, 4)))
  origin = Point { x: each(0, 3), y: each(1, 4), z: each(0, 3) }
  box = Region { origin, shape: Shape { x: each(1, 9), y: each(3, 5), z: each(1, 4) } }
  expect volume.join_bricks(box, 0) == plain.cut(original, box)
}

test "a blank scan is a packed grid of one label" (sample: Sample, depth: Depth, label: Label) {
  shape = Shape { x: sample.x, y: sample.y, z: sample.z }
  expect blank(shape, label, 1 << depth) == pack(Grid.filled(shape, label), 1 << depth)
}

test "a blank scan that's thin, in several batches or vast and empty is a packed grid" {
  shape = each(
    Shape { x: 200, y: 1, z: 1 },
    Shape { x: 130, y: 70, z: 33 },
    Shape { x: 1 << 56, y: 0, z: 1 << 56 },
  )

  expect blank(shape, 3) == pack(Grid.filled(shape, 3), 32)
}

test "a preview is a vote of votes, and not a count of all the cells under it" {
  line = Grid.new(Shape { x: 4, y: 1, z: 1 }, [1, 2, 2, 2])
  volume = open(pack(line, each(2, 4, 64)))
  expect volume.unpack(1).cells == [1, 2]
  expect volume.unpack(2).cells == [1] and volume.unpack(3).cells == [1]
  for level in 1..=3 {
    expect open(pack(line, 2)).unpack_brick(1, level).cells == [2]
  }
}

test "version 1 ends where a brick fills more than a 64th of its cube" {
  versions = [
    Shape { x: 64, y: 8, z: 8 },
    Shape { x: 64, y: 8, z: 9 },
    Shape { x: 5, y: 1, z: 1 },
    Shape { x: 4, y: 1, z: 1 },
  ].map(shape => blank(shape, 0, 64)[4])
  expect versions == [1, 2, 1, 2]
}

fn expect_panic<T: Copy + Owned, E: Copy>(call: concurrent fn() -> T fails E) {
  sim.allow_panics(1)
  expect tasks.isolated(call) fails tasks.StopReport { reason: :panic, .. }
}

test "asking for a brick that isn't there panics" {
  volume = open(pack(samples.scan_b(), 2))
  brick = each(2, -1)
  expect_panic(() => volume.labels(brick).size)
  expect_panic(() => volume.region(brick))
  expect_panic(() => volume.unpack_brick(brick))
}
