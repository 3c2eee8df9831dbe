// Cutting a box out of a volume.

import random
import ./file
import ./fossil { Grid, Level, Outside, Region, Shape, TooLarge, Volume }
import ./layout { Depth }
import ./plain
import ./samples { Sample, box, damaged_scan_a, scan_a }

test "cuts of a small scan, worked by hand" {
  volume = fossil.open(fossil.pack(scan_a(), 2))
  expect volume.cut(box((1, 1, 1), (3, 2, 1))).cells == [111, 112, 113, 121, 122, 123]
  expect volume.cut(box((1, 0, 1), (2, 2, 1)), 1).cells == [202, 204, 222, 224]
  expect volume.cut(box((1, 0, 0), (1, 1, 1)), 2).cells == [4]
}

test "the limit counts the box's cells, and not those under it" {
  volume = fossil.open(fossil.pack(scan_a(), 2))
  six = box((1, 1, 1), (3, 2, 1))
  expect volume.cut(six, max_cells: 6) succeeds
  expect volume.cut(six, max_cells: 5) fails TooLarge { shape: Shape { x: 3, y: 2, z: 1 }, .. }
  expect volume.cut(box((0, 0, 0), (1, 1, 1)), 3, max_cells: 1) succeeds
}

test "a box that goes past an edge is refused before anything else, and isn't clipped" {
  volume = damaged_scan_a()
  vast = 1 << 56
  (wanted, level) = each(
    (box((3, 0, 0), (3, 1, 1)), 0),
    (box((4, 3, 2), (1, 2, 1)), 0),
    (box((4, 3, 2), (1, 1, 2)), 0),
    (box((3, 0, 0), (1, 1, 1)), 1),
    (box((6, 0, 0), (0, 4, 3)), 0),
    (box((0, 0, 0), (0, 5, 3)), 0),
    (box((0, 0, 0), (vast, vast, vast)), 0),
    (box((vast, vast, vast), (vast, vast, vast)), 56),
  )

  _ = volume.cut(wanted, level, max_cells: 1) catch Outside(failure) {
    expect failure == Outside { box: wanted, within: volume.shape().at_level(level) }
    return
  }

  panic("the box was cut")
}

test "an empty box that's inside gives an empty grid of its shape" {
  volume = fossil.open(fossil.pack(scan_a(), 2))
  empty = box((5, 0, 0), (0, 4, 3))
  expect volume.cut(empty, max_cells: 0) == Grid.new(empty.shape, [])

  vast = box((0, 0, 0), (1 << 56, 0, 1 << 56))
  expect fossil.open(fossil.pack(Grid.new(vast.shape, []))).cut(vast).shape == vast.shape
}

fn expect_true_cuts(volume: Volume, original: Grid, seed: u32) {
  var rng = random.new(seed), expected = copy original
  for level in [0, 1, 2, 3, 4, 5, 6, 7, 56] {
    for _ in 0..4 {
      wanted = samples.box_in(edit rng, expected.shape)
      expect volume.cut(wanted, level) == plain.cut(expected, wanted)
    }

    expected = plain.preview(expected, 1)
  }
}

test "a cut is that part of the whole grid, at every level" (sample: Sample, depth: Depth) {
  original = sample.grid()
  expect_true_cuts(fossil.open(fossil.pack(original, 1 << depth)), original, sample.seed)
}

test "a cut of a file of version 1 is that part of the grid" (sample: Sample, depth: Depth) {
  original = sample.grid()
  bytes = samples.in_version1(original, 1 << depth)
  expect_true_cuts(fossil.open(bytes), original, sample.seed)
}

// A brick that's wholly in the box is written in place, among parts of its neighbors.
test "a cut across larger bricks is that part of the grid" {
  set_time_limit(120s)
  side = each(8, 16, 32, 64)
  original = samples.textured(Shape { x: 2 * side + 3, y: side + 4, z: side + 2 }, :blobs, 9)
  volume = fossil.open(fossil.pack(original, side))
  around_a_brick = box((side - 3, 0, 0), (side + 5, side + 1, side + 1))
  expect volume.cut(around_a_brick) == plain.cut(original, around_a_brick)
  expect_true_cuts(volume, original, u32(side))
}

test "a cut beside a damaged brick is right, and one into it fails" {
  volume = damaged_scan_a()
  beside = box((0, 0, 0), (4, 4, 3))
  expect volume.cut(beside) == plain.cut(scan_a(), beside)
  expect volume.cut(box((4, 3, 2), (1, 1, 1))) fails file.Damaged.bad_brick(11)
  expect volume.cut(box((4, 3, 2), (1, 0, 1))) succeeds
}

test "a cut fails exactly if it's over a damaged brick" (sample: Sample, depth: Depth, seed: u32) {
  original = sample.grid()
  var bytes = fossil.pack(original, 1 << depth), rng = random.new(seed)
  directory = file.read_directory(bytes)
  if directory.entries.is_empty() { return }
  damaged = rng.below(directory.entries.size)
  stream = directory.entries[damaged].stream
  if stream.start == stream.end { return }
  bytes[stream.start] ^= 1

  volume = fossil.open(bytes)
  for level in 0..5 {
    wanted = samples.box_in(edit rng, original.shape.at_level(level))
    if is_over(wanted, level, volume.region(damaged)) {
      expect volume.cut(wanted, level) fails file.Damaged.bad_brick(brick) and brick == damaged
    } else {
      expect volume.cut(wanted, level) == plain.cut(plain.preview(original, level), wanted)
    }
  }
}

// Whether any of some full-detail cells is under a box.
fn is_over(coarse: Region, level: Level, fine: Region) -> Bool {
  Grid
    .filled_by(fine.shape, at => {
      x = ((fine.origin.x + at.x) >> level) - coarse.origin.x
      y = ((fine.origin.y + at.y) >> level) - coarse.origin.y
      z = ((fine.origin.z + at.z) >> level) - coarse.origin.z
      u32(Int(0 <= x < coarse.shape.x and 0 <= y < coarse.shape.y and 0 <= z < coarse.shape.z))
    }).cells
    .has(1)
}
