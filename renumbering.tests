import random
import ./file
import ./fossil { Correction, Point, Shape }
import ./samples { line_of_200, random_pairs, scan_b }

const highest: Label = 0xffff_ffff

fn open_b() -> Volume { fossil.open(fossil.pack(scan_b(), 2)) }

fn pairs_of(labels: [(Label, Label)]) -> List<Renumbering> {
  labels.map(((from, to)) => Renumbering { from, to })
}

fn renumbered(volume: Volume, labels: [(Label, Label)]) -> Volume {
  fossil.open(volume.renumber(pairs_of(labels)))
}

test "one bone gets its number, and the open volume keeps the old one" {
  before = open_b()
  after = renumbered(before, [(9, 1200)])
  expect after.unpack().cells == [5, 1200, 1200, 0, 5, 1200, 1200, 0, 5, 5, 5, 0, 5, 5, 5, 0]
  expect after.bricks_with(1200) == [0, 1] and after.bricks_with(9).is_empty()
  expect before.bricks_with(9) == [0, 1] and before.unpack() == scan_b()
}

test "the pairs apply all at once" {
  swapped = renumbered(open_b(), [(5, 9), (9, 5)])
  expect swapped.unpack().cells == [9, 5, 5, 0, 9, 5, 5, 0, 9, 9, 9, 0, 9, 9, 9, 0]
  expect swapped.unpack(1).cells == [9, 0]

  chained = renumbered(open_b(), each([(5, 9), (9, 12)], [(9, 12), (5, 9)]))
  expect chained.unpack().cells == [9, 12, 12, 0, 9, 12, 12, 0, 9, 9, 9, 0, 9, 9, 9, 0]
}

test "a label at either end of the range may be old or new" {
  volume = renumbered(open_b(), [(0, highest), (9, 0)])
  expect volume.unpack().cells
    == [5, 0, 0, highest, 5, 0, 0, highest, 5, 5, 5, highest, 5, 5, 5, highest]

  expect volume.labels(0) == [0, 5] and volume.labels(1) == [0, 5, highest]
  expect renumbered(volume, [(highest, 0), (0, 9)]).unpack() == scan_b()
}

test "of two pairs with the same old label, the later one wins" {
  volume = renumbered(open_b(), [(9, 20), (9, 30)])
  expect volume.unpack().cells == [5, 30, 30, 0, 5, 30, 30, 0, 5, 5, 5, 0, 5, 5, 5, 0]
  expect volume.bricks_with(20).is_empty()
}

test "pairs may do nothing" {
  expect renumbered(open_b(), [(9, 20), (9, 9)]).unpack() == scan_b()
  expect renumbered(open_b(), []).unpack() == scan_b()

  volume = renumbered(open_b(), [(77, 78)])
  expect volume.unpack() == scan_b() and volume.bricks_with(78).is_empty()
}

test "a file of version 1 is renumbered too" {
  bytes = fossil.pack(line_of_200(), 64)
  expect bytes[4] == 1

  volume = renumbered(fossil.open(bytes), [(8, 2)])
  expect volume.unpack() == line_of_200(bone: 2)
  expect volume.labels(0) == [2, 3] and volume.labels(1) == [2, 3]
  expect volume.labels(2) == [3] and volume.labels(3) == [3]
}

test "a scan that's too large to unpack is renumbered" {
  blank = fossil.open(fossil.blank(Shape { x: 4096, y: 4096, z: 4096 }, 0, 64))
  origin = Point { x: 4095, y: 4095, z: 4095 }
  chip = Correction { origin, grid: Grid.filled(Shape { x: 1, y: 1, z: 1 }, 7) }
  volume = renumbered(fossil.open(blank.correct([chip])), [(0, 1), (7, 70)])
  expect volume.bricks_with(70) == [262_143] and volume.bricks_with(1).size == 262_144
  expect volume.bricks_with(0).is_empty() and volume.bricks_with(7).is_empty()
}

test "labels that get the same number become one" {
  volume = renumbered(open_b(), [(9, 5)])
  expect volume.labels(0) == [5] and volume.labels(1) == [0, 5]

  everything = pairs_of([(0, 1), (5, 1), (9, 1)])
  expect open_b().renumber(everything) == fossil.blank(scan_b().shape, 1, 2)
}

test "labels that have become one vote together" {
  before = fossil.open(fossil.pack(Grid.of(Shape { x: 2, y: 2, z: 2 }, [1, 1, 1, 2, 2, 3, 3, 4])))
  expect before.unpack(1).cells == [1]
  expect renumbered(before, [(3, 2)]).unpack(1).cells == [2]
}

test "every label of a brick that has thousands is renumbered once" {
  shape = Shape { x: 16, y: 16, z: 16 }
  original = Grid.of(shape, List.filled_by(4096, i => Label(i % 2000)))
  pairs = List.filled_by(2000, i => Renumbering { from: Label(i), to: Label((i + 1) % 2000) })
  volume = fossil.open(fossil.open(fossil.pack(original)).renumber(pairs))
  expect volume.unpack().cells == original.cells.map(label => (label + 1) % 2000)
}

test "an empty grid with vast sides is renumbered in no time" {
  vast = fossil.blank(Shape { x: 0, y: 1 << 56, z: 1 << 56 }, 0)
  expect fossil.open(vast).renumber(pairs_of([(0, 1)])) == vast
}

test "a damaged brick fails the call, whatever the pairs do to it" {
  volume = fossil.open(samples.with_damage(fossil.pack(scan_b(), 2), [1], each(false, true)))
  expect volume.renumber([]) fails file.Damaged.bad_brick(1)
  expect volume.renumber(pairs_of([(77, 78)])) fails file.Damaged.bad_brick(1)
  expect volume.renumber(pairs_of([(0, 1200)])) fails file.Damaged.bad_brick(1)

  // Its list alone would say what it becomes, but a damaged file is still refused.
  expect volume.renumber(pairs_of([(0, 5), (9, 5)])) fails file.Damaged.bad_brick(1)
}

test "the failure names the lowest damaged brick" (seed: u32, is_forged: Bool) {
  original = samples.textured(Shape { x: 6, y: 5, z: 4 }, :noise, seed)
  side = each(2, 4)
  good = each(fossil.pack(original, side), samples.in_version1(original, side))
  count = fossil.open(good).brick_count()
  var rng = random.new(seed +% 1)
  damaged = List.filled_by(1 + rng.below(3), _ => rng.below(count))
  volume = fossil.open(samples.with_damage(good, damaged, is_forged))
  expect volume.renumber(random_pairs(original, seed)) fails file.Damaged.bad_brick(brick)
    and brick == damaged.min()
}
