import random
import ./file
import ./fossil { Outside, Shape }
import ./plain
import ./samples { correction, damaged_scan_a, line_of_200, one_cell, random_corrections, scan_a }

test "marking and erasing leaves a blank scan's bytes" {
  bytes = fossil.blank(Shape { x: 64, y: 64, z: 64 }, 0)
  blank = fossil.open(bytes)
  marked = fossil.open(blank.correct([correction((31, 0, 0), (2, 1, 1), [7, 7])]))
  expect marked.bricks_with(7) == [0, 1] and blank.bricks_with(7).is_empty()

  half = fossil.open(marked.correct([one_cell((31, 0, 0), 0)]))
  expect half.bricks_with(7) == [1] and half.labels(0) == [0]
  expect half.correct([one_cell((32, 0, 0), 0)]) == bytes
}

test "where corrections overlap, the later one wins" {
  blank = fossil.open(fossil.blank(Shape { x: 4, y: 2, z: 2 }, 0, 2))
  fives = correction((0, 0, 0), (3, 2, 2), [5; 12])
  nines = correction((1, 0, 0), (2, 2, 1), [9; 4])

  volume = fossil.open(blank.correct([fives, nines]))
  expect volume.unpack().cells == [5, 9, 9, 0, 5, 9, 9, 0, 5, 5, 5, 0, 5, 5, 5, 0]
  expect volume.unpack(1).cells == [5, 0]
  expect volume.labels(0) == [5, 9] and volume.labels(1) == [0, 5, 9]

  reversed = fossil.open(blank.correct([nines, fives]))
  expect reversed.bricks_with(9).is_empty() and reversed.unpack(1).cells == [5, 5]
}

test "a corrected file has the version that packing picks" {
  expect fossil.open(samples.in_version1(scan_a(), 2)).correct([]) == fossil.pack(scan_a(), 2)

  line = line_of_200()
  bytes = fossil.open(fossil.blank(line.shape, 3, 64))
    .correct([correction((63, 0, 0), (2, 1, 1), [8, 8])])
  expect bytes == fossil.pack(line, 64)
  expect bytes[4] == 1 and fossil.open(bytes).bricks_with(8) == [0, 1]
}

test "a correction that goes past an edge is refused before anything else" {
  vast = 1 << 56
  wrong = each(
    correction((4, 0, 0), (2, 1, 1), [1, 2]),
    correction((0, 3, 0), (1, 2, 1), [1, 2]),
    correction((0, 0, 2), (1, 1, 2), [1, 2]),
    correction((6, 0, 0), (0, 4, 3), []),
    correction((vast, vast, vast), (vast, 0, vast), []),
  )

  corrections = [one_cell((4, 2, 2), 1), wrong, one_cell((9, 9, 9), 1)]
  _ = damaged_scan_a().correct(corrections) catch Outside(failure) {
    expect failure == Outside { box: wrong.box(), within: scan_a().shape }
    return
  }

  panic("the corrections were made")
}

test "an empty correction that's inside changes nothing" {
  bytes = fossil.pack(scan_a(), 2)
  expect fossil.open(bytes).correct([correction((each(1, 5), 0, 0), (0, 4, 3), [])]) == bytes

  vast = fossil.blank(Shape { x: 0, y: 1 << 56, z: 1 << 56 }, 0)
  expect fossil.open(vast).correct([correction((0, 0, 0), (0, 1 << 56, 1 << 56), [])]) == vast
}

test "a damaged brick fails the call, whether it's touched or not" {
  volume = damaged_scan_a()
  expect volume.correct([]) fails file.Damaged.bad_brick(11)
  expect volume.correct([one_cell((0, 0, 0), 1)]) fails file.Damaged.bad_brick(11)
  expect volume.correct([one_cell((4, 2, 2), 224)]) fails file.Damaged.bad_brick(11)
}

test "a damaged brick is repaired by corrections that replace it between them" {
  volume = damaged_scan_a()
  (near, far) = (one_cell((4, 2, 2), 224), one_cell((4, 3, 2), 234))
  expect volume.correct([near, far]) == fossil.pack(scan_a(), 2)
  expect volume.unpack_brick(11) fails file.Damaged.bad_brick(11)

  // As many cells as the brick has aren't enough, if they're the same one.
  expect volume.correct([near, near]) fails file.Damaged.bad_brick(11)
}

test "a repair can use any label, and leave the brick uniform" {
  label = each(Label(0), 1, 0xffff_ffff)
  whole_brick = [correction((4, 2, 2), (1, 2, 1), [label, label])]
  expect damaged_scan_a().correct(whole_brick)
    == fossil.pack(plain.corrected(scan_a(), whole_brick), 2)
}

test "a call fails exactly if it leaves a cell of a damaged brick" (seed: u32, is_forged: Bool) {
  original = samples.textured(Shape { x: 6, y: 5, z: 4 }, :noise, seed)
  side = each(2, 4)
  good = each(fossil.pack(original, side), samples.in_version1(original, side))
  intact = fossil.open(good)
  var rng = random.new(seed +% 1)
  damaged = List.filled_by(1 + rng.below(2), _ => rng.below(intact.brick_count()))
  volume = fossil.open(samples.with_damage(good, damaged, is_forged))

  corrections = random_corrections(original.shape, seed) + random_corrections(original.shape, ~seed)
  marks =
    corrections.map(change => Correction { ..change, grid: Grid.filled(change.grid.shape, 1) })
  replaced = plain.corrected(Grid.filled(original.shape, 0), marks)
  left = damaged.filter(brick => plain.cut(replaced, intact.region(brick)).cells.has(0))
  if left.min() is some(first) {
    expect volume.correct(corrections) fails file.Damaged.bad_brick(brick) and brick == first
  } else {
    expect volume.correct(corrections) == fossil.pack(plain.corrected(original, corrections), side)
  }
}
