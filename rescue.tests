// Rescuing a file that's cut short.

import ./fossil { Correction, Grid, Label, Point, Shape, Volume }
import ./samples { box, scan_b }

// Brick 0's stream is bytes 50 to 57, and brick 1's is the last 9.
fn file_b() -> List<u8> { fossil.pack(scan_b(), 2) }

fn rescued(bytes: [u8]) -> Volume { fossil.open(copy bytes, rescue: true) }

fn correction(x: Size, shape: Shape, cells: [Label]) -> Correction {
  Correction { origin: Point { x, y: 0, z: 0 }, grid: Grid.of(shape, cells) }
}

test "a file that's one byte short loses one brick" {
  expect file_b().size == 67
  expect fossil.open(file_b()[..66]) fails :truncated

  volume = rescued(file_b()[..66])
  expect volume.unpack_brick(0).cells == [5, 9, 5, 9, 5, 5, 5, 5]
  expect volume.cut(box((0, 0, 0), (2, 2, 2))).cells == [5, 9, 5, 9, 5, 5, 5, 5]
  expect volume.labels(1) == [0, 5, 9] and volume.bricks_with(9) == [0, 1]
  expect volume.unpack_brick(1, each(0, 1)) fails :bad_brick(1)
  expect volume.unpack() fails :bad_brick(1)
  expect volume.renumber([]) fails :bad_brick(1)
}

test "a lost brick is repaired only by replacing all of it" {
  volume = rescued(file_b()[..66])
  all = correction(2, Shape { x: 2, y: 2, z: 2 }, [9, 0, 9, 0, 5, 0, 5, 0])
  expect volume.correct([all]) == file_b()
  expect volume.correct([correction(2, Shape { x: 1, y: 1, z: 1 }, [9])]) fails :bad_brick(1)
}

test "a file that ends between two bricks keeps the first" {
  volume = rescued(file_b()[..58])
  expect volume.unpack_brick(0).cells == [5, 9, 5, 9, 5, 5, 5, 5]
  expect volume.unpack_brick(1) fails :bad_brick(1)
}

test "a file that ends in or before its first brick loses both" {
  volume = rescued(file_b()[..each(57, 50)])
  for brick in 0..2 { expect volume.unpack_brick(brick) fails :bad_brick(brick) }
  expect volume.unpack() fails :bad_brick(0)
}

test "rescuing changes nothing for a file that's shorter still, whole or too long" {
  expect rescued(file_b()[..49]) fails :truncated
  expect rescued(file_b()).unpack() == scan_b()
  expect rescued(concat([file_b(), [u8(0)]])) fails :trailing_bytes
}

test "a file of version 1 is rescued, and a lost 0 isn't guessed" {
  line = Grid.filled_by(Shape { x: 200, y: 1, z: 1 }, at => if at.x is 63 | 64 { 8 } else { 3 })
  bytes = fossil.pack(line, 64)
  expect bytes.size == 127 and bytes[4] == 1 and bytes[126] == 0

  volume = rescued(bytes[..126])
  threes = List.filled(63, Label(3))
  expect volume.unpack_brick(0).cells == threes + [8]
  expect volume.unpack_brick(1) fails :bad_brick(1)
  expect volume.unpack_brick(2).cells == [3; 64] and volume.unpack_brick(3).cells == [3; 8]
  expect volume.correct([correction(64, Shape { x: 64, y: 1, z: 1 }, [8] + threes)]) == bytes
}
