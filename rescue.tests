// Rescuing a file that's cut short.

import leb128
import random
import ./file
import ./fossil { Correction, Label, Renumbering, Shape, Volume }
import ./layout { Depth }
import ./plain
import ./samples { Sample, Texture, box, correction, directory_end, line_of_200, scan_b }

// Brick 0's stream is bytes 50 to 57, and brick 1's is the last 9.
fn file_b() -> List<u8> { fossil.pack(scan_b(), 2) }

fn rescued(bytes: [u8]) -> Volume { fossil.open(copy bytes, rescue: true) }

test "a file that's one byte short loses one brick" {
  expect file_b().size == 67
  expect fossil.open(file_b()[..66]) fails :truncated

  volume = rescued(file_b()[..66])
  expect volume.unpack_brick(0).cells == [5, 9, 5, 9, 5, 5, 5, 5]
  expect volume.cut(box((0, 0, 0), (2, 2, 2))).cells == [5, 9, 5, 9, 5, 5, 5, 5]
  expect volume.labels(1) == [0, 5, 9] and volume.bricks_with(9) == [0, 1]
  expect volume.unpack_brick(1, each(0, 1)) fails :bad_brick(1)
  expect volume.unpack() fails :bad_brick(1)
  expect volume.renumber([]) fails :bad_brick(1)
}

test "a lost brick is repaired only by replacing all of it" {
  volume = rescued(file_b()[..66])
  all = correction((2, 0, 0), (2, 2, 2), [9, 0, 9, 0, 5, 0, 5, 0])
  expect volume.correct([all]) == file_b()
  expect volume.correct([correction((2, 0, 0), (1, 1, 1), [9])]) fails :bad_brick(1)
}

test "a file that's cut short and flipped too is repaired only by replacing both bricks" {
  var bytes = copy file_b()[..66]
  bytes[50] ^= 1
  volume = rescued(bytes)
  brick = (2, 2, 2)
  expect volume.correct([correction((2, 0, 0), brick, [9, 0, 9, 0, 5, 0, 5, 0])]) fails :bad_brick(
    0
  )
  expect volume.correct([correction((0, 0, 0), brick, [5, 9, 5, 9, 5, 5, 5, 5])]) fails :bad_brick(
    1
  )
  expect volume.correct([correction((0, 0, 0), (4, 2, 2), scan_b().cells)]) == file_b()
}

test "a lost brick can be given up, by filling it with one label" {
  bytes = rescued(file_b()[..66]).correct([correction((2, 0, 0), (2, 2, 2), [0; 8])])
  expect bytes.size == 48

  volume = fossil.open(bytes)
  expect volume.unpack().cells == [5, 9, 0, 0, 5, 9, 0, 0, 5, 5, 0, 0, 5, 5, 0, 0]
  expect volume.labels(1) == [0] and volume.bricks_with(9) == [0]
}

test "too large comes before damaged" {
  volume = rescued(file_b()[..66])
  expect volume.unpack(max_cells: 15) fails fossil.TooLarge { .. }
  expect volume.unpack(max_cells: 16) fails :bad_brick(1)
}

test "a file that ends between two bricks keeps the first" {
  volume = rescued(file_b()[..58])
  expect volume.unpack_brick(0).cells == [5, 9, 5, 9, 5, 5, 5, 5]
  expect volume.unpack_brick(1) fails :bad_brick(1)
}

test "a file that ends in or before its first brick loses both" {
  volume = rescued(file_b()[..each(57, 50)])
  for brick in 0..2 { expect volume.unpack_brick(brick) fails :bad_brick(brick) }
  expect volume.unpack() fails :bad_brick(0)
}

test "rescuing changes nothing for a file that's shorter still, whole or too long" {
  expect rescued(file_b()[..49]) fails :truncated
  expect rescued(file_b()).unpack() == scan_b()
  expect rescued(concat([file_b(), [u8(0)]])) fails :trailing_bytes
}

test "a file of version 1 is rescued, and a lost 0 isn't guessed" {
  bytes = fossil.pack(line_of_200(), 64)
  expect bytes.size == 127 and bytes[4] == 1 and bytes[126] == 0

  volume = rescued(bytes[..126])
  threes = List.filled(63, Label(3))
  expect volume.unpack_brick(0).cells == threes + [8]
  expect volume.unpack_brick(1) fails :bad_brick(1)
  expect volume.unpack_brick(2).cells == [3; 64] and volume.unpack_brick(3).cells == [3; 8]
  expect volume.correct([correction((64, 0, 0), (64, 1, 1), [8] + threes)]) == bytes
}

// The bricks that have a byte at or after `size` in a whole file.
fn lost_bricks(whole: [u8], size: Size) -> List<Int> {
  var lost = List<Int>()
  for brick, entry in file.read_directory(whole).entries {
    if max(entry.stream.start, size) < entry.stream.end { lost.push(brick) }
  }

  lost
}

fn first_stream(whole: [u8]) -> Size { directory_end(whole) + 4 }

fn answer<T: Owned, E: Shown>(call: fn() -> T fails E) -> (T?, Text) {
  (call(), "") catch e { (none, "{e}") }
}

test "each refusal reads as a sentence, rescued or not" {
  var flipped = file_b()
  flipped[13] ^= 1
  (bytes, sentence) = each(
    (concat(["GIF89a"]), "this isn't a packed volume"),
    (copy file_b()[..20], "the volume is cut short"),
    (concat([file_b(), [u8(0)]]), "there's more data after the volume's last brick"),
    (flipped, "the volume's directory is damaged"),
  )

  rescue = each(false, true)
  expect answer(() => fossil.open(bytes, rescue).shape()).1 == sentence
}

test "wherever a file ends, each brick is exact or refused" {
  grid = samples.textured(Shape { x: 7, y: 4, z: 3 }, each(Texture.blobs, :chips, :speckle), 3)
  whole = if each(1, 2) == 1 { samples.in_version1(grid, 2) } else { fossil.pack(grid, 2) }
  for size in 0..4 { expect rescued(whole[..size]) fails :not_a_volume }
  for size in 4..first_stream(whole) { expect rescued(whole[..size]) fails :truncated }

  for size in first_stream(whole)..=whole.size {
    (volume, lost) = (rescued(whole[..size]), lost_bricks(whole, size))
    for brick in 0..volume.brick_count() {
      for level in 0..3 {
        if lost.has(brick) {
          expect volume.unpack_brick(brick, level) fails :bad_brick(brick)
        } else {
          expect volume.unpack_brick(brick, level)
            == plain.preview(plain.cut(grid, volume.region(brick)), level)
        }
      }
    }
  }
}

test "a rescued file answers as a whole one with the same bricks damaged" (
  sample: Sample,
  depth: Depth,
  is_version1: Bool,
  seed: u32,
) {
  var rng = random.new(seed)
  (grid, side) = (sample.grid(), 1 << min(depth, 1 + rng.below(6)))
  whole = if is_version1 { samples.in_version1(grid, side) } else { fossil.pack(grid, side) }
  size = whole.size - rng.below(whole.size - first_stream(whole) + 1)
  lost = lost_bricks(whole, size)
  volume = rescued(whole[..size])
  damaged = fossil.open(samples.with_damage(whole, lost, false))

  expect (volume.shape(), volume.brick_side()) == (grid.shape, side)
  for brick in 0..damaged.brick_count() {
    expect volume.labels(brick) == damaged.labels(brick)
    label = damaged.labels(brick)[0]
    expect volume.bricks_with(label) == damaged.bricks_with(label)
  }

  for level in 0..5 {
    expect answer(() => volume.unpack(level)) == answer(() => damaged.unpack(level))
    region = samples.box_in(edit rng, grid.shape.at_level(level))
    expect answer(() => volume.cut(region, level)) == answer(() => damaged.cut(region, level))
  }

  pairs = [Renumbering { from: 0, to: 1 }]
  expect answer(() => volume.renumber(pairs)) == answer(() => damaged.renumber(pairs))

  repairs = lost.map(brick => Correction {
    origin: volume.region(brick).origin,
    grid: plain.cut(grid, volume.region(brick)),
  })

  expect volume.correct(repairs) == fossil.pack(grid, side)
  if lost.last() is some(last) {
    expect volume.correct(repairs[..lost.size - 1]) fails :bad_brick(last)
  }
}

test "a flipped bit in the directory is refused in the same words, cut short or not" {
  good = copy file_b()[..each(50, 66, 67)]
  for bit in 0..8 * first_stream(good) {
    var bytes = copy good
    bytes[bit / 8] ^= u8(1) << (bit % 8)
    expect rescued(bytes) fails _
    expect answer(() => rescued(bytes).shape()) == answer(() => fossil.open(bytes).shape())
  }
}

test "a file that's cut short, with a forged directory further on, is refused as cut short" {
  // It now has too few bricks for its shape.
  var bytes = file_b()
  bytes[13] = 6
  end = directory_end(bytes)
  bytes.store_le32(end, file.checksum(bytes[..end]))
  expect fossil.open(bytes) fails :bad_directory
  expect rescued(bytes) fails :bad_directory
  expect fossil.open(bytes[..66]) fails :truncated
  expect rescued(bytes[..66]) fails :truncated
}

// Returns a file that ends with the stream of B's first brick. Its directory has a row of copies of
// that brick's entry, each of which says that the stream is longer by some bytes.
fn with_extra_bytes(extra: Size, brick_count: Size) -> List<u8> {
  good = fossil.pack(plain.cut(scan_b(), box((0, 0, 0), (2, 2, 2))), 2)
  (end, stream) = (directory_end(good), good[first_stream(good)..])

  // The one entry is a count, two labels, a size and a checksum. The first field is the width.
  var directory = List<u8>()
  leb128.put(edit directory, u64(2 * brick_count))
  directory.extend(good[14..end - 8])
  for _ in 0..brick_count {
    directory.extend(good[end - 8..end - 5])
    leb128.put(edit directory, u64(stream.size + extra))
    directory.put_le32(file.checksum(stream))
  }

  var bytes = concat([good[..5], u64(directory.size).le_bytes(), directory])
  bytes.put_le32(file.checksum(bytes))
  concat([bytes, stream])
}

test "a brick with bytes missing is damaged, even if the rest match its checksum" {
  expect rescued(with_extra_bytes(0, 1)).unpack().cells == [5, 9, 5, 9, 5, 5, 5, 5]

  volume = rescued(with_extra_bytes(1, 1))
  expect volume.unpack_brick(0, each(0, 1)) fails :bad_brick(0)
  expect volume.unpack() fails :bad_brick(0)
}

test "missing bytes take no memory, even more than can be counted" {
  volume = rescued(with_extra_bytes(1 << 55, 300))
  expect volume.bricks_with(9).size == 300
  for brick in 0..300 { expect volume.unpack_brick(brick) fails :bad_brick(brick) }
}
