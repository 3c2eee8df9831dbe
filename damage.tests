// What a reader does with files that were damaged by accident, or forged on purpose.

import ./file
import ./fossil { Shape, Volume }
import ./layout { Depth, Layout }
import ./plain
import ./samples { Texture }

// Each test runs on a file of each version.
fn small_file(texture: Texture) -> List<u8> {
  grid = samples.textured(Shape { x: 7, y: 4, z: 3 }, texture, 3)
  if each(1, 2) == 1 { samples.in_version1(grid, 4) } else { fossil.pack(grid, 4) }
}

test "every flipped bit is caught, even by a preview" {
  good = small_file(:blobs)
  first_stream = file.read_directory(good).entries[0].stream.start
  expect first_stream < good.size

  for bit in 0..8 * good.size {
    var bytes = copy good
    bytes[bit / 8] ^= u8(1) << (bit % 8)
    if bit / 8 < first_stream {
      // A search never gets to see a damaged list.
      expect fossil.open(bytes) fails _
    } else {
      volume = fossil.open(bytes)
      for level in 0..3 { expect volume.unpack(level) fails file.Damaged.bad_brick(_) }
    }
  }
}

test "a failure names the damaged brick" {
  var bytes = small_file(:speckle)
  bytes[bytes.size - 1] ^= 1
  volume = fossil.open(bytes)
  expect volume.unpack_brick(0) succeeds
  expect volume.unpack_brick(1) fails :bad_brick(1)
}

// A forged file may be another valid one. Whatever it unpacks to has to fit its shape and its
// lists.
fn expect_refused_or_consistent(volume: Volume) {
  for brick in 0..volume.brick_count() {
    for level in 0..=max(2, volume.region(brick).shape.top_level()) {
      cells = volume.unpack_brick(brick, level) catch _ { continue }
      expect cells.shape == volume.region(brick).shape.at_level(level)

      found = Set.of(cells.cells)
      expect Set.of(volume.labels(brick)).has_all(found)
      expect level > 0 or found.size == volume.labels(brick).size
    }
  }

  whole = volume.unpack() catch _ { return }
  for brick in 0..volume.brick_count() {
    expect plain.cut(whole, volume.region(brick)) == volume.unpack_brick(brick)
  }
}

type Changes = List<(u32, u8)> where 1 <= it.size <= 4

fn with_forged_streams(good: [u8], changes: Changes) -> List<u8> {
  directory = file.read_directory(good)
  var part = file.Part.new()
  for entry in directory.entries {
    var stream = copy good[entry.stream.start..entry.stream.end]
    for (at, byte) in changes {
      if not stream.is_empty() { stream[at % stream.size] = byte }
    }

    part.add(directory.labels[entry.labels.start..entry.labels.end], stream)
  }

  file.write(directory.layout, directory.coding, [part])
}

test "a forged stream is refused or consistent" (texture: Texture, changes: Changes) {
  expect_refused_or_consistent(fossil.open(with_forged_streams(small_file(texture), changes)))
}

// These have enough masks to be read in whole rounds, and their first brick is written in place.
test "a larger brick's forged stream is refused or consistent" (
  texture: Texture,
  changes: Changes,
) {
  good = fossil.pack(samples.textured(Shape { x: 37, y: 6, z: 4 }, texture, 3))
  expect_refused_or_consistent(fossil.open(with_forged_streams(good, changes)))
}

test "a forged brick of any size is refused or consistent" (
  depth: Depth,
  texture: Texture,
  seed: u32,
  changes: Changes,
) {
  set_time_limit(120s)
  grid = samples.brick(depth, texture, seed)
  for good in [fossil.pack(grid, 64), samples.in_version1(grid, 64)] {
    expect_refused_or_consistent(fossil.open(with_forged_streams(good, changes)))
  }
}

test "a forged brick of 64 is refused or consistent, wherever it's changed" {
  set_time_limit(120s)
  good = fossil.pack(samples.cube_of(64, each(Texture.blobs, :chips, :speckle)), 64)
  stream = file.read_directory(good).entries[0].stream
  size = stream.end - stream.start
  for at in 0..size by size / 20 {
    changes: Changes = [(u32(at), good[stream.start + at] ^ 0x10)]
    expect_refused_or_consistent(fossil.open(with_forged_streams(good, changes)))
  }
}

test "a stream that's read as another shape is refused or consistent" (
  depth: Depth,
  texture: Texture,
  seed: u32,
) {
  set_time_limit(120s)
  good = fossil.pack(samples.brick(depth, texture, seed), 64)
  directory = file.read_directory(good)
  var part = file.Part.new()
  part.add(directory.labels, good[directory.entries[0].stream.start..])
  other = Layout.new(samples.brick(depth, :chips, seed +% 1).shape, 64)
  expect_refused_or_consistent(fossil.open(file.write(other, directory.coding, [part])))
}

test "a forged directory is refused or consistent" (texture: Texture, changes: Changes) {
  var bytes = small_file(texture)
  end = samples.directory_end(bytes)
  for (at, byte) in changes { bytes[13 + at % (end - 13)] = byte }
  bytes.store_le32(end, file.checksum(bytes[..end]))
  volume = fossil.open(bytes) catch _ { return }
  expect_refused_or_consistent(volume)
}

test "a failure reads as a sentence" {
  expect "{fossil.Damaged.bad_brick(3)}" == "brick 3 is damaged"
  expect "{fossil.Damaged.unknown_version(3)}" == "the volume's format is version 3, and not 1 or 2"

  shape = Shape { x: 2, y: 3, z: 4 }
  expect "{fossil.WrongCellCount { shape, given: 5 }}" == "5 cells don't make a grid of 2 by 3 by 4"
  expect "{fossil.TooLarge { shape, max_cells: 9 }}"
    == "a grid of 2 by 3 by 4 has more cells than max_cells, 9"
  expect "{fossil.Outside { box: samples.box((7, 8, 9), (1, 5, 6)), within: shape }}"
    == "a box of 1 by 5 by 6 at (7, 8, 9) isn't inside a grid of 2 by 3 by 4"
}
