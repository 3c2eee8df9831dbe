// A second reader, which follows FORMAT.md a cell and a bit at a time, and calls nothing of the
// coder's. A round trip would still pass if the packer and the unpacker shared a mistake, and this
// wouldn't.

import cursor { Cursor }
import ./fossil { Grid, Label, Point, Shape }
import ./layout { Depth, Layout }
import ./plain
import ./samples { Sample, Texture }

type Position = [Int; 3]

// The symbol for each context, length and code.
type Codes = Map<(Int, Int, Int), Int>

// What a brick's stream says. Its keys are a level and a position at that level.
type Story { shape: Shape, labels: Map<(Int, Position), Label>, splits: Set<(Int, Position)> }

type Bits { bytes: List<u8>, at: Int = 0 }
type Stream { labels: List<Label>, parts: List<Bits>, symbols: Int = 0 }

fn Bits.next(edit self) -> Int {
  @at += 1
  Int(@bytes[(@at - 1) / 8] >> ((@at - 1) % 8)) % 2
}

fn Stream.arrival(edit self) -> Label {
  var place = 0
  for bit in 0..(@labels.size - 1).bit_width() { place += @parts[0].next() << bit }
  @labels[place]
}

fn Stream.symbol(edit self, codes: Codes, context: Int) -> Int {
  edit run = @parts[1 + @symbols % 4]
  @symbols += 1
  var code = 0
  for length in 0..=11 {
    if codes.get((context, length, code)) is some(symbol) { return symbol }
    code = 2 * code + run.next()
  }

  panic("the bits aren't a code")
}

fn parent_of(at: Position) -> Position { [at[0] / 2, at[1] / 2, at[2] / 2] }

fn child_of(at: Position, child: Int) -> Position {
  [2 * at[0] + child % 2, 2 * at[1] + child / 2 % 2, 2 * at[2] + child / 4]
}

fn Story.has(self, level: Int, at: Position) -> Bool {
  [0, 1, 2].all(axis => 0 <= at[axis] << level < [@shape.x, @shape.y, @shape.z][axis])
}

// Returns none outside the brick.
fn Story.label(self, level: Int, at: Position) -> Label? {
  if not @has(level, at) { return none }
  @labels.get((level, at)) else @label(level + 1, parent_of(at))
}

fn Story.read_mask(edit self, edit stream: Stream, codes: Codes, level: Int, at: Position) {
  own = @label(level, at) else never
  across = List.filled_by(6, face => {
    var neighbor = copy at
    neighbor[face / 2] += 2 * (face % 2) - 1
    @label(level, neighbor) else own
  })

  other = across.last_where(label => label != own) else return
  open = List.filled_by(3, axis => across.chunk(axis, 2).count(label => label != own))
  class = [0, 4, 7, 9][open.count(faces => faces == 2)] + open.count(faces => faces == 1)
  symbol = stream.symbol(codes, 11 * Int(level > 1) + class)
  if symbol != 0 { @splits.add((level, at)) }
  if symbol == 255 { return }

  for child in 0..8 {
    var bit = 0
    for rank, axis in [0, 1, 2].sorted_by(axis => (-open[axis], axis)) {
      is_swapped = across[2 * axis] == own and across[2 * axis + 1] != own
      bit += (((child >> axis) + Int(is_swapped)) % 2) << rank
    }

    if (symbol >> bit) % 2 == 1 { @labels[(level - 1, child_of(at, child))] = other }
  }
}

fn Story.read_patches(edit self, edit stream: Stream, codes: Codes, level: Int, side: Int) {
  var number = 0
  loop {
    gap = stream.symbol(codes, 11 * Int(level > 1) + 10)
    if gap == 255 { return }
    number += gap
    if gap == 254 { continue }

    at = [number % side, number / side % side, number / side / side]
    mask = stream.symbol(codes, 11 * Int(level > 1))
    @splits.add((level, at))
    if mask == 0 { continue }

    label = stream.arrival()
    for child in 0..8 {
      if (mask >> child) % 2 == 1 { @labels[(level - 1, child_of(at, child))] = label }
    }
  }
}

fn read_story(shape: Shape, labels: [Label], bytes: [u8], codes: Codes) -> Story {
  var story = Story { shape, labels: Map(), splits: Set() }, top = 0
  while 1 << top < max(shape.x, max(shape.y, shape.z)) { top += 1 }
  story.labels[(top, [0, 0, 0])] = labels[0]
  if labels.size == 1 { return story }

  var fields = cursor.new(bytes), stream = Stream { labels, parts: [] }
  for size in List.filled_by(4, _ => fields.varint_size()) {
    stream.parts.push(Bits { bytes: fields.bytes(size) })
  }

  stream.parts.push(Bits { bytes: fields.rest })
  story.labels[(top, [0, 0, 0])] = stream.arrival()
  for level in reverse 1..=top {
    extent = shape.at_level(level)
    for index in 0..extent.x * extent.y * extent.z {
      Point { x, y, z } = extent.point(index)
      if level == top or story.splits.has((level + 1, parent_of([x, y, z]))) {
        story.read_mask(edit stream, codes, level, [x, y, z])
      }
    }

    story.read_patches(edit stream, codes, level, 1 << (top - level))
  }

  expect stream.parts.all(part => part.at.ceil_div(8) == part.bytes.size)
  story
}

fn read_codes(edit fields: Cursor) -> Codes {
  var codes: Codes = Map(), context = -1
  for _ in 0..fields.varint_size() {
    context += 1 + fields.varint_size()
    var entries = List<(Int, Int)>(), symbol = -1, code = 0, last_length = 0
    for _ in 0..fields.varint_size() {
      field = fields.varint_size()
      symbol += 1 + field / 16
      entries.push((field % 16, symbol))
    }

    for (length, coded) in entries.sorted() {
      code <<= length - last_length
      codes[(context, length, code)] = coded
      (code, last_length) = (code + 1, length)
    }
  }

  codes
}

// Returns each brick's story, by its position counted in bricks.
fn read_stories(bytes: [u8]) -> Map<Position, Story> {
  expect bytes[4] == 2
  var fields = cursor.new(bytes[13..]), streams = cursor.new(bytes[17 + Int(bytes.load_le64(5))..])
  (x, y, z) = (fields.varint_size(), fields.varint_size(), fields.varint_size())
  side = 1 << Int(fields.u8())
  codes = read_codes(edit fields)

  var stories = Map<Position, Story>()
  for k in 0..z by side {
    for j in 0..y by side {
      for i in 0..x by side {
        var labels = List<Label>(), label = -1, size = 0
        for _ in 0..fields.varint_size() {
          label += 1 + fields.varint_size()
          labels.push(u32(label))
        }

        if labels.size > 1 {
          size = fields.varint_size()
          _ = fields.le32()
        }

        shape = Shape { x: min(side, x - i), y: min(side, y - j), z: min(side, z - k) }
        stories[[i / side, j / side, k / side]] =
          read_story(shape, labels, streams.bytes(size), codes)
      }
    }
  }

  expect streams.is_at_end()
  stories
}

fn expect_true_story(grid: Grid, depth: Depth) {
  // Version 1 has its own reader.
  if Layout { shape: grid.shape, depth }.has_thin_bricks() { return }

  for [x, y, z], story in read_stories(fossil.pack(grid, 1 << depth)) {
    brick = Grid.new(story.shape, plain.labels_in_cube(grid, Point { x, y, z }, 1 << depth))
    var expected = copy brick
    for level in 0..=brick.shape.top_level() {
      for index, label in expected.cells {
        at = expected.shape.point(index)
        expect story.label(level, [at.x, at.y, at.z]) == label
        expect story.splits.has((level, [at.x, at.y, at.z])) == plain.is_mixed(brick, at, level)
      }

      expected = plain.preview(expected, 1)
    }
  }
}

test "the bytes follow the format, and only mixed cells are split" (sample: Sample, depth: Depth) {
  expect_true_story(sample.grid(), depth)
}

// Noise gives a brick thousands of labels, and chips leave gaps that take skips.
test "the bytes of the largest bricks follow the format" {
  set_time_limit(120s)
  expect_true_story(samples.textured(Shape { x: 65, y: 8, z: 9 }, each(Texture.all), 4), 6)
}

test "a brick of any size follows the format" (depth: Depth, texture: Texture, seed: u32) {
  set_time_limit(120s)
  expect_true_story(samples.brick(depth, texture, seed), depth)
}

test "a whole brick of each side follows the format" {
  set_time_limit(120s)
  depth = each(1..=6)
  expect_true_story(samples.cube_of(1 << depth, each(Texture.all)), depth)
}

const version_2: [u8] = embed "golden/version2.fosl"

test "a file from version 2 still reads the same" {
  grid = samples.ball_stripe_and_chip()
  expect fossil.open(version_2).unpack() == grid
  expect fossil.pack(grid, 8) == version_2
}
