// A second reader, which follows FORMAT.md a cell at a time and calls nothing of the coder's. A
// round trip would still pass if the packer and the unpacker shared a mistake, and this wouldn't.

import cursor { Cursor }
import ../fossil { Grid, Label, Point, Shape }
import ../layout { Depth }
import ../plain
import ../samples { Sample, Texture }

type Position = (Int, Int, Int)
type Shares = Map<Int, List<Int>>

// What a brick's stream says. Its keys are a level and a position at that level.
type Story { shape: Shape, labels: Map<(Int, Position), Label>, splits: Set<(Int, Position)> }

type Stream { state: Int, rest: Cursor }

const axes: List<Position> = [(1, 0, 0), (0, 1, 0), (0, 0, 1)]

fn moved(at: Position, step: Position, times: Int) -> Position {
  (at.0 + times * step.0, at.1 + times * step.1, at.2 + times * step.2)
}

fn parent_of(at: Position) -> Position { (at.0 / 2, at.1 / 2, at.2 / 2) }

fn child_of(at: Position, child: Int) -> Position {
  moved((child % 2, child / 2 % 2, child / 4), at, 2)
}

fn Stream.choose(edit self, sizes: [Int]) -> Int {
  var choice = 0, offset = @state % 4096
  while offset >= sizes[choice] {
    offset -= sizes[choice]
    choice += 1
  }

  @state = sizes[choice] * (@state / 4096) + offset
  if @state < 65_536 { @state = @state * 65_536 + @rest.le16() }
  choice
}

fn Stream.symbol(edit self, model: Shares, context: Int) -> Int {
  @choose(model.get(context) else [4096])
}

fn Stream.below(edit self, count: Int) -> Int {
  var number = 0, width = (count - 1).bit_width()
  for shift in 0..width by 12 {
    spans = 1 << min(12, width - shift)
    number += @choose(List.filled(spans, 4096 / spans)) << shift
  }

  number
}

fn Story.last(self, level: Int) -> Position {
  ((@shape.x - 1) >> level, (@shape.y - 1) >> level, (@shape.z - 1) >> level)
}

fn Story.has(self, level: Int, at: Position) -> Bool {
  last = @last(level)
  0 <= at.0 <= last.0 and 0 <= at.1 <= last.1 and 0 <= at.2 <= last.2
}

// Returns none outside the brick.
fn Story.label(self, level: Int, at: Position) -> Label? {
  if not @has(level, at) { return none }
  @labels.get((level, at)) else @label(level + 1, parent_of(at))
}

fn Story.split_context(self, level: Int, at: Position, own: Label) -> Int {
  var near = 0, last = @last(level - 1)
  for axis, step in axes {
    for child in 0..8 {
      if (child >> axis) & 1 == 1 { continue }
      (x, y, z) = moved(child_of(at, child), step, -1)
      touching = @label(level - 1, (min(x, last.0), min(y, last.1), min(z, last.2)))
      near += Int((touching else own) != own)
    }
  }

  far = axes.count(step => (@label(level, moved(at, step, 1)) else own) != own)
  64 * (level - 1) + 4 * near + far
}

fn read_story(shape: Shape, labels: [Label], bytes: [u8], model: Shares) -> Story {
  var story = Story { shape, labels: Map(), splits: Set() }, top = 0
  while story.last(top) != (0, 0, 0) { top += 1 }
  story.labels[(top, (0, 0, 0))] = labels[0]
  if labels.size == 1 { return story }

  var stream = Stream { state: bytes.load_le32(0), rest: cursor.new(bytes[4..]) }
  story.labels[(top, (0, 0, 0))] = labels[stream.below(labels.size)]

  var waiting = Deque<(Int, Position)>()
  waiting.push_back((top, (0, 0, 0)))
  while waiting.pop_front() is some((level, at)) {
    own = story.label(level, at) else never
    if stream.symbol(model, story.split_context(level, at, own)) == 0 { continue }

    story.splits.add((level, at))
    for child in 0..8 {
      place = child_of(at, child)
      if not story.has(level - 1, place) { continue }

      neighbors = axes.map(step => story.label(level - 1, moved(place, step, -1)) else own)
        + axes.map(step => story.label(level, parent_of(moved(place, step, 1))) else own)

      var context = 384 + 512 * Int(level > 1) + 64 * child, choices: List<Label> = [own]
      for side, label in neighbors {
        if label != own { context += 1 << side }
        choices.push_unique(label)
      }

      symbol = stream.symbol(model, context)
      story.labels[(level - 1, place)] = if symbol < 3 {
        choices[symbol]
      } else {
        labels.filter(label => label != own)[stream.below(labels.size - 1)]
      }

      if level > 1 { waiting.push_back((level - 1, place)) }
    }
  }

  expect stream.state == 65_536 and stream.rest.is_at_end()
  story
}

// Returns each brick's story, by its position counted in bricks.
fn read_stories(bytes: [u8]) -> Map<Position, Story> {
  var fields = cursor.new(bytes[13..]), streams = cursor.new(bytes[17 + Int(bytes.load_le64(5))..])
  (x, y, z) = (fields.varint_size(), fields.varint_size(), fields.varint_size())
  side = 1 << Int(fields.u8())

  var model: Shares = Map(), context = -1
  for _ in 0..fields.varint_size() {
    context += 1 + fields.varint_size()
    shares = List.filled_by(3, _ => Int(fields.varint_size()))
    model[context] = [4096 - shares.sum(), shares[0], shares[1], shares[2]]
  }

  var stories = Map<Position, Story>()
  for k in 0..z by side {
    for j in 0..y by side {
      for i in 0..x by side {
        var labels = List<Label>(), label = -1, size = 0
        for _ in 0..fields.varint_size() {
          label += 1 + fields.varint_size()
          labels.push(u32(label))
        }

        if labels.size > 1 {
          size = fields.varint_size()
          _ = fields.le32()
        }

        shape = Shape { x: min(side, x - i), y: min(side, y - j), z: min(side, z - k) }
        stories[(i / side, j / side, k / side)] =
          read_story(shape, labels, streams.bytes(size), model)
      }
    }
  }

  expect streams.is_at_end()
  stories
}

fn expect_true_story(grid: Grid, depth: Depth) {
  for (x, y, z), story in read_stories(samples.in_version1(grid, 1 << depth)) {
    brick = Grid.new(story.shape, plain.labels_in_cube(grid, Point { x, y, z }, 1 << depth))
    for level in 0..=brick.shape.top_level() {
      expected = plain.preview(brick, level)
      for index, label in expected.cells {
        at = expected.shape.point(index)
        expect story.label(level, (at.x, at.y, at.z)) == label
        expect story.splits.has((level, (at.x, at.y, at.z))) == plain.is_mixed(brick, at, level)
      }
    }
  }
}

test "the bytes follow the format, and only mixed cells are split" (sample: Sample, depth: Depth) {
  expect_true_story(sample.grid(), depth)
}

// Noise gives a brick over 4,096 labels, so that a new label's place takes two pieces.
test "the bytes of the largest bricks follow the format" {
  set_time_limit(120s)
  expect_true_story(samples.textured(Shape { x: 65, y: 8, z: 9 }, each(Texture.all), 4), 6)
}

const version_1: [u8] = embed "../golden/version1.fosl"

test "a file from version 1 still reads the same" {
  grid = samples.ball_stripe_and_chip()
  expect fossil.open(version_1).unpack() == grid
  expect samples.in_version1(grid, 8) == version_1
}
