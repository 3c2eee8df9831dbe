import leb128
import ./codebook { Codebook, Tally, Token, gap_context, mask_context, patch_context, token }
import ./descriptions { Patch, packer_of, patch, section }
import ./draft { Draft, runs, skip }
import ./grid { Grid, Shape }
import ./hash
import ./layout { Depth }
import ./plain
import ./reader { run_starts }
import ./samples { Sample, Texture }

type Kept { shape: Shape, labels: List<Label>, stream: List<u8>, slots: Slots }

fn Kept.written(described: Draft, shape: Shape, tally: Tally) -> Kept {
  var buffer = List<u8>()
  book = Codebook.fit(tally)
  (start, end) = described.write(book.words(), edit buffer)
  Kept { shape, labels: described.labels, stream: buffer[start..end], slots: book.slots() }
}

fn Kept.of(brick: Grid) -> Kept {
  batch = packer_of(brick)
  Kept.written(batch.draft(0), brick.shape, batch.tally)
}

fn Kept.unpack(self, level: Level) -> Grid {
  shape = @shape.at_level(level)
  Grid.new(shape, Packed { labels: @labels, stream: @stream }.unpack(@slots, level, shape))
}

fn expect_every_level(brick: Grid) {
  kept = Kept.of(brick)
  for level in 0..=7 { expect kept.unpack(level) == plain.preview(brick, level) }
}

test "a brick comes back exactly, and each preview has the majority labels" (sample: Sample) {
  brick = sample.grid()
  if not brick.cells.is_empty() { expect_every_level(brick) }
}

test "a brick of any width comes back at every level" {
  expect_every_level(samples.textured(Shape { x: each(14..=64), y: 3, z: 4 }, :speckle, 2))
}

test "the largest bricks come back at every level, whole or cut short" {
  shape =
    each(Shape { x: 32, y: 32, z: 32 }, Shape { x: 32, y: 6, z: 30 }, Shape { x: 64, y: 12, z: 4 })
  expect_every_level(samples.textured(shape, each(Texture.all), 2))
}

test "a chip of one cell survives wherever it is" {
  shape = Shape { x: 7, y: 5, z: 6 }
  for chip in 0..7 * 5 * 6 {
    brick = Grid.new(shape, List.filled_by(7 * 5 * 6, at => if at == chip { u32(9) } else { 4 }))
    kept = Kept.of(brick)
    expect kept.labels == [4, 9] and kept.unpack(0) == brick
  }
}

const block = Shape { x: 8, y: 8, z: 8 }

test "a preview doesn't read the end of any run" {
  brick = samples.textured(block, :speckle, 1)
  var kept = Kept.of(brick)
  starts = run_starts(kept.stream) else never
  for run in 0..=runs {
    kept.stream[(starts[run] + starts[run + 1]) / 2..starts[run + 1]].fill(0)
  }

  kept.stream.truncate((starts[runs] + starts[runs + 1]) / 2)
  expect kept.unpack(1) == plain.preview(brick, 1)
  expect kept.unpack(0) fails BadStream {}
}

test "a stream whose runs don't fit in it is refused" {
  expect run_starts([1, 0, 0, 1, 7, 7]) == [4, 5, 5, 5, 6, 6]
  expect run_starts([1, 0, 0, 2, 7, 7]) is none
  expect run_starts([2, 0, 0, 0, 7]) is none
  expect run_starts([0, 0, 0]) is none
}

// Changes the size of one of the stream's five parts, by cutting it short or adding zeros.
fn Kept.resize_part(edit self, part: Int, size: fn(Size) -> Size) {
  starts = run_starts(@stream) else never
  var parts = List.filled_by(runs + 1, at => copy @stream[starts[at]..starts[at + 1]])
  wanted = size(parts[part].size)
  parts[part].grow_to(wanted, 0)
  parts[part].truncate(wanted)

  @stream.clear()
  for bytes in parts[..runs] { leb128.put(edit @stream, u64(bytes.size)) }
  for bytes in parts { @stream.extend(bytes) }
}

test "a stream with bytes left over in any part is refused" {
  var kept = Kept.of(samples.textured(block, :speckle, 1))
  part = each(0..=runs)
  kept.resize_part(part, size => size)
  expect kept.unpack(0) succeeds
  kept.resize_part(part, size => size + 1)
  expect kept.unpack(0) fails BadStream {}
}

test "a preview is refused if it reads past the end of a part" {
  var kept = Kept.of(Grid.filled_by(block, at => u32(Int(at.x >= 3))))
  kept.resize_part(0, _ => 0)
  expect kept.unpack(each(0..=3)) fails BadStream {}
}

// Writes any description at all, in codes that have every symbol.
fn forged(shape: Shape, described: Draft) -> Kept {
  var tally = Tally.new()
  tally.count(List.filled_by(256 * codebook.context_count, seen => Token(seen)))
  Kept.written(described, shape, tally)
}

test "a list with a label that no cell has is refused" {
  batch = packer_of(samples.textured(block, :speckle, 1))
  described = batch.draft(0)
  expect forged(block, described).unpack(0) succeeds
  expect forged(block, Draft { ..described, labels: [0, 1, 2, 77] }).unpack(0) fails BadStream {}
}

// A changed byte usually garbles all that follows it, and is soon refused. A changed symbol leaves
// the rest readable, so these forgeries get further, and many are accepted.
test "a forged symbol gives only listed labels, and loses none" (
  depth: Depth,
  texture: Texture,
  seed: u32,
  symbol: u8,
) {
  set_time_limit(120s)
  brick = samples.brick(depth, texture, seed)
  batch = packer_of(brick)
  described = batch.draft(0)
  if described.tokens.is_empty() { return }

  var tokens = copy described.tokens
  edit changed = tokens[hash.spread(seed) % described.tokens.size]
  changed = token(changed / 256, symbol)
  kept = forged(brick.shape, Draft { ..described, tokens })
  for level in 0..=depth {
    found = Set.of(kept.unpack(level).cells) catch _ { continue }
    expect Set.of(kept.labels).has_all(found)
    expect level > 0 or found.size == kept.labels.size
  }
}

test "codes that take no bits can't keep a reader going" {
  // Each of these codes has one symbol, so the same gap and mask are read again and again.
  var tally = Tally.new()
  (gap, children) = (each(u8(0), 1, skip), each(u8(0), 0b10))
  for level in 1..=2 {
    tally.count([token(gap_context(level), gap), token(patch_context(level), children)])
  }

  described = Draft { labels: [1, 2], tokens: [], arrivals: [1] }
  side = each(2, 64)
  kept = Kept.written(described, Shape { x: side, y: side, z: side }, tally)
  expect kept.unpack(0) fails BadStream {}
}

// A row of three cells, or of three layers, whose top cell is 1. The masks are for level 1.
fn row_of_three(
  top_patches: List<Patch>,
  masks: List<Mask>,
  patches: List<Patch>,
  shape: Shape = Shape { x: 3, y: 1, z: 1 },
) -> Grid {
  tokens = section(2, top_patches)
    + masks.map(mask => token(mask_context(1, 1), mask))
    + section(1, patches)
  var arrivals: List<Label> = [1]
  arrivals.grow_by((top_patches + patches).count(found => found.children != 0), 2)
  forged(shape, Draft { labels: [1, 2], tokens, arrivals }).unpack(0)
}

test "a parent whose label no child has is refused" {
  expect row_of_three([patch(0, 0b10)], [0, 0], []).cells == [1, 1, 2]
  expect row_of_three([patch(0, 0b11)], [], []) fails BadStream {}

  // The last cell's only child takes its neighbor's label, which would lose label 2.
  expect row_of_three([patch(0, 0b10)], [0, 0b01], []) fails BadStream {}

  // A mask takes one child, and a patch takes the other.
  expect row_of_three([patch(0, 0b10)], [0b01, 0], []).cells == [1, 2, 2]
  expect row_of_three([patch(0, 0b10)], [0b01, 0], [patch(0, 0b01)]) fails BadStream {}
}

test "a parent whose label no child has is refused at an odd edge along any one axis" {
  // The top cell's far children along that axis are 2, and then some of them take 1 by a mask.
  (shape, far) = each(
    (Shape { x: 3, y: 2, z: 2 }, u8(0b10)),
    (Shape { x: 2, y: 3, z: 2 }, u8(0b100)),
    (Shape { x: 2, y: 2, z: 3 }, u8(0b1_0000)),
  )

  expect row_of_three([patch(0, far)], [0, 0x15], [], shape).cells.count(cell => cell == 2) == 1
  expect row_of_three([patch(0, far)], [0, 0x55], [], shape) fails BadStream {}
}

test "a patch has to be for children that are there, and haven't been taken" {
  split = patch(0, 0)
  expect row_of_three([split], [], [patch(0, 0b10)]).cells == [1, 2, 1]
  expect row_of_three([], [], [patch(0, 0b10)]) fails BadStream {}
  expect row_of_three([split, split], [], [patch(0, 0b10)]) fails BadStream {}
  expect row_of_three([split], [], [patch(0, 0b10), patch(0, 0b10)]) fails BadStream {}
  expect row_of_three([split], [], [patch(0, 0b100)]) fails BadStream {}
  expect row_of_three([split], [], [patch(each(u16(1), 2, 4, 8, 300), 0b10)]) fails BadStream {}
}
