import ../grid { Point }
import ./model { Tally }
import ../plain
import ../samples { Sample }

type Packed { shape: Shape, labels: List<Label>, stream: List<u8>, model: Model }

fn draft_of(brick: Grid) -> Draft {
  Draft.new(brick, Region { origin: Point { x: 0, y: 0, z: 0 }, shape: brick.shape })
}

fn packed(draft: Draft, shape: Shape) -> Packed {
  var tally = Tally.new()
  tally.add(draft.tokens)
  model = Model.fit(tally)
  Packed { shape, labels: draft.labels, stream: draft.stream(model), model }
}

fn Packed.of(brick: Grid) -> Packed { packed(draft_of(brick), brick.shape) }
fn Packed.unpack(self, level: Level) -> Grid { unpack(@shape, @labels, @stream, @model, level) }

const cube = Shape { x: 8, y: 8, z: 8 }

test "a brick comes back exactly, and each preview has the majority labels" (sample: Sample) {
  brick = sample.grid()
  if brick.cells.is_empty() { return }
  kept = Packed.of(brick)
  expect kept.labels == Set.of(brick.cells).keys().sorted()
  for level in 0..=5 { expect kept.unpack(level) == plain.preview(brick, level) }
}

test "a chip of one cell survives wherever it is" {
  shape = Shape { x: 7, y: 5, z: 6 }
  for chip in 0..7 * 5 * 6 {
    brick = Grid.new(shape, List.filled_by(7 * 5 * 6, at => if at == chip { u32(9) } else { 4 }))
    kept = Packed.of(brick)
    expect kept.labels == [4, 9] and kept.unpack(0) == brick
  }
}

test "a uniform brick has no description at all" {
  draft = draft_of(Grid.filled(cube, 3))
  expect draft.labels == [3] and draft.tokens.is_empty()
  expect packed(draft, cube).stream.is_empty()
}

test "only the cells above a chip are split" {
  draft = draft_of(Grid.filled_by(cube, at => u32(Int(at == Point { x: 5, y: 2, z: 6 }))))

  // The top cell and 8 cells at each of the next two levels are asked, and 3 have 8 children each.
  expect draft.tokens.size == (1 + 8 + 8) + 3 * 8
}

test "a preview doesn't read the end of the stream" {
  brick = samples.textured(cube, :speckle, 1)
  var kept = Packed.of(brick)
  kept.stream.truncate(kept.stream.size / 2)
  expect kept.unpack(1) == plain.preview(brick, 1)
  expect kept.unpack(0) fails BadStream {}
}

test "a stream with bytes left over is refused" {
  var kept = Packed.of(samples.textured(cube, :speckle, 1))
  kept.stream.push(0)
  expect kept.unpack(0) fails BadStream {}
}

test "a list with a label that no cell has is refused" {
  var draft = draft_of(samples.textured(cube, :speckle, 1))
  draft.labels.push(77)
  expect packed(draft, cube).unpack(0) fails BadStream {}
}

test "a parent whose label no child has is refused" {
  // The top cell is 1. Its first child is a new label, and its second is the same as the first.
  pair = Shape { x: 2, y: 1, z: 1 }
  honest = draft_of(Grid.new(pair, [1, 2])).tokens
  tokens: List<Token> = [
    honest[0],
    Token(honest[1].context(), Int(Source.new)),
    Token(honest[2].context() + 1, Int(Source.first_neighbor)),
  ]

  draft = Draft { labels: [1, 2], tokens, top: 1, arrivals: [Arrival { label: 2, parent: 1 }] }
  expect packed(draft, pair).unpack(0) fails BadStream {}
}
