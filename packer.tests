import ./codebook { Codebook }
import ./grid { Point, Shape }
import ./samples { Sample }

fn draft_of(brick: Grid, edit tally: Tally) -> Draft {
  var describer = Packer.new()
  described =
    describer.describe(brick, Region { origin: Point { x: 0, y: 0, z: 0 }, shape: brick.shape })
  tally.add(describer.tally)
  described
}

const block = Shape { x: 8, y: 8, z: 8 }

test "a draft lists exactly the brick's labels" (sample: Sample) {
  brick = sample.grid()
  if brick.cells.is_empty() { return }
  var tally = Tally.new()
  expect draft_of(brick, edit tally).labels == Set.of(brick.cells).keys().sorted()
}

test "a uniform brick has no description at all" {
  var tally = Tally.new(), buffer = List<u8>()
  described = draft_of(Grid.filled(block, 3), edit tally)
  expect described == Draft.uniform(3)
  expect described.stream(Codebook.fit(tally).words(), edit buffer).is_empty()
}

test "only the cells above a chip are split" {
  var tally = Tally.new()
  described =
    draft_of(Grid.filled_by(block, at => u32(Int(at == Point { x: 5, y: 2, z: 6 }))), edit tally)

  // No coarse cell touches another label, so there's one patch for each level and nothing else.
  expect described.arrivals == [0, 1]
  expect described.tokens
    == section(3, 0, 0) + section(2, 1 + 2 * 2, 0) + section(1, 2 + 4 * 1 + 16 * 3, 0b10)
}

// A section with no masks, and one patch.
fn section(level: Level, gap: u8, children: Mask) -> List<Token> {
  [
    token(gap_context(level), gap),
    token(patch_context(level), children),
    token(gap_context(level), end_of_section),
  ]
}

test "a flat surface takes masks, and one patch to name the other label" {
  var tally = Tally.new()
  described = draft_of(Grid.filled_by(block, at => u32(Int(at.x >= 3))), edit tally)
  expect described.arrivals == [0, 1]
  expect described.tokens.starts_with(section(3, 0, 0xaa))

  // Only the near half is split, and there only the cells at the surface get masks.
  expect described.tokens.count(found => found == token(mask_context(1, 1), 0x55)) == 16
  expect described.tokens.size == 3 + (8 + 1) + (16 + 1)
}
