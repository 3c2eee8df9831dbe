import ./codebook { Codebook }
import ./grid { Point, Shape }
import ./samples { Sample }

fn draft_of(brick: Grid, edit tally: Tally) -> Draft {
  var describer = Packer.new()
  described =
    describer.describe(brick, Region { origin: Point { x: 0, y: 0, z: 0 }, shape: brick.shape })
  tally.add(describer.tally)
  described
}

const block = Shape { x: 8, y: 8, z: 8 }

test "a draft lists exactly the brick's labels" (sample: Sample) {
  brick = sample.grid()
  if brick.cells.is_empty() { return }
  var tally = Tally.new()
  expect draft_of(brick, edit tally).labels == Set.of(brick.cells).keys().sorted()
}

test "a uniform brick has no description at all" {
  var tally = Tally.new(), buffer = List<u8>()
  described = draft_of(Grid.filled(block, 3), edit tally)
  expect described == Draft.uniform(3)
  expect described.stream(Codebook.fit(tally).words(), edit buffer).is_empty()
}

test "only the cells above a chip are split" {
  var tally = Tally.new()
  described =
    draft_of(Grid.filled_by(block, at => u32(Int(at == Point { x: 5, y: 2, z: 6 }))), edit tally)

  // No coarse cell touches another label, so there's one patch for each level and nothing else.
  expect described.masks.is_empty()
  expect described.patches == [
    Patch { gap: 0, children: 0, label: 0 },
    Patch { gap: 1 + 2 * (0 + 2 * 1), children: 0, label: 0 },
    Patch { gap: 2 + 4 * (1 + 4 * 3), children: 0b10, label: 1 },
  ]
}

test "a flat surface takes masks, and one patch to name the other label" {
  var tally = Tally.new()
  described = draft_of(Grid.filled_by(block, at => u32(Int(at.x >= 3))), edit tally)
  expect described.patches.filter(patch => patch.children != 0)
    == [Patch { gap: 0, children: 0xaa, label: 1 }]
  expect described.sections.map(section => section.masks) == [0, 8, 16]
}
