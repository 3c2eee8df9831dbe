import ./codebook { Codebook, mask_context }
import ./descriptions { packer_of, patch, section }
import ./grid { Point, Shape }
import ./samples { Sample }

const block = Shape { x: 8, y: 8, z: 8 }

test "a draft lists exactly the brick's labels" (sample: Sample) {
  brick = sample.grid()
  if brick.cells.is_empty() { return }
  expect packer_of(brick).draft(0).labels == Set.of(brick.cells).keys().sorted()
}

test "a uniform brick has no description at all" {
  var buffer = List<u8>()
  batch = packer_of(Grid.filled(block, 3))
  described = batch.draft(0)
  expect described.labels == [3] and described.tokens.is_empty() and described.arrivals.is_empty()
  expect described.write(Codebook.fit(batch.tally).words(), edit buffer) == (0, 0)
}

test "only the cells above a chip are split" {
  batch = packer_of(Grid.filled_by(block, at => u32(Int(at == Point { x: 5, y: 2, z: 6 }))))
  described = batch.draft(0)

  // No coarse cell touches another label, so there's one patch for each level and nothing else.
  expect described.arrivals == [0, 1]
  expect described.tokens
    == section(3, [patch(0, 0)])
      + section(2, [patch(1 + 2 * 2, 0)])
      + section(1, [patch(2 + 4 * 1 + 16 * 3, 0b10)])
}

test "a flat surface takes masks, and one patch to name the other label" {
  batch = packer_of(Grid.filled_by(block, at => u32(Int(at.x >= 3))))
  described = batch.draft(0)
  expect described.arrivals == [0, 1]
  expect described.tokens.starts_with(section(3, [patch(0, 0xaa)]))

  // Only the near half is split, and there only the cells at the surface get masks.
  expect described.tokens.count(found => found == token(mask_context(1, 1), 0x55)) == 16
  expect described.tokens.size == 3 + (8 + 1) + (16 + 1)
}
