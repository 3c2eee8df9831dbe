// Correcting and renumbering give the bytes that packing the changed grid does.

import ./fossil { BrickSide, Correction, Grid, Renumbering, Shape }
import ./layout { Depth }
import ./plain
import ./samples { Sample, Texture, one_cell, random_corrections, random_pairs }

type Change = correct(List<Correction>) | renumber(List<Renumbering>)

// Makes the change to a file of each version.
fn expect_same_as_packing(original: Grid, side: BrickSide, change: Change) {
  changed = match change {
    :correct(corrections) => plain.corrected(original, corrections)
    :renumber(pairs) => plain.renumbered(original, pairs)
  }

  expected = fossil.pack(changed, side)
  for bytes in [fossil.pack(original, side), samples.in_version1(original, side)] {
    volume = fossil.open(bytes)
    found = match change {
      :correct(corrections) => volume.correct(corrections)
      :renumber(pairs) => volume.renumber(pairs)
    }

    expect found == expected
  }
}

test "a corrected file is the corrected grid, packed" (sample: Sample, depth: Depth, seed: u32) {
  original = sample.grid()
  expect_same_as_packing(original, 1 << depth, :correct(random_corrections(original.shape, seed)))
}

test "a renumbered file is the renumbered grid, packed" (sample: Sample, depth: Depth, seed: u32) {
  original = sample.grid()
  expect_same_as_packing(original, 1 << depth, :renumber(random_pairs(original, seed)))
}

// `pack` describes some shapes of brick in place, with their neighbors around them.
test "a changed file of larger or thin bricks is the changed grid, packed" {
  set_time_limit(120s)
  side = each(8, 16, 32, 64)
  shape = each(
    Shape { x: side + 3, y: side + 4, z: side + 2 },
    Shape { x: 2 * side, y: side + 7, z: 1 },
    Shape { x: 1, y: 1, z: 3 * side + 1 },
  )

  original = samples.textured(shape, each(Texture.all), 9)
  corrections = random_corrections(shape, u32(side)) + [one_cell((0, 0, 0), 4)]
  pairs = random_pairs(original, u32(side)) + [Renumbering { from: original.cells[0], to: 4 }]
  expect_same_as_packing(original, side, :correct([]))
  expect_same_as_packing(original, side, :correct(corrections))
  expect_same_as_packing(original, side, :renumber(pairs))
}
