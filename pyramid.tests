import ./plain
import ./samples { Sample }

test majority {
  [1, 2, 2, 2, 2, 2, 1, 1] => 2
  [9, 1, 2, 3, 4, 5, 6, 5] => 5
  [7, 3, 3, 7, 3, 7, 7, 3] => 7
  [9, 3, 7, 7, 3, 1, 2, 4] => 3
  [8, 7, 6, 5, 4, 3, 2, 1] => 8
}

test "a chip that loses the vote still makes every cell above it mixed" {
  grid = Grid.new(Shape { x: 8, y: 1, z: 1 }, [0, 0, 0, 0, 0, 5, 0, 0])
  tiers = build(grid)
  expect tiers.map(tier => tier.grid.cells) == [[0, 0, 0, 0], [0, 0], [0]]
  expect tiers.map(tier => tier.is_mixed) == [[false, false, true, false], [false, true], [true]]
}

test "every tier matches the plain version" (sample: Sample) {
  grid = sample.grid()
  for below, tier in build(grid) {
    expect tier.grid == plain.preview(grid, below + 1)
    mixed = Grid.filled_by(tier.grid.shape, at => u32(Int(plain.is_mixed(grid, at, below + 1))))
    expect tier.is_mixed == mixed.cells.map(flag => flag == 1)
  }
}
