import ../plain
import ../samples { Sample }

test "a chip that loses the vote still makes every cell above it mixed" {
  grid = Grid.new(Shape { x: 8, y: 1, z: 1 }, [0, 0, 0, 0, 0, 5, 0, 0])
  levels = build(grid)
  expect levels.map(halved => halved.grid.cells) == [[0, 0, 0, 0], [0, 0], [0]]
  expect levels.map(halved => halved.is_mixed)
    == [[false, false, true, false], [false, true], [true]]
}

test "every level matches the plain version" (sample: Sample) {
  grid = sample.grid()
  for below, halved in build(grid) {
    expect halved.grid == plain.preview(grid, below + 1)
    mixed = Grid.filled_by(halved.grid.shape, at => u32(Int(plain.is_mixed(grid, at, below + 1))))
    expect halved.is_mixed == mixed.cells.map(flag => flag == 1)
  }
}

test "cropping copies a region" {
  // Each label spells out its cell's position, as the digits z, y and x.
  whole = Grid.filled_by(Shape { x: 4, y: 5, z: 6 }, at => u32(100 * at.z + 10 * at.y + at.x))
  expect crop(whole, samples.box((1, 2, 3), (2, 1, 2))).cells == [321, 322, 421, 422]
}
