// Each label spells out its cell's position, as the digits z, y and x.
fn numbered(shape: Shape) -> Grid {
  Grid.filled_by(shape, at => u32(100 * at.z + 10 * at.y + at.x))
}

test "cells run along x first, then y, then z" {
  grid = numbered(Shape { x: 3, y: 2, z: 2 })
  expect grid.cells == [0, 1, 2, 10, 11, 12, 100, 101, 102, 110, 111, 112]
  expect grid.get(Point { x: 2, y: 0, z: 1 }) == 102
  expect grid.get(Point { x: 3, y: 0, z: 0 }) is none
  expect grid.get(Point { x: 0, y: 2, z: 0 }) is none
  expect grid.get(Point { x: 0, y: 0, z: 2 }) is none
}

test "a grid needs exactly one label for each cell" {
  expect Grid.new(Shape { x: 2, y: 1, z: 1 }, [7, 8]).cells == [7, 8]
  expect Grid.new(Shape { x: 2, y: 2, z: 1 }, [7, 8]) fails WrongCellCount { given: 2, .. }

  // This shape's count would be 0 if it wrapped.
  expect Grid.new(Shape { x: 1 << 32, y: 1 << 32, z: 1 }, []) fails WrongCellCount { .. }
  expect Grid.new(Shape { x: 1 << 32, y: 1 << 32, z: 0 }, []) succeeds
}

test "a coarser shape rounds up" {
  shape = Shape { x: 9, y: 8, z: 0 }
  expect shape.at_level(0) == shape
  expect shape.at_level(2) == Shape { x: 3, y: 2, z: 0 }
  expect shape.at_level(56) == Shape { x: 1, y: 1, z: 0 }
  expect shape.top_level() == 4 and shape.at_level(1).top_level() == 3
  expect Shape { x: 1, y: 1, z: 1 }.top_level() == 0
}
