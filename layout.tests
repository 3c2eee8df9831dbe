import ./samples { Extent }

test "a brick at a far edge is cut short" {
  layout = Layout.new(Shape { x: 20, y: 8, z: 9 }, 8)
  expect layout.bricks() == Shape { x: 3, y: 1, z: 2 }
  expect layout.region(1).origin == Point { x: 8, y: 0, z: 0 }
  expect layout.region(1).shape == Shape { x: 8, y: 8, z: 8 }
  expect layout.region(5).origin == Point { x: 16, y: 0, z: 8 }
  expect layout.region(5).shape == Shape { x: 4, y: 8, z: 1 }
  expect layout.brick_at(Point { x: 20, y: 0, z: 0 }) is none
}

test "each cell is in exactly one brick" (x: Extent, y: Extent, z: Extent, depth: Depth) {
  layout = Layout { shape: Shape { x, y, z }, depth }
  var covered = 0
  for brick in 0..layout.bricks().count_to_allocate() {
    Region { origin, shape } = layout.region(brick)
    for index in 0..shape.x * shape.y * shape.z {
      at = shape.point(index)
      point = Point { x: origin.x + at.x, y: origin.y + at.y, z: origin.z + at.z }
      expect layout.brick_at(point) == brick
      covered += 1
    }
  }

  expect covered == x * y * z
}
