// The fine cells are numbered from 0, and the coarse ones from 1000.
fn family_at(cell: Cell, fine: Shape) -> Family {
  coarse = fine.at_level(1)
  coarse_cells = List.filled_by(coarse.x * coarse.y * coarse.z, i => u32(1000 + i))
  fine_cells = List.filled_by(fine.x * fine.y * fine.z, i => u32(i))
  Family.of(
    cell,
    View { shape: coarse, cells: coarse_cells },
    View { shape: fine, cells: fine_cells },
  )
}

test "a child's neighbors are fine cells on its near sides, and coarse ones on its far sides" {
  var family = family_at(Cell { x: 1, y: 1, z: 1 }, Shape { x: 10, y: 10, z: 10 })
  expect family.parent == 1031 and family.index(0) == 222 and family.index(7) == 333
  expect family.neighbors(0).labels == [221, 212, 122, 1031, 1031, 1031]

  family.children = [50, 51, 52, 53, 54, 55, 56, 57]
  expect family.neighbors(5).labels == [54, 313, 51, 1032, 1031, 1056]
  expect family.neighbors(7).labels == [56, 55, 53, 1032, 1036, 1056]
}

test "the parent stands in for whatever is outside the brick" {
  family = family_at(Cell { x: 0, y: 0, z: 0 }, Shape { x: 2, y: 2, z: 2 })
  expect family.neighbors(each(0..8)).labels == [1000; 6]
}

test "a cell at an odd edge has only its near children" {
  family = family_at(Cell { x: 1, y: 0, z: 1 }, Shape { x: 3, y: 2, z: 3 })
  expect [0, 1, 2, 3, 4, 5, 6, 7].filter(child => family.has(child)) == [0, 2]
}

test "a label comes from the first source that has it" {
  neighbors = Neighbors { parent: 5, labels: [5, 8, 8, 5, 2, 3] }
  sources = [u32(5), 8, 2, 3, 99].map(label => neighbors.source_of(label))
  expect sources == [:parent, :first_neighbor, :second_neighbor, :new, :new]
}
