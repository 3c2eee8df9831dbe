// Why the labels that arrive are exactly those in the brick, by induction on its levels. A parent's
// label won a vote among its children. A child's is some parent's, or else it arrives in a patch.

part of packer

import ../pyramid

// Every label in a window has been added, and none that isn't in it or its padding.
spec fn have_arrived(before: [Label], after: [Label], cells: [Label], window: Window) -> Bool {
  before.is_prefix_of(after) and every label: Label {
    if after[before.size..].has(label) {
      not window.padded().lacks(cells, label)
    } else {
      window.lacks(cells, label)
    }
  }
}

// Whether any cell of a level has a label.
spec fn has_label<side>(labels: cube.Labels<side>, sides: Sides, label: Label) -> Bool {
  any number in 0..side * side * side {
    is_cell<side>(sides, number) and labels[margin<side>() + number] == label
  }
}

spec fn has_votes<side>(voted: Tier<side>, splits: [Mask], cells: [Label], fine: Window) -> Bool {
  fine.sides.are_under(side)
    and splits.size == side * side * side + lanes
    and every number in 0..side * side * side {
      if is_cell<side>(fine.sides.halved(), number) {
        winner = voted.labels[margin<side>() + number]
        tier.is_vote(
          fine.family<side>(cells, number),
          winner,
          voted.rivals[number],
          taken_by(splits[number]),
        )
      }
    }
}

// Each of a cell's children has a label from the cell's own level, or one of those that were added.
spec fn is_told<side>(
  labels: cube.Labels<side>,
  added: [Label],
  cells: [Label],
  fine: Window,
  number: Int,
) -> Bool {
  opaque

  not is_cell<side>(fine.sides.halved(), number)
    or every child, label in fine.family<side>(cells, number) {
      if has_bit(fine.sides.children_of(position<side>(number)), child) {
        has_label<side>(labels, fine.sides.halved(), label) or added.has(label)
      }
    }
}

spec fn Section.spares_uniform_cells<side>(self, splits: [Mask]) -> Bool {
  every number, mask in @takers {
    if splits.get(number) == unsplit { mask == unsplit and not @odd.has(number) }
  }
}

// The cells before `end` are odd, or need no patch.
spec fn Section.is_found<side>(
  self,
  voted: Tier<side>,
  splits: [Mask],
  cells: [Label],
  fine: Window,
  end: Int,
) -> Bool {
  @spares_uniform_cells(splits)
    and (every number, open in @faces {
      neighbors.are_inner<side>(fine.sides.halved(), number, open)
    })
    and every number in 0..end {
      not is_cell<side>(fine.sides.halved(), number)
        or @odd.has(number)
        or is_told<side>(voted.labels, [], cells, fine, number)
    }
}

spec fn are_patched<side>(
  before: [Label],
  after: [Label],
  labels: cube.Labels<side>,
  cells: [Label],
  fine: Window,
  odd: [u16],
) -> Bool {
  before.is_prefix_of(after)
    and (every label in after[before.size..] { not fine.lacks(cells, label) })
    and every number in odd {
      is_told<side>(labels, after[before.size..], cells, fine, number)
    }
}

spec fn child_position<side>(number: Size, child: Int) -> Position {
  require number < side * side * side, 0 <= child < 8

  at = position<side>(number)
  Position { x: 2 * at.x + child % 2, y: 2 * at.y + child / 2 % 2, z: 2 * at.z + child / 4 }
}

proof fn window_has_region(whole: Grid, region: Region, label: Label) {
  require whole.shape.contains(region), region.shape.is_brick()

  spec window = Window.of(whole.shape, region)
  claim window.lacks(whole.cells, label) != whole.has_label(region, label)

  prove every at: Position {
    point = Point { x: at.x, y: at.y, z: at.z }
    window.sides.has(at) == region.shape.has(point)
      and window.cell(whole.cells, at.x, at.y, at.z) == whole.cell_in(region, point)
  }

  prove every at: Point {
    if region.shape.has(at) and window.lacks(whole.cells, label) {
      whole.cell_in(region, at) != label
    }
  } by {
    cube.window_has_cell(window, whole.cells, Position { x: at.x, y: at.y, z: at.z }, label)
  }
}

proof fn child_is_in_window<side>(cells: [Label], fine: Window, number: Size, child: Int) {
  require is_cell<side>(fine.sides.halved(), number), 0 <= child < 8, fine.padded().fits(cells.size)

  spec at = child_position<side>(number, child)
  spec label = fine.family<side>(cells, number)[child]
  claim has_bit(fine.sides.children_of(position<side>(number)), child) == fine.sides.has(at)

  claim fine.cell(cells, at.x, at.y, at.z) == label
  claim not fine.padded().lacks(cells, label)
    and not (fine.sides.has(at) and fine.lacks(cells, label))

  cube.window_has_cell(fine.padded(), cells, at, label)
}

proof fn neighbor_is_in_level<side>(
  labels: cube.Labels<side>,
  sides: Sides,
  number: Size,
  faces: symmetry.Faces,
) {
  require is_cell<side>(sides, number), neighbors.are_inner<side>(sides, number, faces)
  claim has_label<side>(labels, sides, labels[margin<side>() + number])
  claim has_label<side>(labels, sides, neighbors.label_across<side>(labels, faces, number))

  if faces != 0 { prove has_bit(faces, faces.bit_width() - 1) }
}

proof fn quick_mask_tells<side>(
  voted: Tier<side>,
  splits: [Mask],
  cells: [Label],
  fine: Window,
  number: Size,
  inner: u8,
  open: u32,
) {
  require has_votes(voted, splits, cells, fine), number < max(side * side * side, lanes)
  require neighbors.are_inner<side>(fine.sides.halved(), number, inner),
    open < 64,
    open & ~u32(inner) == 0

  spec own = voted.labels[margin<side>() + number]
  spec across = neighbors.label_across<side>(voted.labels, u8(open), number)

  require every face in 0..6 {
    if has_bit(open, face) {
      voted.labels[margin<side>() + number + neighbors.steps<side>()[face]] != own
    }
  }

  claim neighbors.are_inner<side>(fine.sides.halved(), number, u8(open))
  claim if quick_mask(splits[number], voted.rivals[number], across, open) == splits[number] {
    is_told<side>(voted.labels, [], cells, fine, number)
  }

  prove every face in 0..6 {
    if has_bit(u8(open), face) { has_bit(inner, face) }
  }

  prove open == 0 or has_bit(open, u8(open).bit_width() - 1)
  prove open == 0 or across != own
  if is_cell<side>(fine.sides.halved(), number)
      and quick_mask(splits[number], voted.rivals[number], across, open) == splits[number] {
    neighbor_is_in_level<side>(voted.labels, fine.sides.halved(), number, u8(open))
    children = fine.family<side>(cells, number)
    prove tier.is_vote(children, own, voted.rivals[number], taken_by(splits[number]))
    prove every child in children { child == own or child == across }
  }
}

proof fn patches_tell<side>(
  labels: cube.Labels<side>,
  cells: [Label],
  fine: Window,
  number: Size,
  faces: symmetry.Faces,
  rest: Mask,
) {
  require neighbors.are_inner<side>(fine.sides.halved(), number, faces),
    fine.padded().fits(cells.size)

  spec children = fine.family<side>(cells, number)

  require rest
    == if is_cell<side>(fine.sides.halved(), number) {
      across = neighbors.label_across<side>(labels, faces, number)
      present = fine.sides.children_of(position<side>(number))
      full_mask(children, labels[margin<side>() + number], across, present).1
    } else {
      0
    }

  claim is_told<side>(labels, patch_arrivals(children, rest), cells, fine, number)
  claim every label in patch_arrivals(children, rest) { not fine.lacks(cells, label) }

  if is_cell<side>(fine.sides.halved(), number) {
    neighbor_is_in_level<side>(labels, fine.sides.halved(), number, faces)
    prove every child in 0..8 {
      if has_bit(rest, child) { not fine.lacks(cells, children[child]) }
    } by {
      child_is_in_window<side>(cells, fine, number, child)
    }
  }
}

proof fn one_more_is_patched<side>(
  before: [Label],
  after: [Label],
  more: [Label],
  labels: cube.Labels<side>,
  cells: [Label],
  fine: Window,
  odd: [u16],
  number: u16,
) {
  require are_patched<side>(before, after, labels, cells, fine, odd)
  require is_told<side>(labels, more, cells, fine, number),
    every label in more { not fine.lacks(cells, label) }
  claim are_patched<side>(before, after + more, labels, cells, fine, odd + [number])

  added = (after + more)[before.size..]
  prove added == after[before.size..] + more
  prove every label: Label {
    added.has(label) == (after[before.size..].has(label) or more.has(label))
  }
}

proof fn level_has_arrived<side>(
  voted: Tier<side>,
  splits: [Mask],
  cells: [Label],
  fine: Window,
  before: [Label],
  inherited: [Label],
  after: [Label],
) {
  spec sides = fine.sides.halved()

  require has_votes(voted, splits, cells, fine), fine.padded().fits(cells.size)
  require before.is_prefix_of(inherited), inherited.is_prefix_of(after)
  require every label: Label {
    inherited[before.size..].has(label) == has_label<side>(voted.labels, sides, label)
  }

  require every label in after[inherited.size..] { not fine.lacks(cells, label) }
  require every number: u16 {
    if is_cell<side>(sides, number) {
      is_told<side>(voted.labels, after[inherited.size..], cells, fine, number)
    }
  }

  claim have_arrived(before, after, cells, fine)

  added = after[before.size..]
  prove added == inherited[before.size..] + after[inherited.size..]
  prove every label: Label {
    added.has(label)
      == (has_label<side>(voted.labels, sides, label) or after[inherited.size..].has(label))
  }

  prove every number in 0..side * side * side {
    if is_cell<side>(sides, number) {
      not fine.padded().lacks(cells, voted.labels[margin<side>() + number])
    }
  } by {
    (children, winner) = (fine.family<side>(cells, number), voted.labels[margin<side>() + number])
    pyramid.winner_has_a_vote(children, winner)
    if children.find(winner) is some(child) { child_is_in_window<side>(cells, fine, number, child) }
  }

  prove every at: Position {
    if fine.sides.has(at) {
      fine.cell(cells, at.x, at.y, at.z) is some(label) and added.has(label)
    }
  } by {
    number = u16(at.x / 2 + side * (at.y / 2 + side * (at.z / 2)))
    child = at.x % 2 + 2 * (at.y % 2) + 4 * (at.z % 2)
    prove is_cell<side>(sides, number) and child_position<side>(number, child) == at
    child_is_in_window<side>(cells, fine, number, child)
  }

  prove every label: Label {
    if fine.padded().lacks(cells, label) { fine.lacks(cells, label) }
  }
}
