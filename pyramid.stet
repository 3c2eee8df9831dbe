// Builds a pyramid of majority labels. Each cell of a tier is the parent of up to eight cells in
// the tier below, and has the commonest of their labels.

import ./grid { Grid, Label, Shape }

// One level of a pyramid. A cell is mixed if the full-detail cells under it have more than one
// label, however few of them differ.
pub data Tier { grid: Grid, is_mixed: List<Bool> }

// Returns the tiers from level 1 up to the first that has only one cell.
pub fn build(grid: Grid) -> List<Tier> {
  var tiers = List<Tier>()
  for _ in 0..grid.shape.top_level() {
    tier = if tiers.last() is some(below) { above_tier(below) } else { halve(grid) }
    tiers.push(tier)
  }

  tiers
}

// Returns the tier above a grid. A cell is mixed if its children's labels differ.
pub fn halve(grid: Grid) -> Tier {
  fine = grid.shape
  shape = fine.at_level(1)
  count = shape.count_to_allocate()
  var labels = List.filled(count, Label(0)), is_mixed = List.filled(count, false)
  for row in 0..count / max(shape.x, 1) {
    // At a far edge, the last row or cell stands in for the missing one too. That doubles every
    // vote, so it changes neither the winner nor which label comes first.
    y = 2 * (row % shape.y)
    z = 2 * (row / shape.y)
    next_y = min(y + 1, fine.y - 1)
    next_z = min(z + 1, fine.z - 1)
    rows = [grid.row(y, z), grid.row(next_y, z), grid.row(y, next_z), grid.row(next_y, next_z)]
    halve_rows(rows, edit labels.chunk(row, shape.x), edit is_mixed.chunk(row, shape.x))
  }

  Tier { grid: Grid.of(shape, labels), is_mixed }
}

fn halve_rows(rows: [[Label]; 4], edit labels: [Label], edit is_mixed: [Bool]) {
  [a, b, c, d] = rows
  for x in 0..labels.size {
    left = 2 * x
    right = min(left + 1, a.size - 1)
    children = [a[left], a[right], b[left], b[right], c[left], c[right], d[left], d[right]]
    var differences = u32(0)
    for child in children { differences |= child ^ children[0] }
    is_mixed[x] = differences != 0
    labels[x] = if differences == 0 { children[0] } else { majority(children) }
  }
}

// A cell whose children agree is still mixed if one of them is. Otherwise a chip that lost the vote
// below would never be reached.
fn above_tier(below: Tier) -> Tier {
  var tier = halve(below.grid)
  fine = below.grid.shape
  for z in 0..fine.z {
    for y in 0..fine.y {
      start = fine.index(0, y, z)
      parent_start = tier.grid.shape.index(0, y / 2, z / 2)
      for x, is_mixed in below.is_mixed[start..start + fine.x] {
        if is_mixed { tier.is_mixed[parent_start + x / 2] = true }
      }
    }
  }

  tier
}

// Returns the cells one level below a grid, if each had its parent's label.
pub fn inherited(coarse: Grid, fine: Shape) -> List<Label> {
  require fine.at_level(1) == coarse.shape

  var cells = List.filled(fine.count_to_allocate(), Label(0))
  for z in 0..fine.z {
    for y in 0..fine.y {
      parents = coarse.row(y / 2, z / 2)
      for x, edit cell in cells.chunk(z * fine.y + y, fine.x) { cell = parents[x / 2] }
    }
  }

  cells
}

// Returns the commonest label. A tie goes to the one that comes first.
fn majority(children: [Label; 8]) -> Label {
  claim children.has(result)
  claim every label: Label { votes(children, label) <= votes(children, result) }
  claim every first in 0..8 {
    if votes(children, children[first]) == votes(children, result) {
      children[..=first].has(result)
    }
  }

  var winner = children[0], most = 0
  for at, label in children {
    invariant most == if at == 0 { 0 } else { votes(children, winner) }
    invariant every earlier in 0..at {
      votes(children, children[earlier]) < most
        or (votes(children, children[earlier]) == most and children[..=earlier].has(winner))
    }

    count = children.count(child => child == label)
    if count > most { (winner, most) = (label, count) }
  }

  winner
}

spec fn votes(children: [Label; 8], label: Label) -> Int { children.count(child => child == label) }
