// The vote that makes a pyramid of majority labels. Each cell of a level is the parent of up to
// eight cells in the level below, and has the commonest of their labels.

import ./grid { Grid, Label }

// A grid that's been halved, once or more. A cell is mixed if the cells that it came from have more
// than one label, however few of them differ.
pub data Halved { grid: Grid, is_mixed: List<Bool> }

// Returns the level above a grid. A cell is mixed if its children's labels differ.
pub simd fn halve(grid: Grid) -> Halved {
  claim never panics
  claim result.grid.shape == grid.shape.at_level(1)

  fine = grid.shape
  shape = fine.at_level(1)
  count = shape.count_to_allocate()
  var labels = List.filled(count, Label(0)), is_mixed = List.filled(count, false)
  if count == 0 { return Halved { grid: Grid.of(shape, labels), is_mixed } }

  for z in 0..fine.z by 2 {
    for y in 0..fine.y by 2 {
      // At a far edge, the last row or cell stands in for the missing one too. That doubles every
      // vote, so it changes neither the winner nor which label comes first.
      next_y = min(y + 1, fine.y - 1)
      next_z = min(z + 1, fine.z - 1)
      rows = [grid.row(y, z), grid.row(next_y, z), grid.row(y, next_z), grid.row(next_y, next_z)]
      row = z / 2 * shape.y + y / 2
      halve_rows(rows, edit labels.chunk(row, shape.x), edit is_mixed.chunk(row, shape.x))
    }
  }

  Halved { grid: Grid.of(shape, labels), is_mixed }
}

// Few cells are mixed, so a vector pass finds those, and only they are put to a vote.
inline fn halve_rows(rows: [[Label]; 4], edit labels: [Label], edit is_mixed: [Bool]) {
  proved require every row in rows { row.size == rows[0].size }
  proved require labels.size == is_mixed.size == (rows[0].size + 1) / 2
  claim never panics

  [a, b, c, d] = rows
  pairs = a.size / 2
  var any_differences = u32(0)
  for x in 0..pairs {
    differences = differences_among(children_at(a, b, c, d, 2 * x, 2 * x + 1))
    labels[x] = a[2 * x]
    is_mixed[x] = differences != 0
    any_differences |= differences
  }

  if any_differences != 0 {
    for x in 0..pairs {
      if is_mixed[x] {
        labels[x] = majority(children_at(a, b, c, d, 2 * x, 2 * x + 1))
      }
    }
  }

  if pairs < labels.size {
    children = children_at(a, b, c, d, 2 * pairs, 2 * pairs)
    labels[pairs] = majority(children)
    is_mixed[pairs] = differences_among(children) != 0
  }
}

inline fn children_at(
  a: [Label],
  b: [Label],
  c: [Label],
  d: [Label],
  left: Int,
  right: Int,
) -> [Label; 8] {
  [a[left], a[right], b[left], b[right], c[left], c[right], d[left], d[right]]
}

// Returns the bits in which some child differs from the first.
inline fn differences_among(children: [Label; 8]) -> u32 {
  claim (result == 0) == every child in children { child == children[0] }

  [a, b, c, d, e, f, g, h] = children
  (a ^ b) | (a ^ c) | (a ^ d) | (a ^ e) | (a ^ f) | (a ^ g) | (a ^ h)
}

// Returns the commonest label. A tie goes to the one that comes first.
pub fn majority(children: [Label; 8]) -> Label {
  claim children.has(result)
  claim every label: Label { votes(children, label) <= votes(children, result) }
  claim every first in 0..8 {
    if votes(children, children[first]) == votes(children, result) {
      children[..=first].has(result)
    }
  }

  claim is_majority(children, result)

  var winner = children[0], most = 0
  for label in children {
    count = children.count(child => child == label)
    if count > most { (winner, most) = (label, count) }
  }

  winner
}

pub spec fn votes(children: [Label; 8], label: Label) -> Int {
  children.count(child => child == label)
}

// No label has more votes than the winner, and none that comes before it has as many.
pub spec fn is_majority(children: [Label; 8], winner: Label) -> Bool {
  every at in 0..8 {
    votes(children, children[at]) < votes(children, winner) + Int(children[..=at].has(winner))
  }
}

pub proof fn winner_has_a_vote(children: [Label; 8], winner: Label) {
  require is_majority(children, winner)
  claim children.has(winner)
}
