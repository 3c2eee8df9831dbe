// Slow, obvious answers, written from the spec's words. Nothing here calls the coder.

import ./correction { Correction }
import ./grid { Grid, Label, Point, Region, Shape }
import ./renumbering { Renumbering }

// Returns the labels in the cube of a given side at a position that's counted in such cubes. Cells
// beyond the grid's edge are left out.
pub fn labels_in_cube(grid: Grid, at: Point, side: Size) -> List<Label> {
  var labels = List<Label>()
  for z in at.z * side..min((at.z + 1) * side, grid.shape.z) {
    for y in at.y * side..min((at.y + 1) * side, grid.shape.y) {
      for x in at.x * side..min((at.x + 1) * side, grid.shape.x) {
        labels.push(grid.cells[x + grid.shape.x * (y + grid.shape.y * z)])
      }
    }
  }

  labels
}

pub fn cut(grid: Grid, box: Region) -> Grid {
  Grid.filled_by(box.shape, at => {
    point = Point { x: box.origin.x + at.x, y: box.origin.y + at.y, z: box.origin.z + at.z }
    grid.get(point) else panic("the box is inside the grid")
  })
}

pub fn corrected(grid: Grid, corrections: [Correction]) -> Grid {
  Grid.filled_by(grid.shape, at => {
    for Correction { origin, grid: labels } in reverse corrections {
      (x, y, z) = (at.x - origin.x, at.y - origin.y, at.z - origin.z)
      if min(x, min(y, z)) >= 0 and labels.get(Point { x, y, z }) is some(label) { return label }
    }

    grid.get(at) else never
  })
}

pub fn renumbered(grid: Grid, pairs: [Renumbering]) -> Grid {
  cells = grid.cells.map(label => pairs.last_where(pair => pair.from == label)?.to else label)
  Grid.of(grid.shape, cells)
}

pub fn is_mixed(grid: Grid, at: Point, level: Int) -> Bool {
  Set.of(labels_in_cube(grid, at, 1 << level)).size > 1
}

pub fn preview(grid: Grid, level: Int) -> Grid {
  if level == 0 { return grid }
  fine = preview(grid, level - 1)
  Shape { x, y, z } = fine.shape
  Grid.filled_by(Shape { x: (x + 1) / 2, y: (y + 1) / 2, z: (z + 1) / 2 }, at => {
    commonest(labels_in_cube(fine, at, 2))
  })
}

fn commonest(labels: [Label]) -> Label {
  votes = labels.map(label => labels.count(other => other == label))
  labels[votes.find(votes.max() else 0) else panic("a cell has at least one child")]
}
