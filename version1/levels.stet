// Version 1 keeps each level of a brick's pyramid as a grid of its own.

import ../grid { Grid, Label, Region, Shape }
import ../pyramid { Halved, halve }

internal spec fn is_pyramid(base: Shape, levels: [Halved]) -> Bool {
  every below, halved in levels {
    halved.grid.shape == (if below == 0 { base } else { levels[below - 1].grid.shape }).at_level(1)
      and (halved.grid.shape.is_brick() or not base.is_brick())
  }
}

// Returns the levels from 1 up to the first that has only one cell.
internal fn build(grid: Grid) -> List<Halved> {
  claim is_pyramid(grid.shape, result)

  var levels = List<Halved>()
  for _ in 0..grid.shape.top_level() {
    invariant is_pyramid(grid.shape, levels)

    halved = if levels.last() is some(below) { above(below) } else { halve(grid) }
    levels.push(halved)
  }

  levels
}

// A cell whose children agree is still mixed if one of them is. Otherwise a chip that lost the vote
// below would never be reached.
fn above(below: Halved) -> Halved {
  var halved = halve(below.grid)
  fine = below.grid.shape
  for z in 0..fine.z {
    for y in 0..fine.y {
      start = fine.index(0, y, z)
      parent_start = halved.grid.shape.index(0, y / 2, z / 2)
      for x, is_mixed in below.is_mixed[start..start + fine.x] {
        if is_mixed { halved.is_mixed[parent_start + x / 2] = true }
      }
    }
  }

  halved
}

// Returns the cells one level below a grid, if each had its parent's label.
internal simd fn inherited(coarse: Grid, fine: Shape) -> List<Label> {
  require fine.at_level(1) == coarse.shape, fine.x > 0
  proved require fine.is_brick()
  claim never panics
  claim result.size == fine.x * fine.y * fine.z

  var cells = List.filled(fine.count_to_allocate(), Label(0))
  plane = fine.x * fine.y
  for z in 0..fine.z by 2 {
    for y in 0..fine.y {
      parents = coarse.row(y / 2, z / 2)
      edit row = cells.chunk(z * fine.y + y, fine.x)
      for x in 0..row.size / 2 {
        row[2 * x] = parents[x]
        row[2 * x + 1] = parents[x]
      }

      row[row.size - 1] = parents[parents.size - 1]
    }

    if z + 1 < fine.z { cells.copy_items(z * plane, (z + 1) * plane, plane) }
  }

  cells
}

// Returns a copy of the cells in a region, which has to be inside the grid.
internal fn crop(whole: Grid, region: Region) -> Grid {
  require region.origin.x + region.shape.x <= whole.shape.x
  require region.origin.y + region.shape.y <= whole.shape.y
  require region.origin.z + region.shape.z <= whole.shape.z

  Region { origin, shape } = region
  var cells = List<Label>()
  cells.reserve(shape.x * shape.y * shape.z)
  for z in origin.z..origin.z + shape.z {
    for y in origin.y..origin.y + shape.y {
      start = whole.shape.index(origin.x, y, z)
      whole.prefetch_next_plane(start, shape.x)
      cells.extend(whole.cells[start..start + shape.x])
    }
  }

  Grid.of(shape, cells)
}
