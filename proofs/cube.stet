// Why a window's cells are inside its list, and why writing one line leaves the others alone.

part of cube

spec fn Sides.nearest(self, at: Position) -> Position {
  Position { x: min(at.x, @x - 1), y: min(at.y, @y - 1), z: min(at.z, @z - 1) }
}

// The lines that come before the one at `y` and `z` have been copied.
spec fn Window.is_pasted(
  self,
  cells: [Label],
  from: [Label],
  source: Window,
  y: Int,
  z: Int,
) -> Bool {
  every at: Position {
    if @sides.has(at) and (at.z < z or (at.z == z and at.y < y)) {
      @cell(cells, at.x, at.y, at.z) == source.cell(from, at.x, at.y, at.z)
    }
  }
}

// The lines that come before the one at `end_y` and `end_z` have their last cell twice.
spec fn Window.has_padded_lines(
  self,
  before: [Label],
  after: [Label],
  end_y: Int,
  end_z: Int,
) -> Bool {
  every z in 0..@sides.z {
    every y in 0..@sides.y {
      every x in 0..@row {
        is_copy = x == @sides.x and (z < end_z or (z == end_z and y < end_y))
        @cell(after, x, y, z) == @cell(before, if is_copy { @sides.x - 1 } else { x }, y, z)
      }
    }
  }
}

// The planes before `end` have their last line twice.
spec fn Window.has_padded_planes(self, before: [Label], after: [Label], end: Int) -> Bool {
  every z in 0..@sides.z {
    every y in 0..@row {
      every x in 0..@row {
        if y == @sides.y and z < end {
          @cell(after, x, y, z) == @cell(before, x, @sides.y - 1, z)
        } else {
          @cell(after, x, y, z) == @cell(before, x, y, z)
        }
      }
    }
  }
}

proof fn lines_are_apart(window: Window, y: Size, z: Size) {
  require window.is_in_cube(), y < window.row
  claim every k in 0..window.row {
    every j in 0..window.row {
      if k < z or (k == z and j < y) {
        window.line(j, k) + window.row <= window.line(y, z)
      } else {
        (k == z and j == y) or window.line(y, z) + window.row <= window.line(j, k)
      }
    }
  }
}

pub proof fn whole_rows_fit(window: Window, size: Int) {
  require window.sides.are_whole_rows(), window.fits(size)
  claim window.fits_rows(size)

  side = window.sides.cube()
  prove if window.sides.are_whole_cube(side) {
    window.sides.x == side and window.sides.y == side and window.sides.z == side
  }
}

pub proof fn children_fit(window: Window, at: Position, size: Int) {
  require window.fits(size), max(at.x, max(at.y, at.z)) < 32
  claim every child in 0..8 {
    if has_bit(window.sides.children_of(at), child) {
      0 <= window.pairs(at)[0] + window.child_offsets()[child] < size
    }
  }
}

pub proof fn window_has_cell(window: Window, cells: [Label], at: Position, label: Label) {
  require window.sides.has(at)

  spec cell = window.cell(cells, at.x, at.y, at.z)
  claim if cell == label { not window.lacks(cells, label) }
  claim if window.fits(cells.size) { cell is not none }
}

spec fn Window.is_on(self, whole: Region, part: Region) -> Bool {
  @sides.are(part.shape)
    and @first == whole.index(part.origin)
    and @row == whole.shape.x
    and @plane == whole.shape.x * whole.shape.y
}

proof fn part_is_in_window(window: Window, whole: Region, part: Region, point: Point) {
  require window.is_on(whole, part)
  claim whole.index(point)
    == window.line(point.y - part.origin.y, point.z - part.origin.z) + point.x - part.origin.x
}

proof fn part_is_copied(
  cells: [Label],
  window: Window,
  brick: Region,
  from: [Label],
  source: Window,
  box: Region,
  part: Region,
  point: Point,
) {
  require window.is_on(brick, part), source.is_on(box, part), part.has(point)
  require window.is_pasted(cells, from, source, 0, window.sides.z)
  claim brick.label(cells, point) == box.label(from, point)

  part_is_in_window(window, brick, part, point)
  part_is_in_window(source, box, part, point)
  at = Position {
    x: point.x - part.origin.x,
    y: point.y - part.origin.y,
    z: point.z - part.origin.z,
  }

  prove window.sides.has(at)
    and window.cell(cells, at.x, at.y, at.z) == source.cell(from, at.x, at.y, at.z)
}

proof fn rest_is_missed(window: Window, whole: Region, part: Region, point: Point) {
  require window.is_on(whole, part), whole.contains(part), whole.has(point), not part.has(point)
  claim 0 <= whole.index(point) < whole.shape.x * whole.shape.y * whole.shape.z
  claim window.misses(whole.index(point))

  prove every z in 0..window.sides.z {
    every y in 0..window.sides.y {
      not (0 <= whole.index(point) - window.line(y, z) < window.sides.x)
    }
  } by {
    (own_y, own_z) = (point.y - whole.origin.y, point.z - whole.origin.z)
    (other_y, other_z) = (part.origin.y - whole.origin.y + y, part.origin.z - whole.origin.z + z)
    own = own_z * whole.shape.y + own_y
    other = other_z * whole.shape.y + other_y
    offset = whole.index(point) - other * whole.shape.x
    if 0 <= offset < whole.shape.x {
      digits_are_unique(own, point.x - whole.origin.x, other, offset, whole.shape.x)
    }
  }
}

proof fn digits_are_unique(high: Int, low: Int, other_high: Int, other_low: Int, base: Int) {
  require 0 <= low < base, 0 <= other_low < base
  claim if high * base + low == other_high * base + other_low {
    high == other_high and low == other_low
  }
}
