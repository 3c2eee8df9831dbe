// Unpacks a brick from coarse to fine, and stops at the level that's wanted.

import ./codebook { Slots }
import ./cube { Window, each_row, longest_side, margin, position }
import ./grid { Label, Level, Shape }
import ./neighbors
import ./reader { BadStream, Reader, masked_label, taken_by }
import ./rows { Row, lanes, row_of }
import ./symmetry { Mask }
import ./tier { split_below, unsplit }

// What the directory and the file have for one brick. The labels are in rising order.
pub data Packed { labels: [Label], stream: [u8] }

// Returns a brick's cells at a level, where they have a given shape.
internal fn Packed.unpack(self, slots: Slots, level: Level, shape: Shape) -> List<Label>
    fails BadStream {
  require @labels.size > 0
  proved require shape.is_brick() and shape.longest() <= longest_side(level)
  claim never panics
  claim terminates
  claim if succeeds { result.size == shape.x * shape.y * shape.z }

  window = Window.whole(shape)
  count = shape.x * shape.y * shape.z
  if @labels.size == 1 { return List.filled(count, @labels[0]) }

  var cells = List<Label>()
  if window.sides.x == 2 * lanes and window.sides.are_whole_rows() {
    var source = Reader.new(@labels, @stream, slots)
    cells.reserve_exact(count)
    append_cells(edit source, level + 1, edit cells, window)
    source.finish(level)
  } else {
    cells = List.filled(count, 0)
    @unpack_into(slots, level, edit cells, window)
  }

  cells
}

// Does the same into a window that has their shape.
internal fn Packed.unpack_into(
  self,
  slots: Slots,
  level: Level,
  edit cells: [Label],
  window: Window,
) fails BadStream {
  require @labels.size > 0
  proved require window.sides.cube() <= longest_side(level) and window.fits(cells.size)
  claim never panics
  claim terminates

  if @labels.size == 1 { return window.fill(edit cells, @labels[0]) }

  var source = Reader.new(@labels, @stream, slots)
  if window.sides.are_whole_rows() {
    proof cube.whole_rows_fit(window, cells.size)
    read_cells(edit source, level, edit cells, window)
  } else {
    var spare = window.sides.new_cube()
    whole = Window.in_cube(window.sides, window.sides.cube(), 0)
    read_cells(edit source, level, edit spare, whole)
    window.paste(edit cells, spare, whole)
  }

  source.finish(level)
}

// Reads the description down to a level, whose cells go in a window on their cube.
fn read_cells(edit source: Reader, level: Level, edit cells: [Label], fine: Window)
    fails BadStream {
  proved require fine.sides.cube() <= longest_side(level)
    and fine.fits(cells.size)
    and fine.fits_rows(cells.size)
  claim never panics
  claim terminates

  side = fine.sides.cube() / 2
  var splits = List.filled(side * side * side + lanes, unsplit)
  match side {
    0 => cells[fine.first] = source.read_top()
    1 => read_children<1>(edit source, level + 1, edit cells, fine, edit splits)
    2 => read_children<2>(edit source, level + 1, edit cells, fine, edit splits)
    4 => read_children<4>(edit source, level + 1, edit cells, fine, edit splits)
    8 => read_children<8>(edit source, level + 1, edit cells, fine, edit splits)
    16 => read_children<16>(edit source, level + 1, edit cells, fine, edit splits)
    else => read_children<32>(edit source, level + 1, edit cells, fine, edit splits)
  }
}

// Reads the children of the cells at a level. It leaves those cells' splits in `all_splits`, which
// have to start out unsplit.
simd fn read_children<side>(
  edit source: Reader,
  level: Level,
  edit cells: [Label],
  fine: Window,
  edit all_splits: [Mask],
) fails BadStream {
  proved require fine.sides.are_under(side) and side <= 64 >> level
  proved require fine.fits(cells.size) and fine.fits_rows(cells.size)
  proved require all_splits.size >= side * side * side + lanes
  claim never panics

  edit splits = all_splits[..side * side * side + lanes]
  var parents = Parents.new<side>()
  parents.read(edit source, level, cells, fine, edit splits)
  parents.store_children(splits, edit cells, fine)
  source.read_patches<side>(level, parents.above, edit splits, edit cells, fine)
}

// Does the same where each line of parents is one row of lanes, and adds the children to an empty
// list in order. Clearing a list to write into would take as long as writing it.
simd fn append_cells(edit source: Reader, level: Level, edit cells: List<Label>, fine: Window)
    fails BadStream {
  proved require fine.sides.are_under(lanes) and lanes <= 64 >> level and cells.is_empty()
  proved require fine.sides.x == 2 * lanes and fine.fits(fine.sides.x * fine.sides.y * fine.sides.z)
  proved require fine.sides.y % 2 == 0 and fine.sides.z % 2 == 0
  claim never panics
  claim if succeeds { cells.size == fine.sides.x * fine.sides.y * fine.sides.z }

  var parents = Parents.new<lanes>(), splits = cube.each_cell<lanes, Mask>(unsplit)
  parents.read(edit source, level, cells, fine, edit splits)

  sides = fine.sides.halved()
  var others = [Label(0); lanes * lanes]
  for z in 0..sides.z {
    invariant cells.size == 8 * lanes * z * sides.y

    for y in 0..sides.y {
      invariant cells.size == 4 * lanes * (2 * z * sides.y + y)

      number = (z * lanes + y) * lanes
      across = parents.others(number)
      rows.store(edit others, y * lanes, across)
      families = parents.families(across, splits, number)
      for pair in 0..2 { cells.extend(families.children(pair)) }
    }

    for y in 0..sides.y {
      invariant cells.size == 4 * lanes * (2 * z * sides.y + sides.y + y)

      families = parents.families(rows.load(others, y * lanes), splits, (z * lanes + y) * lanes)
      for pair in 2..4 { cells.extend(families.children(pair)) }
    }
  }

  source.read_patches<lanes>(level, parents.above, edit splits, edit cells, fine)
}

// The cells of a level above 0, in their cube.
data Parents<side> {
  labels: cube.Labels<side>,
  faces: [u8; side * side * side + lanes],
  // The splits of the level above.
  above: [Mask; side / 2 * (side / 2) * (side / 2) + lanes],
}

inline fn Parents.new<side>() -> Parents<side> {
  Parents<side> {
    labels: cube.labels<side>(),
    faces: cube.each_cell<side, u8>(0),
    above: cube.each_cell<side / 2, Mask>(unsplit),
  }
}

// Reads the levels above these cells, and then their own masks. The children's cells are only
// prefetched.
inline fn Parents.read<side>(
  edit self,
  edit source: Reader,
  level: Level,
  cells: [Label],
  fine: Window,
  edit splits: [Mask],
) fails BadStream {
  require fine.sides.are_under(side)
  proved require side <= 64 >> level and splits.size == @faces.size
  proved require every empty in @faces { empty == 0 }
  claim never panics

  sides = fine.sides.halved()
  if side == 1 {
    @labels[margin<side>()] = source.read_top()
    @above[0] = split_below
  } else {
    window = Window.in_cube(sides, side, margin<side>())
    read_children<side / 2>(edit source, level + 1, edit @labels, window, edit @above)
  }

  // A cell is open if it gets a mask.
  var marks = rows.Marks.new<side>()
  neighbors.mark_inner_faces<side>(edit @faces, sides)
  each_row<side>(sides, number => {
    fine.prefetch<side>(cells, number, 1, 0)
    seen = neighbors.open_faces<side>(@labels, @faces, @above, number)
    rows.store_bytes(edit @faces, number, seen)
    marks.set_row(number, lane => seen[lane] != 0)
  })

  var open = cube.each_cell<side, u16>(0)
  count = marks.list(edit open)
  source.read_masks(level, open[..count], @faces, edit splits)

  // A label that no child kept could be listed, or seen in a preview, and not be in the brick. No
  // mask can take all eight children, but one could take all that a cell at an edge has.
  if not fine.sides.are_even() {
    for number in open[..count] {
      if fine.sides.children_of(position<side>(number)) & ~taken_by(splits[number]) == 0 {
        fail BadStream {}
      }
    }
  }
}

// Gives each child the label that its parent's mask says.
simd fn Parents.store_children<side>(self, splits: [Mask], edit cells: [Label], fine: Window) {
  proved require fine.sides.are_under(side) and fine.fits_rows(cells.size)
  proved require splits.size == @faces.size
  claim never panics

  each_row<side>(fine.sides.halved(), number => {
    fine.prefetch<side>(cells, number, 0, 1)
    families = @families(@others(number), splits, number)
    for pair in 0..4 {
      fine.store_pair<side>(edit cells, number, pair, families.children(pair))
    }
  })
}

inline fn Parents.others<side>(self, number: Size) -> Row {
  proved require number % lanes == 0 and number < side * side * side
  claim never panics

  neighbors.labels_across<side>(@labels, rows.load_bytes(@faces, number), number)
}

// What a row of parents has for its children, with each lane twice.
data Families { own: Pairs, others: Pairs, takers: Pairs }
type Pairs = [u32; 2 * lanes]

inline fn Parents.families<side>(self, others: Row, splits: [Mask], number: Size) -> Families {
  proved require number < side * side * side and splits.size == @faces.size
  claim never panics
  claim every pair in 0..4 {
    every k in 0..2 * lanes {
      cell = number + k / 2
      result.children(pair)[k] == masked_label(
        @labels[margin<side>() + cell],
        others[k / 2],
        splits[cell],
        2 * pair + k % 2,
      )
    }
  }

  split = rows.load_bytes(splits, number)
  Families {
    own: twice(rows.load(@labels, margin<side>() + number)),
    others: twice(others),
    takers: twice(row_of(lane => if split[lane] == split_below { 0 } else { split[lane] })),
  }
}

inline fn twice(row: Row) -> Pairs {
  claim every k in 0..2 * lanes { result[k] == row[k / 2] }

  var both = [u32(0); 2 * lanes]
  for k in 0..2 * lanes { both[k] = row[k / 2] }
  both
}

// Returns one of the four pairs of children. Each has its parent's label, or the neighbor's if it's
// in the mask.
inline fn Families.children(self, pair: Int) -> Pairs {
  require 0 <= pair < 4
  claim every k in 0..2 * lanes {
    result[k] == if has_bit(@takers[k], 2 * pair + k % 2) { @others[k] } else { @own[k] }
  }

  var both = [Label(0); 2 * lanes]
  for k in 0..2 * lanes {
    both[k] = if @takers[k] & (u32(1) << (2 * pair + k % 2)) != 0 { @others[k] } else { @own[k] }
  }

  both
}
