// Reads a brick's description back, a level at a time, and stops at the level that's wanted.

import leb128
import ./bits
import ./codebook { Slots, gap_context, mask_context, patch_context }
import ./cube { Sides, Window, each_row, line_size, margin, parent, position }
import ./draft { depth, end_of_section, runs, skip }
import ./grid { Label, Level }
import ./neighbors
import ./rows { Row, lanes, row_of }
import ./symmetry { Faces, Mask }
import ./tier { split_below, unsplit }

// The bytes aren't what the packer makes for a brick of this shape with these labels.
pub data BadStream {}

type Reader {
  slots: read Slots,
  labels: [Label],
  label_width: bits.Width,
  // For each label, this is 0 until it has been given to a cell.
  given: List<u8>,
  // The stream, with slack after it.
  buffer: List<u8>,
  // The position of the next bit of the labels, and of each run, starting with the one whose turn
  // it is.
  arrival: Size,
  positions: [Size; runs],
  turn: Size = 0,
}

// Unpacks a brick's cells at a level into a window that has their shape, and reads no more of the
// stream than that takes. The labels have to be in rising order.
pub fn unpack(
  labels: [Label],
  stream: [u8],
  slots: Slots,
  level: Level,
  edit cells: [Label],
  window: Window,
) fails BadStream {
  require labels.size > 0

  if labels.size == 1 { return window.fill(edit cells, labels[0]) }

  starts = run_starts(stream) else fail BadStream {}
  var reader = Reader {
    slots,
    labels,
    label_width: bits.width_below(labels.size),
    given: List.filled(labels.size, 0),
    buffer: concat([stream, [u8(0); bits.slack]]),
    arrival: 8 * starts[0],
    positions: [8 * starts[1], 8 * starts[2], 8 * starts[3], 8 * starts[4]],
  }

  side = window.sides.cube()
  var splits = List.filled(side * side * side / 8 + lanes, unsplit)
  if window.sides.are_whole_rows() {
    reader.read_cells(level, edit cells, window, edit splits)
  } else {
    var spare = window.sides.new_cube()
    whole = Window.in_cube(window.sides, side, 0)
    reader.read_cells(level, edit spare, whole, edit splits)
    window.paste(edit cells, spare, whole)
  }

  // Each run has to have stopped at its own end, or before it for a preview.
  for run in 0..=runs {
    reached = if run == 0 {
      reader.arrival
    } else {
      reader.positions[(run - 1 + runs - reader.turn) % runs]
    }

    unread = starts[run + 1] - reached.ceil_div(8)
    if unread < 0 or (level == 0 and unread > 0) { fail BadStream {} }
  }

  if level == 0 and reader.given.has(0) { fail BadStream {} }
}

// Returns where the labels and each run start, in bytes, and then where the stream ends.
fn run_starts(stream: [u8]) -> [Size; runs + 2]? {
  var header = 0, starts: [Size; runs + 2] = [0; runs + 2]
  for run in 1..=runs {
    size = try leb128.read(stream, edit header)
    if i128(size) > stream.size - header - starts[run - 1] { return none }
    starts[run] = starts[run - 1] + Int(size)
  }

  for edit start in starts[..=runs] { start += header }
  starts[runs + 1] = stream.size
  starts
}

// Reads the description down to a level, whose cells go in a window on their cube. It leaves their
// parents' splits in `splits`, which have to start out unsplit.
fn Reader.read_cells(
  edit self,
  level: Level,
  edit cells: [Label],
  fine: Window,
  edit splits: [Mask],
) fails BadStream {
  match fine.sides.cube() / 2 {
    0 => {
      cells[fine.first] = @read_top()
      splits[0] = split_below
    }
    1 => @read_section<1>(level + 1, edit cells, fine, edit splits)
    2 => @read_section<2>(level + 1, edit cells, fine, edit splits)
    4 => @read_section<4>(level + 1, edit cells, fine, edit splits)
    8 => @read_section<8>(level + 1, edit cells, fine, edit splits)
    16 => @read_section<16>(level + 1, edit cells, fine, edit splits)
    else => @read_section<32>(level + 1, edit cells, fine, edit splits)
  }
}

fn Reader.read_top(edit self) -> Label fails BadStream {
  place = bits.low_bits(peek(@buffer, @arrival), @label_width)
  @arrival += @label_width
  if place >= @labels.size { fail BadStream {} }
  @given[place] = 1
  @labels[place]
}

inline fn peek(buffer: [u8], at: Size) -> u64 fails BadStream {
  bits.peek(buffer, at) else fail BadStream {}
}

// Reads the levels above the cells' parents, and then the parents' own section.
simd fn Reader.read_section<side>(
  edit self,
  level: Level,
  edit cells: [Label],
  fine: Window,
  edit all_splits: [Mask],
) fails BadStream {
  sides = fine.sides.halved()
  edit splits = all_splits[..side * side * side + lanes]
  var labels = cube.labels<side>(), above = cube.each_cell<side / 2, Mask>(unsplit)
  @read_cells(level, edit labels, Window.in_cube(sides, side, margin<side>()), edit above)

  // A cell is open if it gets a mask.
  var faces = cube.each_cell<side, u8>(0), marks = rows.Marks.new<side>()
  neighbors.mark_inner_faces<side>(edit faces, sides)
  each_row<side>(sides, number => {
    fine.prefetch<side>(cells, number, 1, 0)
    seen = neighbors.open_faces<side>(labels, faces, above, number)
    rows.store_bytes(edit faces, number, seen)
    marks.set_row(number, lane => seen[lane] != 0)
  })

  var open = cube.each_cell<side, u16>(0)
  count = marks.list(edit open)
  @read_masks(level, open[..count], faces, edit splits)

  // A label that no child kept could be listed, or seen in a preview, and not be in the brick. No
  // mask can take all eight children, but one could take all that a cell at an edge has.
  if not fine.sides.are_even() {
    for number in open[..count] {
      if fine.sides.children_of(position<side>(number)) & ~taken_by(splits[number]) == 0 {
        fail BadStream {}
      }
    }
  }

  spread<side>(labels, faces, splits, edit cells, fine)
  @read_patches<side>(level, above, edit splits, edit cells, fine)
}

simd fn Reader.read_masks(edit self, level: Level, open: [u16], faces: [u8], edit splits: [Mask])
    fails BadStream {
  require faces.size == splits.size

  var [a, b, c, d] = @positions
  for round in 0..open.size / (runs * depth) {
    dealt = open.chunk(round, runs * depth)
    var next_a = peek_marked(@buffer, a), next_b = peek_marked(@buffer, b)
    var next_c = peek_marked(@buffer, c), next_d = peek_marked(@buffer, d)
    four_times(k => {
      @read_mask(level, dealt[runs * k], faces, edit splits, edit next_a)
      @read_mask(level, dealt[runs * k + 1], faces, edit splits, edit next_b)
      @read_mask(level, dealt[runs * k + 2], faces, edit splits, edit next_c)
      @read_mask(level, dealt[runs * k + 3], faces, edit splits, edit next_d)
    })

    (a, b) = (a + next_a.leading_zeros(), b + next_b.leading_zeros())
    (c, d) = (c + next_c.leading_zeros(), d + next_d.leading_zeros())
  }

  for number in open.last_items(open.size % (runs * depth)) {
    var next = peek_marked(@buffer, a)
    @read_mask(level, number, faces, edit splits, edit next)
    (a, b, c, d) = (b, c, d, a + next.leading_zeros())
  }

  @positions = [a, b, c, d]
  @turn = (@turn + open.size) % runs
}

// This is a loop written out, which the compiler wouldn't do for so long a body.
inline fn four_times(visit: fn(Int)) {
  visit(0)
  visit(1)
  visit(2)
  visit(3)
}

// The top bit is set, so that the zeros above it count the bits that have since been shifted out.
inline fn peek_marked(buffer: [u8], at: Size) -> u64 fails BadStream {
  peek(buffer, at) | (1 << 63)
}

inline fn Reader.read_mask(
  self,
  level: Level,
  number: u16,
  faces: [u8],
  edit splits: [Mask],
  edit next_bits: u64,
) {
  seen = faces[number]
  slot = @slots.read(mask_context(level, symmetry.class_of(seen)), next_bits)
  next_bits >>= slot.length
  splits[number] = symmetry.unposed(seen, slot.symbol)
}

// Returns the children that a cell's split gives other labels to.
inline fn taken_by(split: Mask) -> Mask {
  if split == split_below { 0 } else { split }
}

// Gives each child its parent's label, or the neighbor's if it's in the mask.
inline fn spread<side>(
  labels: [Label],
  faces: [u8],
  splits: [Mask],
  edit cells: [Label],
  fine: Window,
) {
  each_row<side>(fine.sides.halved(), number => {
    fine.prefetch<side>(cells, number, 0, 1)
    own = rows.load(labels, margin<side>() + number)
    others = neighbors.labels_across<side>(labels, rows.load_bytes(faces, number), number)
    split = rows.load_bytes(splits, number)
    takers = row_of(lane => if split[lane] == split_below { 0 } else { split[lane] })
    var own_twice = [Label(0); 2 * lanes]
    var other_twice = [Label(0); 2 * lanes]
    var takers_twice = [u32(0); 2 * lanes]
    for k in 0..2 * lanes {
      own_twice[k] = own[k / 2]
      other_twice[k] = others[k / 2]
      takers_twice[k] = takers[k / 2]
    }

    for pair in 0..4 {
      var both = [Label(0); 2 * lanes]
      for k in 0..2 * lanes {
        both[k] = if takers_twice[k] & (u32(1) << (2 * pair + k % 2)) != 0 {
          other_twice[k]
        } else {
          own_twice[k]
        }
      }

      fine.each_line<side>(number, pair, (place, start) => {
        edit line = cells[start..start + line_size<side>()]
        for k in 0..line_size<side>() { line[k] = both[place + k] }
      })
    }
  })
}

simd fn Reader.read_patches<side>(
  edit self,
  level: Level,
  above: [Mask],
  edit splits: [Mask],
  edit cells: [Label],
  fine: Window,
) fails BadStream {
  is_whole = fine.sides.fill(2 * side)
  var [a, b, c, d] = @positions
  var arrival = @arrival, number: Size = 0, singles = 1
  (row, plane) = (fine.row, fine.plane)
  offsets = [0, 1, row, row + 1, plane, plane + 1, plane + row, plane + row + 1]
  loop {
    gap = @slots.read(gap_context(level), peek(@buffer, a))
    (a, b, c, d) = (b, c, d, a + gap.length)
    if gap.symbol == end_of_section { break }
    number += gap.symbol
    if number >= side * side * side { fail BadStream {} }
    if gap.symbol == skip {
      singles += 1
      continue
    }

    singles += 2
    mask = @slots.read(patch_context(level), peek(@buffer, a))
    (a, b, c, d) = (b, c, d, a + mask.length)
    children = mask.symbol
    if above[parent<side>(number)] == unsplit { fail BadStream {} }

    present = if is_whole { 0xff } else { fine.sides.children_of(position<side>(number)) }
    if children == 0 {
      if splits[number] != unsplit or present == 0 { fail BadStream {} }
      splits[number] = split_below
      continue
    }

    // A patch may only take children that have their parent's label, and never the last of them.
    taken = taken_by(splits[number])
    heirs = present & ~taken
    place = bits.low_bits(peek(@buffer, arrival), @label_width)
    if children & ~heirs != 0 or children == heirs or place >= @labels.size { fail BadStream {} }

    arrival += @label_width
    splits[number] = taken | children
    @given[place] = 1
    label = @labels[place]
    first = fine.pairs(position<side>(number))[0]

    // Most patches have one or two children, and those take no branch.
    cells[first + offsets[children.trailing_zeros()]] = label
    cells[first + offsets[children.bit_width() - 1]] = label
    var rest = children & (children - 1)
    while rest & (rest -% 1) != 0 {
      cells[first + offsets[rest.trailing_zeros()]] = label
      rest &= rest - 1
    }
  }

  @positions = [a, b, c, d]
  @arrival = arrival
  @turn = (@turn + singles) % runs
}
