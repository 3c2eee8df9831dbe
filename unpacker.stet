// Reads a brick's description back, a level at a time, and stops at the level that's wanted.

import ./bits
import ./codebook { Slots, gap_context, mask_context, patch_context }
import ./cube { Sides, Window, each_row, line_size, margin, parent, position }
import ./draft { end_of_section, run_size, run_width, runs, skip }
import ./grid { Label, Level }
import ./neighbors
import ./rows { Row, lanes, row_of }
import ./symmetry { Mask }
import ./tier { split_below, unsplit }

// The bytes aren't what the packer makes for a brick of this shape with these labels.
pub data BadStream {}

type Reader {
  slots: read Slots,
  labels: [Label],
  // Which of the labels have been given to a cell.
  is_named: List<Bool>,
  // The stream, with slack after it, and the position of its next bit.
  buffer: List<u8>,
  position: Size,
}

// Unpacks a brick's cells at a level into a window that has their shape, and reads no more of the
// stream than that takes. The labels have to be in rising order.
pub fn unpack(
  labels: [Label],
  stream: [u8],
  slots: Slots,
  level: Level,
  edit cells: [Label],
  window: Window,
) fails BadStream {
  require labels.size > 0

  if labels.size == 1 { return window.fill(edit cells, labels[0]) }

  var reader = Reader {
    slots,
    labels,
    is_named: List.filled(labels.size, false),
    buffer: concat([stream, [u8(0); bits.slack]]),
    position: 0,
  }

  side = window.sides.cube()
  var splits = List.filled(side * side * side / 8 + lanes, unsplit)
  if window.sides.fill(side) {
    reader.read_cells(level, edit cells, window, edit splits)
  } else {
    var spare = window.sides.new_cube()
    whole = Window.in_cube(window.sides, side, 0)
    reader.read_cells(level, edit spare, whole, edit splits)
    window.paste(edit cells, spare, whole)
  }

  bytes_read = reader.position.ceil_div(8)
  if bytes_read > stream.size { fail BadStream {} }
  if level == 0 and (bytes_read < stream.size or reader.is_named.has(false)) { fail BadStream {} }
}

// Reads the description down to a level, whose cells go in a window on their cube. It leaves their
// parents' splits in `splits`, which have to start out unsplit.
fn Reader.read_cells(
  edit self,
  level: Level,
  edit cells: [Label],
  fine: Window,
  edit splits: [Mask],
) fails BadStream {
  match fine.sides.cube() / 2 {
    0 => {
      cells[fine.first] = @read_top()
      splits[0] = split_below
    }
    1 => @read_section<1>(level + 1, edit cells, fine, edit splits)
    2 => @read_section<2>(level + 1, edit cells, fine, edit splits)
    4 => @read_section<4>(level + 1, edit cells, fine, edit splits)
    8 => @read_section<8>(level + 1, edit cells, fine, edit splits)
    16 => @read_section<16>(level + 1, edit cells, fine, edit splits)
    else => @read_section<32>(level + 1, edit cells, fine, edit splits)
  }
}

fn Reader.read_top(edit self) -> Label fails BadStream {
  @position = bits.width_below(@labels.size)
  place = bits.low_bits(peek(@buffer, 0), @position)
  if place >= @labels.size { fail BadStream {} }
  @is_named[place] = true
  @labels[place]
}

inline fn peek(buffer: [u8], at: Size) -> u64 fails BadStream {
  bits.peek(buffer, at) else fail BadStream {}
}

// Reads the levels above the cells' parents, and then the parents' own section.
simd fn Reader.read_section<side>(
  edit self,
  level: Level,
  edit cells: [Label],
  fine: Window,
  edit all_splits: [Mask],
) fails BadStream {
  sides = fine.sides.halved()
  edit splits = all_splits[..side * side * side + lanes]
  var labels = cube.labels<side>(), above = cube.each_cell<side / 2, Mask>(unsplit)
  @read_cells(level, edit labels, Window.in_cube(sides, side, margin<side>()), edit above)

  // A cell is open if it gets a mask.
  var faces = cube.each_cell<side, u8>(0), open = cube.each_cell<side, u16>(0), count: Size = 0
  neighbors.mark_inner_faces<side>(edit faces, sides)
  each_row<side>(sides, number => {
    seen = neighbors.open_faces<side>(labels, faces, above, number)
    rows.store_bytes(edit faces, number, seen)
    count = rows.pick(edit open, count, number, lane => seen[lane] != 0)
  })

  @read_masks(level, open[..count], faces, edit splits)

  // A label that no child kept could be listed, or seen in a preview, and not be in the brick. No
  // mask can take all eight children, but one could take all that a cell at an edge has.
  if not fine.sides.are_even() {
    for number in open[..count] {
      if fine.sides.children_of(position<side>(number)) & ~taken_by(splits[number]) == 0 {
        fail BadStream {}
      }
    }
  }

  spread<side>(labels, faces, splits, edit cells, fine)
  @read_patches<side>(level, above, edit splits, edit cells, fine)
}

simd fn Reader.read_masks(edit self, level: Level, open: [u16], faces: [u8], edit splits: [Mask])
    fails BadStream {
  require faces.size == splits.size

  size = run_size(open.size)
  var at = @position
  if size > 0 {
    width = run_width(size)
    lengths = peek(@buffer, at)
    var starts: [Size; runs] = [at + (runs - 1) * width; runs]
    for run in 1..runs {
      starts[run] = starts[run - 1] + bits.low_bits(lengths >> ((run - 1) * width), width)
    }

    var places = copy starts
    for i in 0..size {
      for run in 0..runs {
        places[run] = @read_mask(level, open[run * size + i], faces, edit splits, places[run])
      }
    }

    if (places[0] != starts[1]) | (places[1] != starts[2]) | (places[2] != starts[3]) {
      fail BadStream {}
    }

    at = places[runs - 1]
  }

  for number in open[runs * size..] { at = @read_mask(level, number, faces, edit splits, at) }
  @position = at
}

// Returns the position after the mask.
inline fn Reader.read_mask(
  self,
  level: Level,
  number: u16,
  faces: [u8],
  edit splits: [Mask],
  at: Size,
) -> Size fails BadStream {
  seen = faces[number]
  slot = @slots.read(mask_context(level, symmetry.class_of(seen)), peek(@buffer, at))
  splits[number] = symmetry.unposed(seen, slot.symbol)
  at + slot.length
}

// Returns the children that a cell's split gives other labels to.
inline fn taken_by(split: Mask) -> Mask {
  if split == split_below { 0 } else { split }
}

// Gives each child its parent's label, or the neighbor's if it's in the mask.
inline fn spread<side>(
  labels: [Label],
  faces: [u8],
  splits: [Mask],
  edit cells: [Label],
  fine: Window,
) {
  each_row<side>(fine.sides.halved(), number => {
    own = rows.load(labels, margin<side>() + number)
    others = neighbors.labels_across<side>(labels, rows.load_bytes(faces, number), number)
    split = rows.load_bytes(splits, number)
    takers = row_of(lane => if split[lane] == split_below { 0 } else { split[lane] })
    for pair in 0..4 {
      near = rows.choose(takers, u32(1) << (2 * pair), others, own)
      far = rows.choose(takers, u32(2) << (2 * pair), others, own)
      var both = [Label(0); 2 * lanes]
      for lane in 0..lanes {
        both[2 * lane] = near[lane]
        both[2 * lane + 1] = far[lane]
      }

      fine.each_line<side>(number, pair, (place, start) => {
        if side >= lanes {
          cells.prefetch(start + 2 * fine.plane + 15)
          cells.prefetch(start + 2 * fine.plane + 31)
        }

        edit line = cells[start..start + line_size<side>()]
        for k in 0..line_size<side>() { line[k] = both[place + k] }
      })
    }
  })
}

simd fn Reader.read_patches<side>(
  edit self,
  level: Level,
  above: [Mask],
  edit splits: [Mask],
  edit cells: [Label],
  fine: Window,
) fails BadStream {
  label_width = bits.width_below(@labels.size)
  is_whole = fine.sides.fill(2 * side)
  var at = @position, number: Size = 0
  loop {
    var next_bits = peek(@buffer, at)
    gap = @slots.read(gap_context(level), next_bits)
    at += gap.length
    if gap.symbol == end_of_section { break }
    number += gap.symbol
    if number >= side * side * side { fail BadStream {} }
    if gap.symbol == skip { continue }

    next_bits >>= gap.length
    mask = @slots.read(patch_context(level), next_bits)
    children = mask.symbol
    width = label_width * Int(children != 0)
    place = bits.low_bits(next_bits >> mask.length, width)
    at += mask.length + width

    // A patch may only take children that have their parent's label, and never the last of them.
    // An empty one may only split a cell that isn't split yet.
    split = splits[number]
    present = if is_whole { 0xff } else { fine.sides.children_of(position<side>(number)) }
    heirs = present & ~taken_by(split)
    is_bad = (children & ~heirs != 0) | (children == heirs) | ((children == 0) & (split != unsplit))
    if is_bad or above[parent<side>(number)] == unsplit or place >= @labels.size {
      fail BadStream {}
    }

    splits[number] = if children == 0 { split_below } else { taken_by(split) | children }
    @is_named[place] = @is_named[place] | (children != 0)
    label = @labels[place]
    for pair, start in fine.pairs(position<side>(number)) {
      edit both = cells[start..start + 2]
      for k in 0..2 {
        both[k] ^= (both[k] ^ label) & (0 -% u32(children >> (2 * pair + k) & 1))
      }
    }
  }

  @position = at
}
