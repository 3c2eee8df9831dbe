// Reads a brick's description back, a level at a time, and stops at the level that's wanted.

import ./bits
import ./codebook { Slots, gap_context, mask_context, patch_context }
import ./draft { end_of_section, run_size, run_width, runs, skip }
import ./grid { Label, Level, Shape }
import ./neighbors { Above, Neighbors }
import ./rows { Frame, Offset, Row, Sides, Window, lanes, margin, row_of }
import ./symmetry { Mask }
import ./tier { split_below, unsplit }

// The bytes aren't what the packer makes for a brick of this shape with these labels.
pub data BadStream {}

// What the directory and the file have for one brick. The labels are in rising order.
pub data Packed { shape: Shape, labels: [Label], stream: [u8] }

// The room that's needed to unpack a brick, which is kept from one to the next.
pub type Unpacker {
  // The labels of the level whose section is being read, and those of its children.
  coarse: List<Label>,
  fine: List<Label>,
  splits_above: List<Mask>,
  reader: Reader,
}

type Reader {
  // The stream, with slack after it, and the position of its next bit.
  buffer: List<u8>,
  position: Size,
  // Which of the brick's labels have been given to a cell.
  is_named: List<Bool>,
  // For each cell of the level, its faces, and the children that don't have its label.
  faces: List<u8>,
  splits: List<Mask>,
  // The cells that get masks.
  open: List<u16>,
}

// Returns an unpacker for bricks of up to a given shape, down to a level.
pub fn Unpacker.new(largest: Shape, level: Level) -> Unpacker {
  size = Frame.of(largest, level + 1).size()
  size_above = Frame.of(largest, level + 2).size()
  Unpacker {
    coarse: List.filled(size + 2 * margin, 0),
    fine: List.filled(size_above + 2 * margin, 0),
    splits_above: List.filled(size_above + margin, 0),
    reader: Reader {
      buffer: [],
      position: 0,
      is_named: [],
      faces: List.filled(size, 0),
      splits: List.filled(size + margin, 0),
      open: List.filled(size, 0),
    },
  }
}

// Unpacks a brick's cells at a level into a window, and reads no more of the stream than that
// takes.
pub fn Unpacker.unpack(
  edit self,
  brick: Packed,
  slots: Slots,
  level: Level,
  edit cells: [Label],
  window: Window,
) fails BadStream {
  require brick.labels.size > 0, window.sides == Sides.of(brick.shape, level)

  if brick.labels.size == 1 { return fill(edit cells, window, brick.labels[0]) }

  top = @reader.start(brick)
  top_level = brick.shape.top_level()
  if level >= top_level {
    cells[window.first] = top
  } else {
    // The lists swap at each level. The larger of each pair has to be in use at the last.
    if ((top_level - level) % 2 == 0) != (@coarse.size < @fine.size) { @swap_levels() }
    @coarse[margin] = top
    @read_levels(brick, slots, level, edit cells, window)
  }

  if @reader.position > 8 * brick.stream.size { fail BadStream {} }
  if level == 0
      and (@reader.is_named.has(false) or @reader.position.ceil_div(8) < brick.stream.size) {
    fail BadStream {}
  }
}

fn Unpacker.swap_levels(edit self) {
  swap(edit @coarse, edit @fine)
  swap(edit @splits_above, edit @reader.splits)
}

fn Unpacker.read_levels(
  edit self,
  brick: Packed,
  slots: Slots,
  last: Level,
  edit cells: [Label],
  window: Window,
) fails BadStream {
  top_level = brick.shape.top_level()
  var frame = Frame.of(brick.shape, top_level), frame_above = frame
  @splits_above[0] = split_below
  for level in reverse last + 1..=top_level {
    parents = Parents {
      level,
      frame,
      labels: @coarse,
      above: Above { frame: frame_above, splits: @splits_above },
    }

    if level == last + 1 {
      @reader.read_section(parents, brick.labels, slots, edit cells, window)
    } else {
      (frame_above, frame) = (frame, Frame.of(brick.shape, level - 1))
      @reader.read_section(parents, brick.labels, slots, edit @fine, frame.window())
      @swap_levels()
    }
  }
}

// The level whose children are being read.
data Parents { level: Level, frame: Frame, labels: [Label], above: Above }

// Returns the top cell's label.
fn Reader.start(edit self, brick: Packed) -> Label fails BadStream {
  @buffer.clear()
  @buffer.reserve(brick.stream.size + bits.slack)
  @buffer.extend(brick.stream)
  @buffer.grow_by(bits.slack, 0)
  @is_named.clear()
  @is_named.grow_by(brick.labels.size, false)

  width = bits.width_below(brick.labels.size)
  top = bits.low_bits(peek(@buffer, 0), width)
  if top >= brick.labels.size { fail BadStream {} }
  @position = width
  @is_named[top] = true
  brick.labels[top]
}

inline fn peek(buffer: [u8], position: Size) -> u64 fails BadStream {
  bits.peek(buffer, position) else fail BadStream {}
}

fn Reader.read_section(
  edit self,
  parents: Parents,
  labels: [Label],
  slots: Slots,
  edit cells: [Label],
  fine: Window,
) fails BadStream {
  open = @survey(parents)
  @read_masks(open, parents.level, slots)
  if (fine.sides.x | fine.sides.y | fine.sides.z) & 1 == 1 {
    @check_edges(open, parents.frame, fine.sides)
  }

  spread(parents, @splits, edit cells, fine)
  @read_patches(parents, labels, slots, edit cells, fine)
}

// Lists the open cells, and returns how many there are.
simd fn Reader.survey(edit self, parents: Parents) -> Size {
  frame = parents.frame
  var open: Size = 0
  frame.each_row((x, y, z) => {
    at = frame.index(x, y, z)
    faces =
      parents.above.open_faces(Neighbors.of(parents.labels, frame, x, y, z).faces, frame, x, y, z)
    rows.store_bytes(edit @faces, at, faces)
    open = rows.pick(edit @open, open, at, lane => faces[lane] != 0)
  })

  @splits[..frame.size()].fill(unsplit)
  open
}

simd fn Reader.read_masks(edit self, count: Size, level: Level, slots: Slots) fails BadStream {
  size = run_size(count)
  var position = @position
  if size > 0 {
    width = run_width(size)
    lengths = peek(@buffer, position)
    var starts: [Size; runs] = [position + (runs - 1) * width; runs]
    for run in 1..runs {
      starts[run] = starts[run - 1] + bits.low_bits(lengths >> ((run - 1) * width), width)
    }

    var positions = copy starts
    for i in 0..size {
      for run in 0..runs {
        positions[run] = @read_mask(run * size + i, positions[run], level, slots)
      }
    }

    if positions[..runs - 1] != starts[1..] { fail BadStream {} }
    position = positions[runs - 1]
  }

  for i in runs * size..count { position = @read_mask(i, position, level, slots) }
  @position = position
}

// Returns the position after the mask.
inline fn Reader.read_mask(edit self, i: Int, position: Size, level: Level, slots: Slots) -> Size
    fails BadStream {
  at = @open[i]
  faces = @faces[at]
  slot = slots.read(mask_context(level, symmetry.class_of(faces)), peek(@buffer, position))
  @splits[at] = symmetry.unposed(faces, slot.symbol)
  position + slot.length
}

// Returns the children that a cell's split gives other labels to.
inline fn taken_by(split: Mask) -> Mask {
  if split == split_below { 0 } else { split }
}

// A label that no child kept could be listed, or seen in a preview, and not be in the brick. No
// mask can take all eight children, but one could take all that a cell at an edge has.
fn Reader.check_edges(self, open: Size, frame: Frame, fine: Sides) fails BadStream {
  for at in @open[..open] {
    (x, y, z) = frame.position(at)
    if fine.children_of(x, y, z) & ~taken_by(@splits[at]) == 0 { fail BadStream {} }
  }
}

// Gives each child its parent's label, or the neighbor's if it's in the mask.
simd fn spread(parents: Parents, splits: [Mask], edit cells: [Label], fine: Window) {
  frame = parents.frame
  frame.each_row((x, y, z) => {
    seen = Neighbors.of(parents.labels, frame, x, y, z)
    stored = rows.load_bytes(splits, frame.index(x, y, z))
    takers = row_of(lane => if stored[lane] == split_below { 0 } else { stored[lane] })
    for pair in 0..4 {
      (fine_y, fine_z) = (2 * y + pair % 2, 2 * z + pair / 2)
      if fine_y < fine.sides.y and fine_z < fine.sides.z {
        near = row_of(lane => if takers[lane] & (1 << (2 * pair)) != 0 {
          seen.other[lane]
        } else {
          seen.own[lane]
        })

        far = row_of(lane => if takers[lane] & (2 << (2 * pair)) != 0 {
          seen.other[lane]
        } else {
          seen.own[lane]
        })

        at = fine.index(2 * x, fine_y, fine_z)
        store_pairs(edit cells, at, fine.sides.x - 2 * x, near, far)
      }
    }
  })
}

// Stores the lanes of two rows in turn, up to a number of cells.
inline fn store_pairs(edit cells: [Label], at: Int, count: Int, near: Row, far: Row) {
  var both = [Label(0); 2 * lanes]
  for lane in 0..lanes {
    both[2 * lane] = near[lane]
    both[2 * lane + 1] = far[lane]
  }

  if count >= 2 * lanes {
    edit part = cells[at..at + 2 * lanes]
    for k in 0..2 * lanes { part[k] = both[k] }
  } else if count == lanes {
    edit part = cells[at..at + lanes]
    for k in 0..lanes { part[k] = both[k] }
  } else if count == lanes / 2 {
    edit part = cells[at..at + lanes / 2]
    for k in 0..lanes / 2 { part[k] = both[k] }
  } else {
    cells[at..at + count].copy_from(both[..count])
  }
}

simd fn fill(edit cells: [Label], window: Window, label: Label) {
  for z in 0..window.sides.z {
    for y in 0..window.sides.y {
      at = window.index(0, y, z)
      cells[at..at + window.sides.x].fill(label)
    }
  }
}

simd fn Reader.read_patches(
  edit self,
  parents: Parents,
  labels: [Label],
  slots: Slots,
  edit cells: [Label],
  fine: Window,
) fails BadStream {
  Parents { level, frame, above, .. } = parents
  label_width = bits.width_below(labels.size)
  var position = @position, at: Size = 0
  loop {
    var next_bits = peek(@buffer, position)
    gap = slots.read(gap_context(level), next_bits)
    position += gap.length
    if gap.symbol == end_of_section { break }
    at += gap.symbol
    if at >= frame.size() { fail BadStream {} }
    if gap.symbol == skip { continue }

    next_bits >>= gap.length
    mask = slots.read(patch_context(level), next_bits)
    children = mask.symbol
    position += mask.length

    (x, y, z) = frame.position(at)
    if x >= frame.sides.x or y >= frame.sides.y or not above.is_split_over(x, y, z) {
      fail BadStream {}
    }

    if children == 0 {
      if @splits[at] != unsplit { fail BadStream {} }
      @splits[at] = split_below
      continue
    }

    // A patch may only take children that have their parent's label, and never the last of them.
    heirs = fine.sides.children_of(x, y, z) & ~taken_by(@splits[at])
    place = bits.low_bits(next_bits >> mask.length, label_width)
    if children & ~heirs != 0 or children == heirs or place >= labels.size { fail BadStream {} }

    position += label_width
    @splits[at] = taken_by(@splits[at]) | children
    @is_named[place] = true
    first = fine.index(2 * x, 2 * y, 2 * z)
    var rest = children
    while rest != 0 {
      child = rest.trailing_zeros()
      cells[first + (child & 1) + (child >> 1 & 1) * fine.row + (child >> 2) * fine.plane] =
        labels[place]
      rest &= rest - 1
    }
  }

  @position = position
}
