// Reads the labels, masks and patches in a brick's stream, and refuses any that the packer's rules
// don't allow.

part proofs/reader

import leb128
import cursor/low_bits
import ./bits
import ./codebook { Context, Slots, Token, Words, gap_context, mask_context, patch_context }
import ./cube { Window, parent, position }
import ./draft { end_of_section, run_bits, runs, skip, symbols_per_burst }
import ./grid { Label, Level }
import ./huffman { Slot, max_length }
import ./symmetry { Mask, are_faces }
import ./tier { split_below, unsplit }

// The bytes aren't what the packer makes for a brick of this shape with these labels.
pub data BadStream {}

pub type Reader {
  slots: read Slots,
  labels: [Label],
  label_width: bits.Width,
  // For each label, whether it has been given to a cell.
  is_given: List<Bool>,
  // The stream, with slack after it.
  buffer: List<u8>,
  starts: Starts,
  // The next bit of the arrivals.
  arrival: Size,
  // The next bit of each run, beginning with the run whose turn it is.
  positions: [Size; runs],
  turn: Run = 0,
}
  claim @is_given.size == @labels.size > 0
  claim @label_width == bits.width_below(@labels.size)

type Run = Int where 0 <= it < runs

// Where the arrivals and each run start, in bytes, and then where the stream ends.
type Starts = [Size; runs + 2]

// The labels have to be in rising order.
pub inline fn Reader.new(labels: [Label], stream: [u8], slots: read Slots) -> Reader
    fails BadStream {
  require labels.size > 0
  claim never panics

  starts = run_starts(stream) else fail BadStream {}
  var buffer = List.filled(stream.size + bits.slack, u8(0))
  buffer[..stream.size].copy_from(stream)
  Reader {
    slots,
    labels,
    label_width: bits.width_below(labels.size),
    is_given: List.filled(labels.size, false),
    buffer,
    starts,
    arrival: 8 * starts[0],
    positions: [8 * starts[1], 8 * starts[2], 8 * starts[3], 8 * starts[4]],
  }
}

pub fn run_starts(stream: [u8]) -> Starts? {
  claim never panics

  var header = 0, starts: Starts = [0; runs + 2]
  for run in 1..=runs {
    size = try leb128.read(stream, edit header)
    if i128(size) > stream.size - header - starts[run - 1] { return none }
    starts[run] = starts[run - 1] + Int(size)
  }

  for edit start in starts[..=runs] { start += header }
  starts[runs + 1] = stream.size
  starts
}

// Each run has to have stopped by its own end. At full detail, nothing may be left over.
pub fn Reader.finish(self, level: Level) fails BadStream {
  claim never panics

  for run in 0..=runs {
    reached = if run == 0 { @arrival } else { @positions[(run - 1 - @turn).floor_mod(runs)] }

    unread = @starts[run + 1] - reached.ceil_div(8)
    if unread < 0 or (level == 0 and unread > 0) { fail BadStream {} }
  }

  if level == 0 and @is_given.has(false) { fail BadStream {} }
}

pub fn Reader.read_top(edit self) -> Label fails BadStream {
  label = @label_at(@arrival)
  @arrival += @label_width
  label
}

// Reads the arrival that starts at some bit.
inline fn Reader.label_at(edit self, arrival: Size) -> Label fails BadStream {
  claim never panics
  claim if succeeds { @labels.has(result) and arrival / 8 < @buffer.size }

  // If a label's place was written there, that label is read.
  claim every label in @labels {
    if draft.is_rising(@labels) and @has_arrival(arrival, label) { succeeds and result == label }
  } by {
    if bits.peek(@buffer, arrival) is some(word) {
      bits.a_value_reads_back(
        @buffer,
        arrival,
        u64(draft.place_of(@labels, label)),
        @label_width,
        word,
      )
    }
  }

  place = bits.low_bits(peek(@buffer, arrival), @label_width)
  if place >= @labels.size { fail BadStream {} }
  @is_given[place] = true
  @labels[place]
}

inline fn peek(buffer: [u8], at: Size) -> u64 fails BadStream {
  bits.peek(buffer, at) else fail BadStream {}
}

// Reads the mask of each open cell into `splits`.
internal simd fn Reader.read_masks(
  edit self,
  level: Level,
  open: [u16],
  faces: [u8],
  edit splits: [Mask],
) fails BadStream {
  require faces.size == splits.size
  proved require are_faces(faces) and every number in open { number < faces.size }
  claim never panics

  spec mask_runs = MaskRuns {
    slots: old @slots,
    buffer: old @buffer,
    starts: old @positions,
    level,
    open,
    faces,
  }

  claim if succeeds { mask_runs.is_read(splits, open.size) }
  claim if succeeds {
    every run in 0..runs { @positions[run] == mask_runs.position(open.size + run) }
  }

  var [a, b, c, d] = @positions
  rounds = open.size / (runs * symbols_per_burst)
  for round in 0..rounds {
    invariant mask_runs.is_read(splits, round * runs * symbols_per_burst)
    invariant mask_runs.are_next([a, b, c, d], round * runs * symbols_per_burst)

    dealt = open.chunk(round, runs * symbols_per_burst)
    var next_a = peek_marked(@buffer, a), next_b = peek_marked(@buffer, b)
    var next_c = peek_marked(@buffer, c), next_d = peek_marked(@buffer, d)
    four_times(k => {
      spec at = (round * symbols_per_burst + k) * runs
      proof {
        reads_next(mask_runs, at, next_a, a, k)
        reads_next(mask_runs, at + 1, next_b, b, k)
        reads_next(mask_runs, at + 2, next_c, c, k)
        reads_next(mask_runs, at + 3, next_d, d, k)
      }

      @read_mask(level, dealt[runs * k], faces, edit splits, edit next_a)
      @read_mask(level, dealt[runs * k + 1], faces, edit splits, edit next_b)
      @read_mask(level, dealt[runs * k + 2], faces, edit splits, edit next_c)
      @read_mask(level, dealt[runs * k + 3], faces, edit splits, edit next_d)
    })

    (a, b) = (a + next_a.leading_zeros(), b + next_b.leading_zeros())
    (c, d) = (c + next_c.leading_zeros(), d + next_d.leading_zeros())
  }

  for at in rounds * runs * symbols_per_burst..open.size {
    invariant mask_runs.is_read(splits, at) and mask_runs.are_next([a, b, c, d], at)

    var next = peek_marked(@buffer, a)
    proof reads_next(mask_runs, at, next, a, 0)
    @read_mask(level, open[at], faces, edit splits, edit next)
    (a, b, c, d) = (b, c, d, a + next.leading_zeros())
  }

  @positions = [a, b, c, d]
  @turn = (@turn + open.size) % runs
}

// This is a loop written out, which the compiler wouldn't do for so long a body.
inline fn four_times(visit: fn(Int)) {
  visit(0)
  visit(1)
  visit(2)
  visit(3)
}

// The top bit is set, so that the zeros above it count the bits that have since been shifted out.
inline fn peek_marked(buffer: [u8], at: Size) -> u64 fails BadStream {
  claim if succeeds { is_marked(result, buffer, at, 0) }

  peek(buffer, at) | (1 << 63)
}

inline fn Reader.read_mask(
  self,
  level: Level,
  number: u16,
  faces: [u8],
  edit splits: [Mask],
  edit next_bits: u64,
) {
  seen = faces[number]
  slot = @slots.read(mask_context(level, symmetry.class_of(seen)), next_bits)
  next_bits >>= slot.length
  splits[number] = symmetry.unposed(seen, slot.symbol)
}

// Returns the children that a cell's split gives other labels to.
pub inline fn taken_by(split: Mask) -> Mask {
  if split == split_below { 0 } else { split }
}

// The label that a mask gives a child, from its parent's own and the one across the last open face.
pub spec fn masked_label(own: Label, across: Label, mask: Mask, child: Int) -> Label {
  if mask != split_below and has_bit(mask, child) { across } else { own }
}

// Codes can take no bits, so it isn't the stream's end that stops a section. Each patch has to move
// on to a later cell, or split this one further.
spec fn progress(split: Mask) -> Int {
  opaque

  claim 0 <= result < 256

  if split == unsplit { 0 } else { 1 + taken_by(split) }
}

// Reads a level's patches, and gives their labels to the children in `cells`.
internal simd fn Reader.read_patches<side>(
  edit self,
  level: Level,
  above: [Mask],
  edit splits: [Mask],
  edit cells: [Label],
  fine: Window,
) fails BadStream {
  proved require fine.sides.are_under(side) and fine.fits(cells.size)
  proved require splits.size >= side * side * side and above.size > side * side * side / 8
  claim never panics
  claim terminates

  is_whole = fine.sides.are_whole_cube(2 * side)
  var [a, b, c, d] = @positions
  var arrival = @arrival, number: Size = 0, symbols: Size = 0
  offsets = fine.child_offsets()
  loop {
    invariant number < side * side * side and symbols <= 512 * number + 2 * progress(splits[number])
    decreases 512 * side * side * side - symbols

    gap = @slots.read(gap_context(level), peek(@buffer, a))
    (a, b, c, d) = (b, c, d, a + gap.length)
    if gap.symbol == end_of_section { break }
    number += gap.symbol
    if number >= side * side * side { fail BadStream {} }
    if gap.symbol == skip {
      symbols += 1
      continue
    }

    symbols += 2
    mask = @slots.read(patch_context(level), peek(@buffer, a))
    (a, b, c, d) = (b, c, d, a + mask.length)
    children = mask.symbol
    if above[parent<side>(number)] == unsplit { fail BadStream {} }

    present = if is_whole { 0xff } else { fine.sides.children_of(position<side>(number)) }
    prove present == fine.sides.children_of(position<side>(number))
    splits[number] = patched(splits[number], present, children)
    if children == 0 { continue }

    label = @label_at(arrival)
    arrival += @label_width
    proof cube.children_fit(fine, position<side>(number), cells.size)
    give(edit cells, fine.pairs(position<side>(number))[0], offsets, children, label)
  }

  @positions = [a, b, c, d]
  @arrival = arrival
  @turn = (@turn + symbols + 1) % runs
}

// Returns a cell's split once a patch has taken some of the children that are present. It may only
// take those that have their parent's label, and never the last of them.
inline fn patched(split: Mask, present: Mask, children: Mask) -> Mask fails BadStream {
  claim if succeeds {
    progress(split) < progress(result) and children & ~present == 0
  }

  if children == 0 {
    if split != unsplit or present == 0 { fail BadStream {} }
    return split_below
  }

  heirs = present & ~taken_by(split)
  if children & ~heirs != 0 or children == heirs { fail BadStream {} }
  taken_by(split) | children
}

// Gives a label to some children, of which child 0 is at `first`.
inline fn give(edit cells: [Label], first: Int, offsets: [Int; 8], children: Mask, label: Label) {
  proved require children != 0
  proved require every child in 0..8 {
    if has_bit(children, child) { 0 <= first + offsets[child] < cells.size }
  }

  claim never panics
  claim terminates
  claim every child in 0..8 {
    if has_bit(children, child) { cells[first + offsets[child]] == label }
  }

  // No other cell changes.
  claim every at in 0..cells.size {
    cells[at] == (old cells)[at] or is_among(at - first, offsets, children)
  }

  // Most patches have one or two children, and those take no branch.
  prove has_bit(children, children.trailing_zeros()) and has_bit(children, children.bit_width() - 1)
  cells[first + offsets[children.trailing_zeros()]] = label
  cells[first + offsets[children.bit_width() - 1]] = label
  var rest = children & (children - 1)
  while rest & (rest -% 1) != 0 {
    invariant rest & ~children == 0
    invariant every child in 0..8 {
      if has_bit(children, child) and (not has_bit(rest, child) or rest >> child == 1) {
        cells[first + offsets[child]] == label
      }
    }

    decreases rest

    cells[first + offsets[rest.trailing_zeros()]] = label
    rest &= rest - 1
  }
}

spec fn is_among(offset: Int, offsets: [Int; 8], children: Mask) -> Bool {
  any child in 0..8 { has_bit(children, child) and offsets[child] == offset }
}
