// Describes bricks from coarse to fine. A cell is split only if it's mixed.

import ./codebook { Tally, Token, gap_context, mask_token, patch_context, token }
import ./cube { Window, each_row, margin, position }
import ./draft { Draft, end_of_section, skip }
import ./grid { Grid, Label, Level, Region }
import ./neighbors
import ./rows { lanes, row_of }
import ./symmetry { Mask }
import ./tier { Tier, split_below, unsplit }

// The descriptions of some bricks, one after another.
pub type Packer {
  // How often each of their tokens comes up.
  pub readonly tally: Tally,
  labels: List<Label> = [],
  tokens: List<Token> = [],
  arrivals: List<Label> = [],
  // Where each brick starts in those lists, and then where the last one ends.
  starts: List<Start>,
}

data Start { label: Size, token: Size, arrival: Size }

pub fn Packer.new() -> Packer {
  Packer { tally: Tally.new(), starts: [Start { label: 0, token: 0, arrival: 0 }] }
}

// Gives back the lists' spare room, for the next batch to grow into.
pub fn Packer.shrink(edit self) {
  @tokens.shrink_to_fit()
  @arrivals.shrink_to_fit()
}

pub fn Packer.brick_count(self) -> Size { @starts.size - 1 }

pub fn Packer.draft(self, brick: Size) -> Draft {
  (start, end) = (@starts[brick], @starts[brick + 1])
  Draft {
    labels: @labels[start.label..end.label],
    tokens: @tokens[start.token..end.token],
    arrivals: @arrivals[start.arrival..end.arrival],
  }
}

// Adds the brick that's in a region of a grid.
pub fn Packer.add(edit self, whole: Grid, region: Region) {
  proved require whole.shape.contains(region) and region.shape.is_brick()
  claim terminates

  // Much of a scan is bare asphalt, which needs no pyramid.
  if whole.sole_label(region) is some(label) {
    @labels.push(label)
  } else {
    start = @starts[@brick_count()]
    @describe(whole, region)
    @tally.count(@tokens[start.token..])
    list_labels(@arrivals[start.arrival..], edit @labels)
  }

  @starts.push(Start { label: @labels.size, token: @tokens.size, arrival: @arrivals.size })
}

fn Packer.describe(edit self, whole: Grid, region: Region) {
  proved require whole.shape.contains(region) and 1 < region.shape.longest() <= 64

  window = Window.of(whole.shape, region)
  side = window.sides.cube()
  var splits = List.filled(side * side * side / 8 + lanes, unsplit)
  if window.sides.are_whole_rows() {
    @describe_above(whole.cells, window, [], 1, edit splits)
  } else {
    var cells = window.sides.new_cube()
    padded = Window.in_cube(window.sides, side, 0)
    padded.paste(edit cells, whole.cells, window)
    padded.pad_to_even(edit cells)
    @describe_above(cells, padded, [], 1, edit splits)
  }
}

// Builds the pyramid above some cells, and describes it down to them. `below` has their own splits,
// unless they're at level 0. It leaves their parents' in `splits`.
fn Packer.describe_above(
  edit self,
  cells: [Label],
  fine: Window,
  below: [Mask],
  level: Level,
  edit splits: [Mask],
) {
  proved require fine.sides.cube() > 1
  decreases fine.sides.cube() + 1

  match fine.sides.cube() / 2 {
    1 => @describe_level<1>(cells, fine, below, level, edit splits)
    2 => @describe_level<2>(cells, fine, below, level, edit splits)
    4 => @describe_level<4>(cells, fine, below, level, edit splits)
    8 => @describe_level<8>(cells, fine, below, level, edit splits)
    16 => @describe_level<16>(cells, fine, below, level, edit splits)
    else => @describe_level<32>(cells, fine, below, level, edit splits)
  }
}

simd fn Packer.describe_level<side>(
  edit self,
  cells: [Label],
  fine: Window,
  below: [Mask],
  level: Level,
  edit all_splits: [Mask],
) {
  proved require fine.sides.are_under(side)
  decreases 2 * side

  sides = fine.sides.halved()
  edit splits = all_splits[..side * side * side + lanes]
  var voted = Tier.new<side>()
  var above = cube.each_cell<side / 2, Mask>(unsplit)
  voted.vote(edit splits, cells, fine)
  if level > 1 { tier.inherit_splits<side>(edit splits, sides, below) }

  if side == 1 {
    @arrivals.push(voted.labels[margin<side>()])
    above[0] = split_below
  } else {
    window = Window.in_cube(sides, side, margin<side>())
    if not sides.are_even() { window.pad_to_even(edit voted.labels) }
    @describe_above(voted.labels, window, splits, level + 1, edit above)
  }

  // A cell is open if it gets a mask. A split cell is odd unless its mask says all there is to say.
  var faces = cube.each_cell<side, u8>(0), takers = cube.each_cell<side, Mask>(unsplit)
  var open = rows.Marks.new<side>(), odd = rows.Marks.new<side>()
  neighbors.mark_inner_faces<side>(edit faces, sides)
  each_row<side>(sides, number => {
    fine.prefetch<side>(cells, number, 1, 1)
    seen = neighbors.open_faces<side>(voted.labels, faces, above, number)
    others = neighbors.labels_across<side>(voted.labels, seen, number)
    split = rows.load_bytes(splits, number)
    rivals = rows.load(voted.rivals, number)
    taken = row_of(lane => {
      is_told = (rivals[lane] == others[lane]) | (split[lane] == split_below)
      if is_told & (seen[lane] != 0) { split[lane] } else { unsplit }
    })

    rows.store_bytes(edit faces, number, seen)
    rows.store_bytes(edit takers, number, taken)
    open.set_row(number, lane => seen[lane] != 0)
    odd.set_row(number, lane => taken[lane] != split[lane])
  })

  // The masks come first, but an odd cell's isn't known until its children have been looked at.
  var numbers = cube.each_cell<side, u16>(0), previous = u16(0)
  first_mask = @tokens.size
  @tokens.grow_by(open.count(), 0)
  odd_count = odd.list(edit numbers)
  for number in numbers[..odd_count] {
    at = position<side>(number)
    children = fine.children(cells, at)
    heirs = having(children, voted.labels[margin<side>() + number])
    other = neighbors.label_across<side>(voted.labels, faces[number], number)
    takers[number] = having(children, other) & ~heirs
    rest = fine.sides.children_of(at) & ~(heirs | takers[number])
    @add_patches(level, number - previous, children, rest)
    previous = number
  }

  @tokens.push(token(gap_context(level), end_of_section))
  open_count = open.list(edit numbers)
  edit added = @tokens[first_mask..first_mask + open_count]
  for i, number in numbers[..open_count] {
    added[i] = mask_token(level, faces[number], takers[number])
  }
}

// Gives a cell a patch for each label among some of its children. If there are none, an empty patch
// says that it's split.
inline fn Packer.add_patches(
  edit self,
  level: Level,
  first_gap: u16,
  children: [Label; 8],
  wanted: Mask,
) {
  claim terminates

  var rest = wanted, gap = first_gap
  while gap >= skip {
    @tokens.push(token(gap_context(level), skip))
    gap -= skip
  }

  loop {
    decreases rest

    label = children[rest.trailing_zeros() % 8]
    taken = having(children, label) & rest
    prove rest == 0 or has_bit(taken, rest.trailing_zeros() % 8)
    @tokens.extend([token(gap_context(level), u8(gap)), token(patch_context(level), taken)])
    if taken != 0 { @arrivals.push(label) }
    gap = 0
    rest &= ~taken
    if rest == 0 { break }
  }
}

inline fn having(children: [Label; 8], label: Label) -> Mask {
  claim every child in 0..8 { has_bit(result, child) == (children[child] == label) }

  var found = u32(0)
  for child in 0..8 {
    found |= if children[child] == label { u32(1) << child } else { 0 }
  }

  u8.wrap(found)
}

// Every other label in the pyramid is a copy of one of these, and each of these won a vote among
// the brick's cells. So this lists them all, and no others, without another look at the cells.
fn list_labels(arrivals: [Label], edit labels: List<Label>) {
  // Most of them are repeats, and a small cache keeps those out of the sort.
  var found = copy arrivals, count = 1, recent = [arrivals[0]; 64]
  for label in arrivals[1..] {
    edit slot = recent[(label *% 0x9e37_79b9) >> 26]
    found[count] = label
    count += Int(slot != label)
    slot = label
  }

  found.truncate(count)
  found.sort_by_int(label => label)
  found.dedup()
  labels.extend(found)
}
