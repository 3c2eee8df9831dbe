// Describes bricks from coarse to fine. A cell is split only if it's mixed.

part proofs/packer

import ./codebook { Tally, Token, gap_context, mask_token, patch_context, token }
import ./cube { Window, each_row, margin, position }
import ./draft { Draft, end_of_section, skip }
import ./grid { Grid, Label, Level, Region }
import ./neighbors
import ./reader { masked_label, taken_by }
import ./rows { lanes, row_of }
import ./symmetry { Mask }
import ./tier { Tier, split_below, unsplit }

// The descriptions of some bricks, one after another.
pub type Packer {
  // How often each of their tokens comes up.
  pub readonly tally: Tally,
  labels: List<Label> = [],
  tokens: List<Token> = [],
  arrivals: List<Label> = [],
  // Where each brick starts in those lists, and then where the last one ends.
  starts: List<Start>,
}

data Start { label: Size, token: Size, arrival: Size }

pub fn Packer.new() -> Packer {
  Packer { tally: Tally.new(), starts: [Start { label: 0, token: 0, arrival: 0 }] }
}

// Gives back the lists' spare room, for the next batch to grow into.
pub fn Packer.shrink(edit self) {
  @tokens.shrink_to_fit()
  @arrivals.shrink_to_fit()
}

pub fn Packer.brick_count(self) -> Size { @starts.size - 1 }

pub fn Packer.draft(self, brick: Size) -> Draft {
  (start, end) = (@starts[brick], @starts[brick + 1])
  Draft {
    labels: @labels[start.label..end.label],
    tokens: @tokens[start.token..end.token],
    arrivals: @arrivals[start.arrival..end.arrival],
  }
}

// Adds the brick that's in a region of a grid.
pub fn Packer.add(edit self, whole: Grid, region: Region) {
  proved require whole.shape.contains(region) and region.shape.is_brick()
  claim terminates

  // A brick that's all one label lists just that, and has no description.
  claim every label: Label {
    if whole.is_all(region, label) {
      @labels == old @labels + [label] and @tokens == old @tokens and @arrivals == old @arrivals
    }
  }

  // Much of a scan is bare asphalt, which needs no pyramid.
  if whole.sole_label(region) is some(label) {
    @labels.push(label)
  } else {
    start = @starts[@brick_count()]
    @describe(whole, region)
    @tally.count(@tokens[start.token..])
    @labels.extend(list_labels(@arrivals[start.arrival..]))
  }

  @starts.push(Start { label: @labels.size, token: @tokens.size, arrival: @arrivals.size })
}

fn Packer.describe(edit self, whole: Grid, region: Region) {
  proved require whole.shape.contains(region) and 1 < region.shape.longest() <= 64

  window = Window.of(whole.shape, region)
  side = window.sides.cube()
  var splits = List.filled(side * side * side / 8 + lanes, unsplit)
  if window.sides.are_whole_rows() {
    @describe_above(whole.cells, window, [], 1, edit splits)
  } else {
    var cells = window.sides.new_cube()
    padded = Window.in_cube(window.sides, side, 0)
    padded.paste(edit cells, whole.cells, window)
    padded.pad_to_even(edit cells)
    @describe_above(cells, padded, [], 1, edit splits)
  }
}

// Builds the pyramid above some cells, and describes it down to them. `below` has their own splits,
// unless they're at level 0. It leaves their parents' in `splits`.
fn Packer.describe_above(
  edit self,
  cells: [Label],
  fine: Window,
  below: [Mask],
  level: Level,
  edit splits: [Mask],
) {
  proved require fine.sides.cube() > 1
  decreases fine.sides.cube() + 1

  match fine.sides.cube() / 2 {
    1 => @describe_level<1>(cells, fine, below, level, edit splits)
    2 => @describe_level<2>(cells, fine, below, level, edit splits)
    4 => @describe_level<4>(cells, fine, below, level, edit splits)
    8 => @describe_level<8>(cells, fine, below, level, edit splits)
    16 => @describe_level<16>(cells, fine, below, level, edit splits)
    else => @describe_level<32>(cells, fine, below, level, edit splits)
  }
}

simd fn Packer.describe_level<side>(
  edit self,
  cells: [Label],
  fine: Window,
  below: [Mask],
  level: Level,
  edit all_splits: [Mask],
) {
  require fine.sides.are_under(side)
  decreases 2 * side

  // A cell is split exactly if its children's labels differ, or one of them is split.
  claim every number in 0..side * side * side {
    if cube.is_in_row<side>(fine.sides.halved(), number) {
      children = fine.family<side>(cells, number)
      (all_splits[number] != unsplit)
        == ((any child in children { child != children[0] })
          or (level > 1 and tier.has_split_child<side>(below, fine.sides.halved(), number)))
    }
  }

  sides = fine.sides.halved()
  edit splits = all_splits[..side * side * side + lanes]
  var voted = Tier.new<side>()
  var above = cube.each_cell<side / 2, Mask>(unsplit)
  voted.vote(edit splits, cells, fine)
  if level > 1 { tier.inherit_splits<side>(edit splits, sides, below) }

  if side == 1 {
    @arrivals.push(voted.labels[margin<side>()])
    above[0] = split_below
  } else {
    window = Window.in_cube(sides, side, margin<side>())
    if not sides.are_even() { window.pad_to_even(edit voted.labels) }
    @describe_above(voted.labels, window, splits, level + 1, edit above)
  }

  // A cell is open if it gets a mask. A split cell is odd unless its mask says all there is to say.
  var faces = cube.each_cell<side, u8>(0), takers = cube.each_cell<side, Mask>(unsplit)
  var open = rows.Marks.new<side>(), odd = rows.Marks.new<side>()
  neighbors.mark_inner_faces<side>(edit faces, sides)
  each_row<side>(sides, number => {
    invariant every cell in 0..splits.size {
      if splits[cell] == unsplit { takers[cell] == unsplit and not odd.has(cell) }
    }

    fine.prefetch<side>(cells, number, 1, 1)
    seen = neighbors.open_faces<side>(voted.labels, faces, above, number)
    others = neighbors.labels_across<side>(voted.labels, seen, number)
    split = rows.load_bytes(splits, number)
    rivals = rows.load(voted.rivals, number)
    taken = row_of(lane => quick_mask(split[lane], rivals[lane], others[lane], seen[lane]))
    rows.store_bytes(edit faces, number, seen)
    rows.store_bytes(edit takers, number, taken)
    open.set_row(number, lane => seen[lane] != 0)
    odd.set_row(number, lane => taken[lane] != split[lane])
  })

  // The masks come first, but an odd cell's isn't known until its children have been looked at.
  var numbers = cube.each_cell<side, u16>(0), previous = u16(0)
  first_mask = @tokens.size
  @tokens.grow_by(open.count(), 0)
  odd_count = odd.list(edit numbers)
  for number in numbers[..odd_count] {
    invariant every cell in 0..splits.size {
      if splits[cell] == unsplit { takers[cell] == unsplit }
    }

    // A uniform cell is never subdivided: it gets no patch here, and no mask but 0 below.
    prove odd.has(number) and splits.get(number) != unsplit
    at = position<side>(number)
    children = fine.children<side>(cells, number)
    own = voted.labels[margin<side>() + number]
    other = neighbors.label_across<side>(voted.labels, faces[number], number)
    (mask, rest) = full_mask(children, own, other, fine.sides.children_of(at))
    takers[number] = mask
    @add_patches(level, number - previous, children, rest)
    previous = number
  }

  @tokens.push(token(gap_context(level), end_of_section))
  open_count = open.list(edit numbers)
  edit added = @tokens[first_mask..first_mask + open_count]
  for i, number in numbers[..open_count] {
    added[i] = mask_token(level, faces[number], takers[number])

    // Symbol 0 is the only one that doesn't split a cell.
    prove if splits[number] == unsplit { added[i] % 256 == 0 }
  }
}

// Returns a cell's split if that says all there is to say about its children, and otherwise no
// mask.
inline fn quick_mask(split: u32, rival: Label, across: Label, faces: u32) -> u32 {
  spec mask = u8.wrap(split)
  claim every children: [Label; 8] {
    every own: Label {
      if result == split
          and tier.is_vote(children, own, rival, taken_by(mask))
          and (faces == 0 or across != own) {
        every child in 0..8 { masked_label(own, across, mask, child) == children[child] }
      }
    }
  }

  is_told = (rival == across) | (split == split_below)
  if is_told & (faces != 0) { split } else { unsplit }
}

// Returns a cell's mask, and those of the children that are present whose labels it gets wrong.
inline fn full_mask(
  children: [Label; 8],
  own: Label,
  across: Label,
  present: Mask,
) -> (Mask, Mask) {
  claim if children.has(own) {
    every child in 0..8 {
      has_bit(result.1, child)
        == (has_bit(present, child)
          and masked_label(own, across, result.0, child) != children[child])
    }
  }

  // A cell with no open face gets no mask, so it mustn't need one.
  claim if across == own { result.0 == unsplit }

  heirs = having(children, own)
  takers = having(children, across) & ~heirs
  (takers, present & ~(heirs | takers))
}

// Gives a cell a patch for each label among some of its children. If there are none, an empty patch
// says that it's split.
inline fn Packer.add_patches(
  edit self,
  level: Level,
  first_gap: u16,
  children: [Label; 8],
  wanted: Mask,
) {
  claim terminates

  // Read as the format says, they give the wanted children their labels, and touch nothing else.
  claim (old @tokens).is_prefix_of(@tokens) and (old @arrivals).is_prefix_of(@arrivals)
  claim every distance: Size {
    every child in 0..8 {
      patched_label(
        level,
        @tokens[old @tokens.size..],
        @arrivals[old @arrivals.size..],
        distance,
        child,
      ) == if distance == first_gap and has_bit(wanted, child) { children[child] } else { none }
    }
  } by {
    patches_read_back(level, first_gap, children, wanted, distance, child)
  }

  spec tokens = @tokens + patch_tokens(level, first_gap, children, wanted)
  spec arrivals = @arrivals + patch_arrivals(children, wanted)
  var rest = wanted, gap = first_gap
  while gap >= skip {
    invariant @tokens + patch_tokens(level, gap, children, rest) == tokens

    @tokens.push(token(gap_context(level), skip))
    gap -= skip
  }

  loop {
    invariant gap < skip and @tokens + patch_tokens(level, gap, children, rest) == tokens
    invariant @arrivals + patch_arrivals(children, rest) == arrivals
    decreases rest

    (label, taken) = first_patch(children, rest)
    @tokens.extend([token(gap_context(level), u8(gap)), token(patch_context(level), taken)])
    if taken != 0 { @arrivals.push(label) }
    gap = 0
    rest &= ~taken
    if rest == 0 { break }
  }

  prove @tokens == tokens and @arrivals == arrivals
  prove @tokens[old @tokens.size..] == patch_tokens(level, first_gap, children, wanted)
  prove @arrivals[old @arrivals.size..] == patch_arrivals(children, wanted)
}

// Returns the label of the first of some children, and all of those that have it.
inline fn first_patch(children: [Label; 8], wanted: Mask) -> (Label, Mask) {
  claim every child in 0..8 {
    has_bit(result.1, child) == (has_bit(wanted, child) and children[child] == result.0)
  }

  claim if wanted == 0 { result.1 == 0 } else { wanted & ~result.1 < wanted }

  label = children[wanted.trailing_zeros() % 8]
  taken = having(children, label) & wanted
  prove wanted == 0 or has_bit(taken, wanted.trailing_zeros() % 8)
  (label, taken)
}

inline fn having(children: [Label; 8], label: Label) -> Mask {
  claim every child in 0..8 { has_bit(result, child) == (children[child] == label) }

  var found = u32(0)
  for child in 0..8 {
    found |= if children[child] == label { u32(1) << child } else { 0 }
  }

  u8.wrap(found)
}

// Every other label in the pyramid is a copy of one of these, and each of these won a vote among
// the brick's cells. So this lists them all, and no others, without another look at the cells.
fn list_labels(arrivals: [Label]) -> List<Label> {
  claim draft.is_rising(result)
  claim every label: Label { result.has(label) == arrivals.has(label) }

  // Most of them are repeats, and a small cache keeps those out of the sort.
  var found = copy arrivals, count = 1, recent = [arrivals[0]; 64]
  for at in 1..arrivals.size {
    invariant 0 < count <= at and found.size == arrivals.size
    invariant every other: Label { found[..count].has(other) == arrivals[..at].has(other) }
    invariant every other in recent { arrivals[..at].has(other) }

    spec listed = found[..count]
    label = arrivals[at]
    edit slot = recent[(label *% 0x9e37_79b9) >> 26]
    found[count] = label
    count += Int(slot != label)
    prove found[..count] == if slot != label { listed + [label] } else { listed }
    prove arrivals[..at + 1] == arrivals[..at] + [label]
    slot = label
  }

  found.truncate(count)
  found.sort_by_int(label => label)
  found.dedup()
  found
}
