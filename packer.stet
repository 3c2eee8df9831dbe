// Describes bricks from coarse to fine. A cell is split only if it's mixed.

part proofs/labels, proofs/packer

import ./codebook { Tally, Token, gap_context, mask_token, patch_context, token }
import ./cube { Position, Sides, Window, is_cell, margin, plane_count, position, rows_in_plane }
import ./draft { Draft, end_of_section, skip }
import ./grid { Grid, Label, Level, Point, Region }
import ./hash
import ./neighbors
import ./reader { masked_label, taken_by }
import ./rows { Marks, lanes, row_of }
import ./symmetry { Mask }
import ./tier { Tier, split_below, unsplit }

// The descriptions of some bricks, one after another.
pub type Packer {
  // How often each of their tokens comes up.
  pub readonly tally: Tally,
  labels: List<Label> = [],
  tokens: List<Token> = [],
  arrivals: List<Label> = [],
  // Where each brick starts in those lists, and then where the last one ends.
  starts: List<Start>,
}

data Start { label: Size, token: Size, arrival: Size }

pub fn Packer.new() -> Packer {
  Packer { tally: Tally.new(), starts: [Start { label: 0, token: 0, arrival: 0 }] }
}

// Gives back the lists' spare room, for the next batch to grow into.
pub fn Packer.shrink(edit self) {
  @tokens.shrink_to_fit()
  @arrivals.shrink_to_fit()
}

pub fn Packer.brick_count(self) -> Size { @starts.size - 1 }

pub fn Packer.draft(self, brick: Size) -> Draft {
  (start, end) = (@starts[brick], @starts[brick + 1])
  Draft {
    labels: @labels[start.label..end.label],
    tokens: @tokens[start.token..end.token],
    arrivals: @arrivals[start.arrival..end.arrival],
  }
}

// Adds the brick that's in a region of a grid.
internal fn Packer.add(edit self, whole: Grid, region: Region) {
  proved require whole.shape.contains(region) and region.shape.is_brick()
  claim terminates

  // The brick's list names exactly the labels inside it, in rising order.
  claim (old @labels).is_prefix_of(@labels) and draft.is_rising(@labels[old @labels.size..])
  claim every label: Label {
    @labels[old @labels.size..].has(label) == whole.has_label(region, label)
  }

  // A brick that's all one label lists just that, and has no description.
  claim every label: Label {
    if whole.is_all(region, label) {
      @labels == old @labels + [label] and @tokens == old @tokens and @arrivals == old @arrivals
    }
  }

  // Much of a scan is bare asphalt, which needs no pyramid.
  if whole.sole_label(region) is some(label) {
    proof grid.uniform_region_has_one_label(whole, region, label)
    @add_uniform(label)
  } else {
    (first_token, first_arrival) = (@tokens.size, @arrivals.size)
    @describe(whole, region)
    @tally.count(@tokens[first_token..])
    @labels.extend(list_labels(@arrivals[first_arrival..]))
    @end_brick()
  }
}

// Adds a brick that's all one label.
pub fn Packer.add_uniform(edit self, label: Label) {
  @labels.push(label)
  @end_brick()
}

inline fn Packer.end_brick(edit self) {
  @starts.push(Start { label: @labels.size, token: @tokens.size, arrival: @arrivals.size })
}

fn Packer.describe(edit self, whole: Grid, region: Region) {
  proved require whole.shape.contains(region) and 1 < region.shape.longest() <= 64
  claim (old @arrivals).is_prefix_of(@arrivals)
  claim every label: Label {
    @arrivals[old @arrivals.size..].has(label) == whole.has_label(region, label)
  } by {
    window_has_region(whole, region, label)
  }

  window = Window.of(whole.shape, region)
  if window.sides.are_whole_rows() {
    prove window.padded() == window
    @describe_cells(whole.cells, window)
  } else {
    var cells = window.sides.new_cube()
    padded = Window.in_cube(window.sides, window.sides.cube(), 0)
    padded.paste(edit cells, whole.cells, window)
    padded.pad_to_even(edit cells)
    @describe_cells(cells, padded)
  }
}

// Describes a brick's own cells, with the code for the side of their parents' cube.
fn Packer.describe_cells(edit self, cells: [Label], fine: Window) {
  proved require fine.sides.cube() > 1 and fine.padded().fits(cells.size)
  claim have_arrived(old @arrivals, @arrivals, cells, fine)

  side = fine.sides.cube() / 2
  var splits = List.filled(side * side * side + lanes, unsplit)
  match side {
    1 => @describe_level<1>(cells, fine, [], 1, edit splits)
    2 => @describe_level<2>(cells, fine, [], 1, edit splits)
    4 => @describe_level<4>(cells, fine, [], 1, edit splits)
    8 => @describe_level<8>(cells, fine, [], 1, edit splits)
    16 => @describe_level<16>(cells, fine, [], 1, edit splits)
    else => @describe_level<32>(cells, fine, [], 1, edit splits)
  }
}

// Builds the pyramid above some cells, and describes it down to them. `below` has their own splits,
// unless they're at level 0. It leaves their parents' in `all_splits`.
simd fn Packer.describe_level<side>(
  edit self,
  cells: [Label],
  fine: Window,
  below: [Mask],
  level: Level,
  edit all_splits: [Mask],
) {
  require fine.sides.are_under(side)
  proved require fine.padded().fits(cells.size)
  claim have_arrived(old @arrivals, @arrivals, cells, fine)

  // A cell is split exactly if its children's labels differ, or one of them is split.
  claim every number in 0..side * side * side {
    if cube.is_in_row<side>(fine.sides.halved(), number) {
      children = fine.family<side>(cells, number)
      (all_splits[number] != unsplit)
        == ((any child in children { child != children[0] })
          or (level > 1 and tier.has_split_child<side>(below, fine.sides.halved(), number)))
    }
  }

  sides = fine.sides.halved()
  edit splits = all_splits[..side * side * side + lanes]
  var voted = Tier.new<side>()
  var above = cube.each_cell<side / 2, Mask>(unsplit)
  voted.vote(edit splits, cells, fine)
  if level > 1 { tier.inherit_splits<side>(edit splits, sides, below) }

  prove every number in 0..side * side * side {
    if is_cell<side>(sides, number) { cube.is_in_row<side>(sides, number) }
  }

  @describe_parents<side>(edit voted.labels, sides, splits, level, edit above)
  prove has_votes(voted, splits, cells, fine)
  spec inherited = @arrivals

  // The masks come first, but an odd cell's isn't known until its children have been looked at.
  var section = Section.new<side>(), numbers = cube.each_cell<side, u16>(0)
  section.find_quick_masks(voted, splits, above, cells, fine)
  first_mask = @tokens.size
  @tokens.grow_by(section.open.count(), 0)
  odd_count = section.odd.list(edit numbers)
  @patch_odd_cells<side>(
    edit section.takers,
    numbers[..odd_count],
    section.faces,
    voted.labels,
    proof_only(splits),
    cells,
    fine,
    level,
  )
  proof level_has_arrived(voted, splits, cells, fine, old @arrivals, inherited, @arrivals)

  open_count = section.open.list(edit numbers)
  edit added = @tokens[first_mask..first_mask + open_count]
  for i, number in numbers[..open_count] {
    added[i] = mask_token(level, section.faces[number], section.takers[number])

    // A uniform cell gets symbol 0, which is the only one that doesn't split it.
    prove if splits[number] == unsplit { added[i] % 256 == 0 }
  }
}

// Describes the levels down to one that has just been voted on, and leaves their splits in `above`.
inline fn Packer.describe_parents<side>(
  edit self,
  edit labels: cube.Labels<side>,
  sides: Sides,
  splits: [Mask],
  level: Level,
  edit above: [Mask],
) {
  require sides.cube() == side
  claim every number in 0..side * side * side {
    if is_cell<side>(sides, number) {
      labels[margin<side>() + number] == (old labels)[margin<side>() + number]
    }
  }

  claim (old @arrivals).is_prefix_of(@arrivals)
  claim every label: Label {
    @arrivals[old @arrivals.size..].has(label) == has_label<side>(labels, sides, label)
  }

  if side == 1 {
    @arrivals.push(labels[margin<side>()])
    above[0] = split_below
  } else {
    window = Window.in_cube(sides, side, margin<side>())
    if not sides.are_even() { window.pad_to_even(edit labels) }

    prove if sides.are_even() { window.padded() == window }
    @describe_level<side / 2>(labels, window, splits, level + 1, edit above)
  }
}

// What's known of a level's cells while its section is written. A cell is open if it gets a mask. A
// split cell is odd unless its vote says all there is to say.
data Section<side> {
  faces: [u8; side * side * side + lanes],
  takers: [Mask; side * side * side + lanes],
  open: Marks<side>,
  odd: Marks<side>,
}

inline fn Section.new<side>() -> Section<side> {
  Section<side> {
    faces: cube.each_cell<side, u8>(0),
    takers: cube.each_cell<side, Mask>(unsplit),
    open: Marks.new<side>(),
    odd: Marks.new<side>(),
  }
}

inline fn Section.find_quick_masks<side>(
  edit self,
  voted: Tier<side>,
  splits: [Mask],
  above: [Mask],
  cells: [Label],
  fine: Window,
) {
  proved require has_votes(voted, splits, cells, fine)
    and above.size == side * side * side / 8 + lanes
  proved require @spares_uniform_cells(splits) and every empty in @faces { empty == 0 }
  claim @is_found(voted, splits, cells, fine, side * side * side)

  sides = fine.sides.halved()
  neighbors.mark_inner_faces<side>(edit @faces, sides)
  for z in 0..plane_count<side>(sides) {
    invariant @is_found(voted, splits, cells, fine, z * max(side * side, lanes))

    for row in 0..rows_in_plane<side>(sides) {
      @find_in_row(voted, splits, above, cells, fine, z * side * side + row * lanes)
    }
  }
}

inline fn Section.find_in_row<side>(
  edit self,
  voted: Tier<side>,
  splits: [Mask],
  above: [Mask],
  cells: [Label],
  fine: Window,
  first: Size,
) {
  proved require has_votes(voted, splits, cells, fine)
    and above.size == side * side * side / 8 + lanes
  proved require cube.is_row<side>(fine.sides.halved(), first)
  proved require @is_found(voted, splits, cells, fine, first)
  claim @is_found(voted, splits, cells, fine, first + lanes)

  fine.prefetch<side>(cells, first, 1, 1)
  seen = neighbors.open_faces<side>(voted.labels, @faces, above, first)
  others = neighbors.labels_across<side>(voted.labels, seen, first)
  split = rows.load_bytes(splits, first)
  rivals = rows.load(voted.rivals, first)
  taken = row_of(lane => quick_mask(split[lane], rivals[lane], others[lane], seen[lane]))
  prove every number in first..first + lanes {
    neighbors.are_inner<side>(fine.sides.halved(), number, u8.wrap(seen[number - first]))
      and (taken[number - first] != split[number - first]
        or is_told<side>(voted.labels, [], cells, fine, number))
  } by {
    quick_mask_tells(voted, splits, cells, fine, number, @faces[number], seen[number - first])
  }

  rows.store_bytes(edit @faces, first, seen)
  rows.store_bytes(edit @takers, first, taken)
  @open.set_row(first, lane => seen[lane] != 0)
  @odd.set_row(first, lane => taken[lane] != split[lane])
}

// Works out each odd cell's mask, and adds the section's patches.
inline fn Packer.patch_odd_cells<side>(
  edit self,
  edit takers: [Mask],
  odd: [u16],
  faces: [u8],
  labels: cube.Labels<side>,
  splits: ProofOnly<List<Mask>>,
  cells: [Label],
  fine: Window,
  level: Level,
) {
  // A uniform cell gets no patch.
  proved require every number in odd { splits.get(number) != unsplit }
  proved require every number, open in faces {
    neighbors.are_inner<side>(fine.sides.halved(), number, open)
  }

  proved require fine.padded().fits(cells.size) and fine.sides.are_under(side)
  claim every number, mask in takers {
    splits.get(number) != unsplit or mask == (old takers)[number]
  }

  claim are_patched<side>(old @arrivals, @arrivals, labels, cells, fine, odd)

  var previous = u16(0)
  for done, number in odd {
    // The children of the cells so far have labels that are a parent's, or have just arrived.
    invariant are_patched<side>(old @arrivals, @arrivals, labels, cells, fine, odd[..done])

    spec earlier = @arrivals
    children = fine.children<side>(cells, number)
    across = neighbors.label_across<side>(labels, faces[number], number)
    present = fine.sides.children_of(position<side>(number))
    (mask, rest) = full_mask(children, labels[margin<side>() + number], across, present)
    takers[number] = mask
    @add_patches(level, number - previous, children, rest)
    previous = number
    proof {
      patches_tell<side>(labels, cells, fine, number, faces[number], rest)
      one_more_is_patched<side>(
        old @arrivals,
        earlier,
        patch_arrivals(children, rest),
        labels,
        cells,
        fine,
        odd[..done],
        number,
      )
    }
  }

  @tokens.push(token(gap_context(level), end_of_section))
}

// Returns a cell's split if that says all there is to say about its children, and otherwise no
// mask.
inline fn quick_mask(split: u32, rival: Label, across: Label, faces: u32) -> u32 {
  spec mask = u8.wrap(split)
  claim every children: [Label; 8] {
    every own: Label {
      if result == split
          and tier.is_vote(children, own, rival, taken_by(mask))
          and (faces == 0 or across != own) {
        every child in 0..8 { masked_label(own, across, mask, child) == children[child] }
      }
    }
  }

  is_told = (rival == across) | (split == split_below)
  if is_told & (faces != 0) { split } else { unsplit }
}

// Returns a cell's mask, and those of the children that are present whose labels it gets wrong.
inline fn full_mask(
  children: [Label; 8],
  own: Label,
  across: Label,
  present: Mask,
) -> (Mask, Mask) {
  claim if children.has(own) {
    every child in 0..8 {
      has_bit(result.1, child)
        == (has_bit(present, child)
          and masked_label(own, across, result.0, child) != children[child])
    }
  }

  claim every child in 0..8 {
    has_bit(result.1, child)
      == (has_bit(present, child) and children[child] != own and children[child] != across)
  }

  // A cell with no open face gets no mask, so it mustn't need one.
  claim if across == own { result.0 == unsplit }

  heirs = having(children, own)
  takers = having(children, across) & ~heirs
  (takers, present & ~(heirs | takers))
}

// Gives a cell a patch for each label among some of its children. If there are none, an empty patch
// says that it's split.
inline fn Packer.add_patches(
  edit self,
  level: Level,
  first_gap: u16,
  children: [Label; 8],
  wanted: Mask,
) {
  claim terminates
  claim @arrivals == old @arrivals + patch_arrivals(children, wanted)

  // Read as the format says, they give the wanted children their labels, and touch nothing else.
  claim (old @tokens).is_prefix_of(@tokens) and (old @arrivals).is_prefix_of(@arrivals)
  claim every distance: Size {
    every child in 0..8 {
      patched_label(
        level,
        @tokens[old @tokens.size..],
        @arrivals[old @arrivals.size..],
        distance,
        child,
      ) == if distance == first_gap and has_bit(wanted, child) { children[child] } else { none }
    }
  } by {
    patches_read_back(level, first_gap, children, wanted, distance, child)
  }

  spec tokens = @tokens + patch_tokens(level, first_gap, children, wanted)
  spec arrivals = @arrivals + patch_arrivals(children, wanted)
  var rest = wanted, gap = first_gap
  while gap >= skip {
    invariant @tokens + patch_tokens(level, gap, children, rest) == tokens

    @tokens.push(token(gap_context(level), skip))
    gap -= skip
  }

  loop {
    invariant gap < skip and @tokens + patch_tokens(level, gap, children, rest) == tokens
    invariant @arrivals + patch_arrivals(children, rest) == arrivals
    decreases rest

    (label, taken) = first_patch(children, rest)
    @tokens.extend([token(gap_context(level), u8(gap)), token(patch_context(level), taken)])
    if taken != 0 { @arrivals.push(label) }
    gap = 0
    rest &= ~taken
    if rest == 0 { break }
  }

  prove @tokens == tokens and @arrivals == arrivals
  prove @tokens[old @tokens.size..] == patch_tokens(level, first_gap, children, wanted)
  prove @arrivals[old @arrivals.size..] == patch_arrivals(children, wanted)
}

// Returns the label of the first of some children, and all of those that have it.
inline fn first_patch(children: [Label; 8], wanted: Mask) -> (Label, Mask) {
  claim every child in 0..8 {
    has_bit(result.1, child) == (has_bit(wanted, child) and children[child] == result.0)
  }

  claim if wanted == 0 { result.1 == 0 } else { wanted & ~result.1 < wanted }

  label = children[wanted.trailing_zeros() % 8]
  taken = having(children, label) & wanted
  (label, taken)
}

inline fn having(children: [Label; 8], label: Label) -> Mask {
  claim every child in 0..8 { has_bit(result, child) == (children[child] == label) }

  var found = u32(0)
  for child in 0..8 {
    found |= if children[child] == label { u32(1) << child } else { 0 }
  }

  u8.wrap(found)
}

// Every other label in the pyramid is a copy of one of these, and each of these won a vote among
// the brick's cells. So this lists them all, and no others, without another look at the cells.
fn list_labels(arrivals: [Label]) -> List<Label> {
  claim draft.is_rising(result)
  claim every label: Label { result.has(label) == arrivals.has(label) }

  // Most of them are repeats, and a small cache keeps those out of the sort.
  var found = copy arrivals, count = 1, recent = [arrivals[0]; 64]
  for at in 1..arrivals.size {
    invariant 0 < count <= at and found.size == arrivals.size
    invariant every other: Label { found[..count].has(other) == arrivals[..at].has(other) }
    invariant every other in recent { arrivals[..at].has(other) }

    label = arrivals[at]
    edit slot = recent[hash.spread(label) >> 26]
    found[count] = label
    count += Int(slot != label)
    prove arrivals[..at + 1] == arrivals[..at] + [label]
    slot = label
  }

  found.truncate(count)
  found.sort_by_int(label => label)
  found.dedup()
  found
}
