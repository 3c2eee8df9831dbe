// Describes bricks from coarse to fine. A cell is split only if it's mixed.

import ./codebook { Tally, Token, gap_context, mask_context, patch_context, token }
import ./cube { Window, each_row, margin, position }
import ./draft { Draft, Patch, Section, end_of_section, skip }
import ./grid { Grid, Label, Level, Region }
import ./neighbors
import ./rows { lanes, row_of }
import ./symmetry { Mask }
import ./tier { Tier, split_below, unsplit }

pub type Packer {
  // The tokens that all of its bricks will take.
  pub readonly tally: Tally,
  // The description of the brick that it's working on.
  top: Label = 0,
  sections: List<Section> = [],
  masks: List<Token> = [],
  patches: List<Patch> = [],
}

pub fn Packer.new() -> Packer { Packer { tally: Tally.new() } }

// Describes the brick that's in a region of a grid.
pub fn Packer.describe(edit self, whole: Grid, region: Region) -> Draft {
  // Much of a scan is bare asphalt, which needs no pyramid.
  if whole.sole_label(region) is some(label) { return Draft.uniform(label) }

  @sections.clear()
  @masks.clear()
  @patches.clear()
  window = Window.of(whole.shape, region)
  side = window.sides.cube()
  var splits = List.filled(side * side * side / 8 + lanes, unsplit)
  if window.sides.fill(side) {
    @describe_above(whole.cells, window, [], 1, edit splits)
  } else {
    var cells = window.sides.new_cube()
    padded = Window.in_cube(window.sides, side, 0)
    padded.paste(edit cells, whole.cells, window)
    padded.pad_to_even(edit cells)
    @describe_above(cells, padded, [], 1, edit splits)
  }

  Draft {
    labels: labels_of(@top, @patches),
    top: @top,
    sections: copy @sections,
    masks: copy @masks,
    patches: copy @patches,
  }
}

// Builds the pyramid above some cells, and describes it down to them. `below` has their own splits,
// unless they're at level 0. It leaves their parents' in `splits`.
fn Packer.describe_above(
  edit self,
  cells: [Label],
  fine: Window,
  below: [Mask],
  level: Level,
  edit splits: [Mask],
) {
  match fine.sides.cube() / 2 {
    1 => @describe_level<1>(cells, fine, below, level, edit splits)
    2 => @describe_level<2>(cells, fine, below, level, edit splits)
    4 => @describe_level<4>(cells, fine, below, level, edit splits)
    8 => @describe_level<8>(cells, fine, below, level, edit splits)
    16 => @describe_level<16>(cells, fine, below, level, edit splits)
    else => @describe_level<32>(cells, fine, below, level, edit splits)
  }
}

simd fn Packer.describe_level<side>(
  edit self,
  cells: [Label],
  fine: Window,
  below: [Mask],
  level: Level,
  edit all_splits: [Mask],
) {
  sides = fine.sides.halved()
  edit splits = all_splits[..side * side * side + lanes]
  var voted = Tier.new<side>()
  var open = cube.each_cell<side, u16>(0)
  var odd = cube.each_cell<side, u16>(0)
  var above = cube.each_cell<side / 2, Mask>(unsplit)
  voted.vote(edit splits, cells, fine, edit odd)
  if level > 1 { tier.inherit_splits<side>(edit splits, sides, below) }

  if side == 1 {
    @top = voted.labels[margin<side>()]
    above[0] = split_below
  } else {
    window = Window.in_cube(sides, side, margin<side>())
    if not sides.are_even() { window.pad_to_even(edit voted.labels) }
    @describe_above(voted.labels, window, splits, level + 1, edit above)
  }

  // A cell is open if it gets a mask. A split cell is odd unless its mask says all there is to say.
  var faces = cube.each_cell<side, u8>(0)
  var takers = cube.each_cell<side, Mask>(unsplit)
  var open_count: Size = 0
  var odd_count: Size = 0
  neighbors.mark_inner_faces<side>(edit faces, sides)
  each_row<side>(sides, number => {
    seen = neighbors.open_faces<side>(voted.labels, faces, above, number)
    others = neighbors.labels_across<side>(voted.labels, seen, number)
    split = rows.load_bytes(splits, number)
    rivals = rows.load(voted.rivals, number)
    taken = row_of(lane => {
      is_told = (rivals[lane] == others[lane]) | (split[lane] == split_below)
      if is_told & (seen[lane] != 0) { split[lane] } else { unsplit }
    })

    rows.store_bytes(edit faces, number, seen)
    rows.store_bytes(edit takers, number, taken)
    open_count = rows.pick(edit open, open_count, number, lane => seen[lane] != 0)
    odd_count = rows.pick(edit odd, odd_count, number, lane => taken[lane] != split[lane])
  })

  before = @patches.size
  var previous = u16(0)
  for number in odd[..odd_count] {
    at = position<side>(number)
    children = fine.children(cells, at)
    heirs = having(children, voted.labels[margin<side>() + number])
    takers[number] =
      having(children, neighbors.label_across<side>(voted.labels, faces[number], number)) & ~heirs
    @add_patches(
      level,
      number - previous,
      children,
      fine.sides.children_of(at) & ~(heirs | takers[number]),
    )
    previous = number
  }

  @tally.count(token(gap_context(level), end_of_section))
  @add_masks(level, open[..open_count], faces, takers)
  @sections.push(Section { level, masks: open_count, patches: @patches.size - before })
}

// Gives a cell a patch for each label among some of its children, or an empty one if there are
// none.
inline fn Packer.add_patches(
  edit self,
  level: Level,
  first_gap: u16,
  children: [Label; 8],
  wanted: Mask,
) {
  var rest = wanted, gap = first_gap
  @tally.count(token(gap_context(level), skip), gap / skip)
  loop {
    label = children[rest.trailing_zeros() % 8]
    patch = Patch { gap, children: having(children, label) & rest, label }
    @tally.count(token(gap_context(level), u8(gap % skip)))
    @tally.count(token(patch_context(level), patch.children))
    @patches.push(patch)
    gap = 0
    rest &= ~patch.children
    if rest == 0 { break }
  }
}

inline fn having(children: [Label; 8], label: Label) -> Mask {
  var found = u32(0)
  for child in 0..8 {
    found |= if children[child] == label { u32(1) << child } else { 0 }
  }

  u8.wrap(found)
}

fn Packer.add_masks(edit self, level: Level, open: [u16], faces: [u8], takers: [Mask]) {
  before = @masks.size
  @masks.grow_by(open.size, 0)
  edit added = @masks[before..]
  for i, number in open {
    seen = faces[number]
    mask = token(mask_context(level, symmetry.class_of(seen)), symmetry.posed(seen, takers[number]))
    @tally.count(mask)
    added[i] = mask
  }
}

// Every other label in the pyramid is a copy of one of these, and each of these won a vote among
// the brick's cells. So this lists them all, and no others, without another look at the cells.
fn labels_of(top: Label, patches: [Patch]) -> List<Label> {
  // Most patches repeat a label, and a small cache keeps those out of the sort.
  var labels = List.filled(patches.size + 1, top), count = 1, recent = [top; 64]
  for patch in patches {
    edit slot = recent[(patch.label *% 0x9e37_79b9) >> 26]
    labels[count] = patch.label
    count += Int(slot != patch.label)
    slot = patch.label
  }

  labels.truncate(count)
  labels.sort_by_int(label => label)
  labels.dedup()
  copy labels[..]
}
