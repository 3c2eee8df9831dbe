// Describes bricks from coarse to fine. A cell is split only if it's mixed.

import ./codebook { Tally, Token, gap_context, mask_context, patch_context, token }
import ./draft { Draft, Patch, Section, end_of_section, skip }
import ./grid { Grid, Label, Level, Point, Region, Shape }
import ./neighbors { Above, Neighbors }
import ./rows { Frame, Window, lanes, margin, row_of }
import ./symmetry { Mask }
import ./tier { Tier, split_below, unsplit }

// The room that's needed to describe a brick, which is kept from one to the next.
pub type Packer {
  // These run from level 1 up.
  tiers: List<Tier>,
  notes: Notes,
}

// What's been worked out for the level that's being described.
type Notes {
  // For each cell, its faces, the label across them, and the children that take that label.
  faces: List<u8>,
  others: List<Label>,
  takers: List<Mask>,
  // The cells that get masks, and those that may need patches.
  open: List<u16>,
  odd: List<u16>,
  // The brick's description so far.
  masks: List<Token>,
  patches: List<Patch>,
}

// Returns a packer for bricks of up to a given shape.
pub fn Packer.new(largest: Shape) -> Packer {
  size = Frame.of(largest, 1).size()
  Packer {
    tiers: List.filled_by(largest.top_level(), below => Tier.new(Frame.of(largest, below + 1))),
    notes: Notes {
      faces: List.filled(size, 0),
      others: List.filled(size, 0),
      takers: List.filled(size, 0),
      open: List.filled(size, 0),
      odd: List.filled(size, 0),
      masks: [],
      patches: [],
    },
  }
}

// Describes the brick that's in a region of a grid, and counts the tokens that it will take.
pub fn Packer.describe(edit self, whole: Grid, region: Region, edit tally: Tally) -> Draft {
  // Much of a scan is bare asphalt, which needs no pyramid.
  if whole.sole_label(region) is some(label) { return Draft.uniform(label) }

  shape = region.shape
  window = Window.of(whole.shape, region)
  if window.index(shape.x, shape.y - 1, shape.z - 1) + 2 * lanes <= whole.cells.size {
    return @describe_mixed(whole.cells, window, shape, edit tally)
  }

  // Rows are read in whole vectors, which would run past the end of the grid.
  padded = whole.crop(region).cells + List.filled(2 * lanes, Label(0))
  @describe_mixed(padded, Window.whole(shape), shape, edit tally)
}

fn Packer.describe_mixed(
  edit self,
  cells: [Label],
  window: Window,
  shape: Shape,
  edit tally: Tally,
) -> Draft {
  top_level = shape.top_level()
  @tiers[0].vote(Frame.of(shape, 1), cells, window, edit @notes.odd)
  for level in 1..top_level {
    @tiers.edit_two(level - 1, level, (below, tier) => {
      tier.vote(Frame.of(shape, level + 1), below.labels, below.frame.window(), edit @notes.odd)
      tier.inherit_splits(below)
    })
  }

  @notes.masks.clear()
  @notes.patches.clear()
  var sections = List<Section>()
  sections.reserve_exact(top_level)
  for level in reverse 1..=top_level {
    tier = @tiers[level - 1]
    above = if level == top_level {
      Above.top(tier.frame)
    } else {
      Above { frame: @tiers[level].frame, splits: @tiers[level].splits }
    }

    (open, odd) = @notes.survey(tier, above)
    patches = if level == 1 {
      @notes.add_patches(level, odd, tier, cells, window, edit tally)
    } else {
      below = @tiers[level - 2]
      @notes.add_patches(level, odd, tier, below.labels, below.frame.window(), edit tally)
    }

    @notes.add_masks(level, open, edit tally)
    sections.push(Section { level, masks: open, patches })
  }

  top = @tiers[top_level - 1].labels[margin]
  labels = labels_of(top, @notes.patches)
  Draft { labels, top, sections, masks: copy @notes.masks, patches: copy @notes.patches }
}

// Lists the open cells and the odd ones, and returns how many there are of each. A split cell is
// odd unless its mask says all that there is to say.
simd fn Notes.survey(edit self, tier: Tier, above: Above) -> (Size, Size) {
  frame = tier.frame
  var open: Size = 0, odd: Size = 0
  frame.each_row((x, y, z) => {
    at = frame.index(x, y, z)
    seen = Neighbors.of(tier.labels, frame, x, y, z)
    faces = above.open_faces(seen.faces, frame, x, y, z)
    splits = rows.load_bytes(tier.splits, at)
    rivals = rows.load(tier.rivals, at)
    takers = row_of(lane => {
      is_told = (rivals[lane] == seen.other[lane]) | (splits[lane] == split_below)
      if is_told & (faces[lane] != 0) { splits[lane] } else { unsplit }
    })

    rows.store_bytes(edit @faces, at, faces)
    rows.store(edit @others, at, seen.other)
    rows.store_bytes(edit @takers, at, takers)
    open = rows.pick(edit @open, open, at, lane => faces[lane] != 0)
    odd = rows.pick(edit @odd, odd, at, lane => takers[lane] != splits[lane])
  })

  (open, odd)
}

// Looks at each odd cell's children, to finish its mask and give it patches. Returns how many.
simd fn Notes.add_patches(
  edit self,
  level: Level,
  odd: Size,
  tier: Tier,
  cells: [Label],
  fine: Window,
  edit tally: Tally,
) -> Size {
  before = @patches.size
  var previous = u16(0)
  for at in @odd[..odd] {
    (x, y, z) = tier.frame.position(at)
    children = fine.children(cells, x, y, z)
    heirs = having(children, tier.labels[margin + at])
    takers = having(children, @others[at]) & ~heirs
    @takers[at] = takers

    var rest = fine.sides.children_of(x, y, z) & ~(heirs | takers)
    loop {
      label = children[rest.trailing_zeros() % 8]
      patch = Patch { gap: at - previous, children: having(children, label) & rest, label }
      if patch.gap >= skip {
        tally.count(token(gap_context(level), skip), patch.gap / skip)
      }

      tally.count(token(gap_context(level), u8(patch.gap % skip)))
      tally.count(token(patch_context(level), patch.children))
      @patches.push(patch)
      previous = at
      rest &= ~patch.children
      if rest == 0 { break }
    }
  }

  tally.count(token(gap_context(level), end_of_section))
  @patches.size - before
}

inline fn having(children: [Label; 8], label: Label) -> Mask {
  var found = u32(0)
  for child in 0..8 {
    found |= if children[child] == label { u32(1) << child } else { 0 }
  }

  u8.wrap(found)
}

fn Notes.add_masks(edit self, level: Level, open: Size, edit tally: Tally) {
  before = @masks.size
  @masks.grow_by(open, 0)
  edit added = @masks[before..]
  for i, at in @open[..open] {
    faces = @faces[at]
    mask = token(mask_context(level, symmetry.class_of(faces)), symmetry.posed(faces, @takers[at]))
    tally.count(mask)
    added[i] = mask
  }
}

// Every other label in the pyramid is a copy of one of these, and each of these won a vote among
// the brick's cells. So this lists them all, and no others, without another look at the cells.
fn labels_of(top: Label, patches: [Patch]) -> List<Label> {
  // Most patches repeat a label, and a small cache keeps those out of the sort.
  var labels = List.filled(patches.size + 1, top), count = 1, recent = [top; 64]
  for patch in patches {
    edit slot = recent[(patch.label *% 0x9e37_79b9) >> 26]
    labels[count] = patch.label
    count += Int(slot != patch.label)
    slot = patch.label
  }

  labels.truncate(count)
  labels.sort_by_int(label => label)
  labels.dedup()
  copy labels[..]
}
