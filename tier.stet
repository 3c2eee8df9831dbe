// Builds the levels of a brick's pyramid for the packer, a row of cells at a time.

import ./grid { Label }
import ./pyramid
import ./rows { Frame, Offset, Row, Window, join, lanes, load, margin, row_of }
import ./symmetry { Mask }

// These two stand in for masks that never come up, since some child always has its parent's label.
// The first is a cell that's all one label, and the second is mixed though its children agree.
pub const unsplit: Mask = 0
pub const split_below: Mask = 0xff

// One level above 0. Its lists are kept from one brick to the next.
pub type Tier {
  pub readonly frame: Frame,
  // These start after a margin.
  pub readonly labels: List<Label>,
  // If a cell's children have just two labels, this is the one that lost. Otherwise it's its own.
  pub readonly rivals: List<Label>,
  // The children that have the rival's label. With more labels, it's only sure to be neither of the
  // masks above.
  pub readonly splits: List<Mask>,
}

// Returns a tier with room for a frame, or for any smaller one.
pub fn Tier.new(frame: Frame) -> Tier {
  Tier {
    frame,
    labels: List.filled(frame.size() + 2 * margin, 0),
    rivals: List.filled(frame.size(), 0),
    splits: List.filled(frame.size() + margin, unsplit),
  }
}

// Gives each cell the majority label of its children, which are in a window on `cells`. That list
// has to go on for 32 cells from the start of each row that's read.
pub simd fn Tier.vote(edit self, frame: Frame, cells: [Label], fine: Window, edit unsure: [u16]) {
  @frame = frame
  var count: Size = 0
  frame.each_row((x, y, z) => {
    at = frame.index(x, y, z)
    ahead = fine.index(2 * x, 2 * y, 2 * z + 2)
    for line in 0..2 {
      cells.prefetch(ahead + 16 * line + 15)
      cells.prefetch(ahead + fine.row + 16 * line + 15)
      cells.prefetch(ahead + fine.plane + 16 * line + 15)
      cells.prefetch(ahead + fine.plane + fine.row + 16 * line + 15)
    }

    votes = Votes.among(children_in_row(cells, fine, x, y, z))
    splits = join(frame.sides.x - x, votes.splits, [0; lanes])
    rows.store(edit @labels, margin + at, votes.winners)
    rows.store(edit @rivals, at, votes.rivals)
    rows.store_bytes(edit @splits, at, splits)
    count = rows.pick(edit unsure, count, at, lane => splits[lane] >= is_unsure)
  })

  for at in unsure[..count] {
    (x, y, z) = frame.position(at)
    winner = pyramid.majority(fine.children(cells, x, y, z))
    @labels[margin + at] = winner
    @rivals[at] = winner
  }
}

// Does for a row of cells what `Window.children` does for one.
inline fn children_in_row(
  cells: [Label],
  fine: Window,
  x: Offset,
  y: Offset,
  z: Offset,
) -> [Row; 8] {
  first = fine.index(2 * x, 2 * y, 2 * z)
  across = if 2 * y + 1 < fine.sides.y { fine.row } else { 0 }
  up = if 2 * z + 1 < fine.sides.z { fine.plane } else { 0 }
  starts = [first, first + across, first + up, first + up + across]
  var children = [[Label(0); lanes]; 8]
  for pair in 0..4 {
    both = cells[starts[pair]..starts[pair] + 2 * lanes]
    near = row_of(lane => both[2 * lane])
    children[2 * pair] = near
    children[2 * pair + 1] = join(fine.sides.x / 2 - x, row_of(lane => both[2 * lane + 1]), near)
  }

  children
}

// A lane of `splits` has a mask in its low byte, and this bit if its winner may be wrong.
const is_unsure: u32 = 1 << 8

data Votes { winners: Row, rivals: Row, splits: Row }

// Nearly all families have at most two labels, so each child is only compared with the first and
// with one rival. The first wins if it has four votes, whatever the others have.
inline fn Votes.among(children: [Row; 8]) -> Votes {
  // A lane of the tally has a mask of the children that differ from the first, and above it a
  // count.
  first = children[0]
  var other = first, tally = [u32(0); lanes], third = [u32(0); lanes]
  for child in 1..8 {
    for lane in 0..lanes {
      differs = children[child][lane] != first[lane]
      other[lane] = if differs { children[child][lane] } else { other[lane] }
      tally[lane] = if differs { tally[lane] +% (256 + (u32(1) << child)) } else { tally[lane] }
    }
  }

  for child in 1..7 {
    for lane in 0..lanes {
      label = children[child][lane]
      third[lane] |= if label != first[lane] { label ^ other[lane] } else { 0 }
    }
  }

  var votes = Votes { winners: first, rivals: first, splits: first }
  for lane in 0..lanes {
    has_lost = tally[lane] >= 5 * 256
    mask = tally[lane] & 0xff
    votes.winners[lane] = if has_lost { other[lane] } else { first[lane] }
    votes.rivals[lane] = if has_lost | (third[lane] != 0) { first[lane] } else { other[lane] }
    flip = if third[lane] != 0 { is_unsure } else { 0xff }
    votes.splits[lane] = if has_lost { mask ^ flip } else { mask }
  }

  votes
}

// A cell whose children agree is still mixed if one of them is. Otherwise a chip that lost the vote
// below would never be reached.
pub simd fn Tier.inherit_splits(edit self, below: Tier) {
  (frame, fine) = (@frame, below.frame)
  frame.each_row((x, y, z) => {
    var either = [u8(0); 2 * lanes]
    for pair in 0..4 {
      start = fine.index(
        2 * x,
        min(2 * y + pair % 2, fine.sides.y - 1),
        min(2 * z + pair / 2, fine.sides.z - 1),
      )
      both = below.splits[start..start + 2 * lanes]
      for k in 0..2 * lanes { either[k] |= both[k] }
    }

    at = frame.index(x, y, z)
    own = rows.load_bytes(@splits, at)
    mixed = row_of(lane => u32(either[2 * lane] | either[2 * lane + 1]))
    splits = row_of(lane => if (own[lane] == unsplit) & (mixed[lane] != 0) {
      split_below
    } else {
      own[lane]
    })

    rows.store_bytes(edit @splits, at, join(frame.sides.x - x, splits, own))
  })
}
