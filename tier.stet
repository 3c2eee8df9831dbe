// Builds the levels of a brick's pyramid for the packer, a row of cells at a time.

part proofs/tier

import masks
import ./cube { Sides, Window, is_in_row, is_row, margin, plane_count, rows_in_plane }
import ./grid { Label }
import ./pyramid
import ./rows { Marks, Row, lanes, row_of }
import ./symmetry { Mask }

// These two stand in for masks that never come up, since some child always has its parent's label.
// The first is a cell that's all one label, and the second is mixed though its children agree.
pub const unsplit: Mask = 0
pub const split_below: Mask = 0xff

// One level above 0, in its cube.
pub data Tier<side> {
  // These start after a margin.
  labels: cube.Labels<side>,
  // If a cell's children have just two labels, this is the one that lost. Otherwise it's its own.
  rivals: [Label; side * side * side + lanes],
}

pub inline fn Tier.new<side>() -> Tier<side> {
  Tier<side> { labels: cube.labels<side>(), rivals: cube.each_cell<side, Label>(0) }
}

// What a vote says of a cell, given its children.
pub spec fn is_vote(children: [Label; 8], winner: Label, rival: Label, split: Mask) -> Bool {
  opaque

  pyramid.is_majority(children, winner)
    and is_split_of(children, split)
    and (rival == winner or every child in 0..8 {
      children[child] == if has_bit(split, child) { rival } else { winner }
    })
}

// A cell is unsplit exactly if its children agree.
pub spec fn is_split_of(children: [Label; 8], split: Mask) -> Bool {
  split != split_below and (split == unsplit) == every child in children { child == children[0] }
}

// Whether a cell has its children's vote, or at least their split if it's still to be recounted.
pub spec fn Tier.has_vote<side>(
  self,
  splits: [Mask],
  cells: [Label],
  fine: Window,
  number: Int,
  is_pending: Bool,
) -> Bool {
  children = fine.family<side>(cells, number)
  0 <= number < min(splits.size, side * side * side)
    and if is_pending {
      is_split_of(children, splits[number])
    } else {
      is_vote(children, @labels[margin<side>() + number], @rivals[number], splits[number])
    }
}

// Gives each cell the majority label of its children, which are in a window on a cube that's padded
// to even sides.
//
// A cell's split is the children that have the rival's label. If they have more than two labels,
// it's only sure to be neither of the masks above.
internal inline fn Tier.vote<side>(edit self, edit splits: [Mask], cells: [Label], fine: Window) {
  proved require fine.sides.are_under(side)
  claim every number in 0..side * side * side {
    if is_in_row<side>(fine.sides.halved(), number) {
      @has_vote(splits, cells, fine, number, false)
    }
  }

  sides = fine.sides.halved()
  var unsure = Marks.new<side>()
  for z in 0..plane_count<side>(sides) {
    invariant @has_votes(splits, cells, fine, unsure, 0, z * max(side * side, lanes))

    for row in 0..rows_in_plane<side>(sides) {
      invariant @has_votes(splits, cells, fine, unsure, 0, z * side * side + row * lanes)

      @vote_in_row(edit splits, edit unsure, cells, fine, z * side * side + row * lanes)
    }
  }

  @recount(splits, unsure, cells, fine)
}

inline fn Tier.vote_in_row<side>(
  edit self,
  edit splits: [Mask],
  edit unsure: Marks<side>,
  cells: [Label],
  fine: Window,
  first: Size,
) {
  proved require fine.sides.are_under(side) and is_row<side>(fine.sides.halved(), first)
  proved require @has_votes(splits, cells, fine, unsure, 0, first)
  claim @has_votes(splits, cells, fine, unsure, 0, first + lanes)

  fine.prefetch<side>(cells, first, 0, 1)
  votes = Votes.among(children_in_row<side>(cells, fine, first))
  prove every lane in 0..min(lanes, side * side * side) {
    is_quick_vote(
      fine.family<side>(cells, first + lane),
      votes.winners[lane],
      votes.rivals[lane],
      votes.splits[lane],
    )
  }

  rows.store(edit @labels, margin<side>() + first, votes.winners)
  rows.store(edit @rivals, first, votes.rivals)
  rows.store_bytes(edit splits, first, votes.splits)
  unsure.set_row(first, lane => votes.splits[lane] >= is_unsure)
  prove every number in first..min(first + lanes, side * side * side) {
    @has_vote(splits, cells, fine, number, unsure.has(number))
  } by {
    prove is_quick_vote(
      fine.family<side>(cells, number),
      votes.winners[number - first],
      votes.rivals[number - first],
      votes.splits[number - first],
    )
  }
}

// Puts the cells that are unsure to a full vote. There are too few for a list of them to pay.
inline fn Tier.recount<side>(
  edit self,
  splits: [Mask],
  unsure: Marks<side>,
  cells: [Label],
  fine: Window,
) {
  spec count = side * side * side
  proved require @has_votes(splits, cells, fine, unsure, 0, count)
  claim @has_votes(splits, cells, fine, unsure, count, count)

  for word in 0..(side * side * side + 63) / 64 {
    invariant @has_votes(splits, cells, fine, unsure, 64 * word, count)

    var marks = unsure.word(word)
    spec var done = 0
    while marks != 0 {
      invariant 0 <= done <= 64 and @has_votes(splits, cells, fine, unsure, 64 * word + done, count)
      invariant every k in 0..64 {
        has_bit(marks, k) == (k >= done and unsure.has(64 * word + k))
      }

      number = 64 * word + masks.first_set_bit(marks)

      winner = pyramid.majority(fine.children<side>(cells, number))
      @labels[margin<side>() + number] = winner
      @rivals[number] = winner
      prove if is_in_row<side>(fine.sides.halved(), number) {
        @has_vote(splits, cells, fine, number, false)
      }

      spec done = masks.first_set_bit(marks) + 1
      marks = masks.clear_first_set_bit(marks)
    }
  }
}

inline fn children_in_row<side>(cells: [Label], fine: Window, number: Size) -> [Row; 8] {
  proved require number % lanes == 0 and number < side * side * side
  claim every lane in 0..min(lanes, side * side * side) {
    family(result, lane) == fine.family<side>(cells, number + lane)
  }

  var children = [[Label(0); lanes]; 8]
  for pair in 0..4 {
    invariant every child in 0..2 * pair {
      every k in 0..min(lanes, side * side * side) {
        children[child][k] == fine.family<side>(cells, number + k)[child]
      }
    }

    both = fine.load_pair<side, Label>(cells, number, pair, 0)
    children[2 * pair] = row_of(lane => both[2 * lane])
    children[2 * pair + 1] = row_of(lane => both[2 * lane + 1])
  }

  children
}

// A lane of `splits` has a mask in its low byte, and this bit if its winner may be wrong.
const is_unsure: u32 = 1 << 8

data Votes { winners: Row, rivals: Row, splits: Row }

// Nearly all families have at most two labels, so each child is only compared with the first and
// with one rival. The first wins if it has four votes, whatever the others have.
inline fn Votes.among(children: [Row; 8]) -> Votes {
  claim every lane in 0..lanes {
    is_quick_vote(
      family(children, lane),
      result.winners[lane],
      result.rivals[lane],
      result.splits[lane],
    )
  }

  // A lane of the tally has a mask of the children that differ from the first, and above it a
  // count.
  first = children[0]
  var other = first, tally = [u32(0); lanes], third = [u32(0); lanes]
  for child in 1..8 {
    invariant every k in 0..lanes { is_counted(family(children, k), child, other[k], tally[k]) }

    for lane in 0..lanes {
      invariant every k in 0..lanes {
        is_counted(family(children, k), child + Int(k < lane), other[k], tally[k])
      }

      differs = children[child][lane] != first[lane]
      other[lane] = if differs { children[child][lane] } else { other[lane] }
      tally[lane] = if differs { tally[lane] +% (256 + (u32(1) << child)) } else { tally[lane] }
    }
  }

  for child in 1..7 {
    invariant every k in 0..lanes { third[k] == third_of(family(children, k), other[k], child) }

    for lane in 0..lanes {
      invariant every k in 0..lanes {
        third[k] == third_of(family(children, k), other[k], child + Int(k < lane))
      }

      label = children[child][lane]
      third[lane] |= if label != first[lane] { label ^ other[lane] } else { 0 }
    }
  }

  var votes = Votes { winners: first, rivals: first, splits: first }
  for lane in 0..lanes {
    invariant every k in 0..lane {
      is_quick_vote(family(children, k), votes.winners[k], votes.rivals[k], votes.splits[k])
    }

    proof count_decides(family(children, lane), other[lane], tally[lane], third[lane])
    (votes.winners[lane], votes.rivals[lane], votes.splits[lane]) =
      decide(first[lane], other[lane], tally[lane], third[lane])
  }

  votes
}

// Returns one lane's winner, rival and split.
inline fn decide(first: Label, other: Label, tally: u32, third: u32) -> (Label, Label, u32) {
  has_lost = tally >= 5 * 256
  flip = if third != 0 { is_unsure } else { 0xff }
  (
    if has_lost { other } else { first },
    if has_lost | (third != 0) { first } else { other },
    if has_lost { (tally & 0xff) ^ flip } else { tally & 0xff },
  )
}

// Whether any of a cell's children is split, given the splits of the whole cube below.
pub spec fn has_split_child<side>(below: [Mask], sides: Sides, number: Int) -> Bool {
  any child in 0..8 {
    below.get(Window.in_cube(sides, 2 * side, 0).child_index<side>(number, child)) != unsplit
  }
}

// The cells before `end` have inherited their children's splits, and the rest are as they were.
spec fn has_inherited<side>(
  before: [Mask],
  after: [Mask],
  sides: Sides,
  below: [Mask],
  end: Int,
) -> Bool {
  after.size == before.size and every number in 0..min(after.size, side * side * side) {
    is_done = number < end and is_in_row<side>(sides, number)
    after[number]
      == inherited(before[number], is_done and has_split_child<side>(below, sides, number))
  }
}

// A cell whose children agree is still mixed if one of them is. Otherwise a chip that lost the vote
// below would never be reached.
internal inline fn inherit_splits<side>(edit splits: [Mask], sides: Sides, below: [Mask]) {
  require below.size >= 8 * side * side * side
  proved require sides.y <= side and sides.z <= side
  claim has_inherited<side>(old splits, splits, sides, below, side * side * side)

  for z in 0..plane_count<side>(sides) {
    invariant has_inherited<side>(old splits, splits, sides, below, z * max(side * side, lanes))

    for row in 0..rows_in_plane<side>(sides) {
      invariant has_inherited<side>(old splits, splits, sides, below, z * side * side + row * lanes)

      inherit_in_row<side>(edit splits, sides, below, z * side * side + row * lanes)
    }
  }
}

inline fn inherit_in_row<side>(edit splits: [Mask], sides: Sides, below: [Mask], first: Size) {
  proved require first % lanes == 0 and first < side * side * side
  claim every number in 0..min(splits.size, side * side * side) {
    splits[number] == inherited(
      (old splits)[number],
      first <= number < first + lanes and has_split_child<side>(below, sides, number),
    )
  }

  fine = Window.in_cube(sides, 2 * side, 0)
  var either = [u8(0); 2 * lanes]
  for pair in 0..4 {
    invariant every k in 0..2 * min(lanes, side * side * side) {
      (either[k] == 0) == every done in 0..pair {
        below.get(fine.child_index<side>(first + k / 2, 2 * done + k % 2)) == unsplit
      }
    }

    both = fine.load_pair<side, Mask>(below, first, pair, unsplit)
    for k in 0..2 * lanes { either[k] |= both[k] }
  }

  edit own = splits[first..first + lanes]
  for lane in 0..lanes {
    own[lane] = inherited(own[lane], either[2 * lane] | either[2 * lane + 1] != 0)
  }
}

inline fn inherited(split: Mask, is_mixed: Bool) -> Mask {
  if (split == unsplit) & is_mixed { split_below } else { split }
}
