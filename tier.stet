// Builds the levels of a brick's pyramid for the packer, a row of cells at a time.

part proofs/tier

import ./cube { Sides, Window, each_row, line_size, margin, position }
import ./grid { Label }
import ./pyramid
import ./rows { Row, lanes, row_of }
import ./symmetry { Mask }

// These two stand in for masks that never come up, since some child always has its parent's label.
// The first is a cell that's all one label, and the second is mixed though its children agree.
pub const unsplit: Mask = 0
pub const split_below: Mask = 0xff

// One level above 0, in its cube.
pub data Tier<side> {
  // These start after a margin.
  labels: cube.Labels<side>,
  // If a cell's children have just two labels, this is the one that lost. Otherwise it's its own.
  rivals: [Label; side * side * side + lanes],
}

pub inline fn Tier.new<side>() -> Tier<side> {
  Tier<side> { labels: cube.labels<side>(), rivals: cube.each_cell<side, Label>(0) }
}

// What a vote says of a cell, given its children.
pub spec fn is_vote(children: [Label; 8], winner: Label, rival: Label, split: Mask) -> Bool {
  opaque

  pyramid.is_majority(children, winner)
    and is_split_of(children, split)
    and (rival == winner or every child in 0..8 {
      children[child] == if has_bit(split, child) { rival } else { winner }
    })
}

// A cell is unsplit exactly if its children agree.
pub spec fn is_split_of(children: [Label; 8], split: Mask) -> Bool {
  split != split_below and (split == unsplit) == every child in children { child == children[0] }
}

// Gives each cell the majority label of its children, which are in a window on a cube that's padded
// to even sides.
//
// A cell's split is the children that have the rival's label. If they have more than two labels,
// it's only sure to be neither of the masks above.
pub inline fn Tier.vote<side>(edit self, edit splits: [Mask], cells: [Label], fine: Window) {
  proved require fine.sides.are_under(side)

  var unsure = rows.Marks.new<side>()
  each_row<side>(fine.sides.halved(), number => {
    fine.prefetch<side>(cells, number, 0, 1)
    votes = Votes.among(children_in_row<side>(cells, fine, number))
    rows.store(edit @labels, margin<side>() + number, votes.winners)
    rows.store(edit @rivals, number, votes.rivals)
    rows.store_bytes(edit splits, number, votes.splits)
    unsure.set_row(number, lane => votes.splits[lane] >= is_unsure)
  })

  unsure.each(number => {
    winner = pyramid.majority(fine.children(cells, position<side>(number)))
    @labels[margin<side>() + number] = winner
    @rivals[number] = winner
  })
}

inline fn children_in_row<side>(cells: [Label], fine: Window, number: Size) -> [Row; 8] {
  var children = [[Label(0); lanes]; 8]
  for pair in 0..4 {
    var both = [Label(0); 2 * lanes]
    fine.each_line<side>(number, pair, (place, start) => {
      line = cells[start..start + line_size<side>()]
      for k in 0..line_size<side>() { both[place + k] = line[k] }
    })

    children[2 * pair] = row_of(lane => both[2 * lane])
    children[2 * pair + 1] = row_of(lane => both[2 * lane + 1])
  }

  children
}

// A lane of `splits` has a mask in its low byte, and this bit if its winner may be wrong.
const is_unsure: u32 = 1 << 8

data Votes { winners: Row, rivals: Row, splits: Row }

// Nearly all families have at most two labels, so each child is only compared with the first and
// with one rival. The first wins if it has four votes, whatever the others have.
inline fn Votes.among(children: [Row; 8]) -> Votes {
  claim every lane in 0..lanes {
    is_quick_vote(
      family(children, lane),
      result.winners[lane],
      result.rivals[lane],
      result.splits[lane],
    )
  }

  // A lane of the tally has a mask of the children that differ from the first, and above it a
  // count.
  first = children[0]
  var other = first, tally = [u32(0); lanes], third = [u32(0); lanes]
  for child in 1..8 {
    invariant every k in 0..lanes { is_counted(family(children, k), child, other[k], tally[k]) }

    for lane in 0..lanes {
      invariant every k in 0..lanes {
        is_counted(family(children, k), child + Int(k < lane), other[k], tally[k])
      }

      differs = children[child][lane] != first[lane]
      other[lane] = if differs { children[child][lane] } else { other[lane] }
      tally[lane] = if differs { tally[lane] +% (256 + (u32(1) << child)) } else { tally[lane] }
    }
  }

  for child in 1..7 {
    invariant every k in 0..lanes { third[k] == third_of(family(children, k), other[k], child) }

    for lane in 0..lanes {
      invariant every k in 0..lanes {
        third[k] == third_of(family(children, k), other[k], child + Int(k < lane))
      }

      label = children[child][lane]
      third[lane] |= if label != first[lane] { label ^ other[lane] } else { 0 }
    }
  }

  var votes = Votes { winners: first, rivals: first, splits: first }
  for lane in 0..lanes {
    invariant every k in 0..lane {
      is_quick_vote(family(children, k), votes.winners[k], votes.rivals[k], votes.splits[k])
    }

    proof count_decides(family(children, lane), other[lane], tally[lane], third[lane])
    (votes.winners[lane], votes.rivals[lane], votes.splits[lane]) =
      decide(first[lane], other[lane], tally[lane], third[lane])
  }

  votes
}

// Returns one lane's winner, rival and split.
inline fn decide(first: Label, other: Label, tally: u32, third: u32) -> (Label, Label, u32) {
  has_lost = tally >= 5 * 256
  flip = if third != 0 { is_unsure } else { 0xff }
  (
    if has_lost { other } else { first },
    if has_lost | (third != 0) { first } else { other },
    if has_lost { (tally & 0xff) ^ flip } else { tally & 0xff },
  )
}

// A cell whose children agree is still mixed if one of them is. Otherwise a chip that lost the vote
// below would never be reached.
pub inline fn inherit_splits<side>(edit splits: [Mask], sides: Sides, below: [Mask]) {
  require below.size >= 8 * side * side * side

  fine = Window.in_cube(sides, 2 * side, 0)
  each_row<side>(sides, number => {
    var either = [u8(0); 2 * lanes]
    for pair in 0..4 {
      fine.each_line<side>(number, pair, (place, start) => {
        line = below[start..start + line_size<side>()]
        for k in 0..line_size<side>() { either[place + k] |= line[k] }
      })
    }

    edit own = splits[number..number + lanes]
    for lane in 0..lanes {
      is_mixed = either[2 * lane] | either[2 * lane + 1] != 0
      own[lane] = if (own[lane] == unsplit) & is_mixed { split_below } else { own[lane] }
    }
  })
}
