// Why the quick vote is right, one lane at a time.

part of tier

spec fn family(children: [Row; 8], lane: Int) -> [Label; 8] {
  require 0 <= lane < lanes
  claim every child in 0..8 { result[child] == children[child][lane] }

  [a, b, c, d, e, f, g, h] = children
  [a[lane], b[lane], c[lane], d[lane], e[lane], f[lane], g[lane], h[lane]]
}

// Even if the winner is unsure, the split is right.
spec fn is_quick_vote(children: [Label; 8], winner: Label, rival: Label, split: u32) -> Bool {
  opaque

  is_split_of(children, u8.wrap(split))
    and (split >= is_unsure or is_vote(children, winner, rival, u8.wrap(split)))
}

// The cells before `end` have been voted on, and the unsure ones before `recounted` are settled.
spec fn Tier.has_votes<side>(
  self,
  splits: [Mask],
  cells: [Label],
  fine: Window,
  unsure: Marks<side>,
  recounted: Int,
  end: Int,
) -> Bool {
  every number in 0..end {
    if is_in_row<side>(fine.sides.halved(), number) {
      @has_vote(splits, cells, fine, number, number >= recounted and unsure.has(number))
    }
  }
}

// These three say what a lane holds once the children before `end` have been looked at.
spec fn other_of(children: [Label; 8], end: Int) -> Label {
  if not (1 < end <= 8) { return children[0] }
  if children[end - 1] != children[0] { children[end - 1] } else { other_of(children, end - 1) }
}

spec fn tally_of(children: [Label; 8], end: Int) -> u32 {
  if not (1 < end <= 8) { return 0 }
  tally_of(children, end - 1) +% weight(children, end - 1)
}

spec fn third_of(children: [Label; 8], other: Label, end: Int) -> u32 {
  if not (1 < end <= 8) { return 0 }
  label = children[end - 1]
  third_of(children, other, end - 1) | if label != children[0] { label ^ other } else { 0 }
}

spec fn weight(children: [Label; 8], child: Int) -> u32 {
  require 0 <= child < 8

  if children[child] != children[0] { u32(256) +% (u32(1) <<% child) } else { 0 }
}

spec fn is_counted(children: [Label; 8], end: Int, other: Label, tally: u32) -> Bool {
  other == other_of(children, end) and tally == tally_of(children, end)
}

proof fn tally_counts(children: [Label; 8]) {
  spec tally = tally_of(children, 8)
  claim tally / 256 == 8 - pyramid.votes(children, children[0])
  claim every child in 0..8 { has_bit(tally, child) == (children[child] != children[0]) }
}

proof fn third_is_found(children: [Label; 8], other: Label, end: Int) {
  require 1 <= end <= 8
  decreases end
  claim (third_of(children, other, end) == 0)
    == every child in 0..end { children[child] == children[0] or children[child] == other }

  if end > 1 { third_is_found(children, other, end - 1) }
}

proof fn half_wins(children: [Label; 8], winner: Label) {
  require pyramid.votes(children, winner) + Int(children[0] == winner) > 4
  claim pyramid.is_majority(children, winner)
}

proof fn count_decides(children: [Label; 8], other: Label, tally: u32, third: u32) {
  require is_counted(children, 8, other, tally), third == third_of(children, other, 7)

  spec vote = decide(children[0], other, tally, third)
  claim is_quick_vote(children, vote.0, vote.1, vote.2)

  tally_counts(children)
  third_is_found(children, other, 7)
  prove is_split_of(children, u8.wrap(vote.2))
  if third == 0 {
    prove every label in children { label == children[0] or label == other }
    prove pyramid.votes(children, children[0]) + pyramid.votes(children, other) >= 8
  }

  if vote.2 < is_unsure { half_wins(children, vote.0) }
}
