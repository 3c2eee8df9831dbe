// Giving labels new numbers, all at once.

import ./grid { Grid, Label }
import ./hash

// Every cell that had the label `from` gets the label `to`.
pub data Renumbering { from: Label, to: Label }

// A label's number is the one in the last pair that names it, or else its own.
pub spec fn new_number(pairs: [Renumbering], label: Label) -> Label {
  claim is_one_step(pairs, label, result)

  last = pairs.last() else return label
  if last.from == label { last.to } else { new_number(pairs[..pairs.size - 1], label) }
}

// A single pair leads from one label to the other, and never a chain of them. Or else no pair names
// the label, and it stays.
pub spec fn is_one_step(pairs: [Renumbering], before: Label, after: Label) -> Bool {
  (any pair in pairs { pair.from == before and pair.to == after })
    or (after == before and every pair in pairs { pair.from != before })
}

// The new number of each label that some pair names.
pub type Numbers { pub readonly pairs: ProofOnly<List<Renumbering>>, named: Map<Label, Label> }
  claim every label: Label { (@named.get(label) else label) == new_number(@pairs, label) }

pub fn Numbers.new(pairs: [Renumbering]) -> Numbers {
  claim never panics
  claim result.pairs == pairs

  var named = Map<Label, Label>()
  for pair in pairs { named[pair.from] = pair.to }

  Numbers { pairs: proof_only(pairs), named }
}

pub fn Numbers.of(self, label: Label) -> Label { @named.get(label) else label }

pub fn Numbers.renumbered(self, brick: Grid) -> Grid {
  claim never panics
  claim result.shape == brick.shape
  claim every at, label in brick.cells { result.cells[at] == @of(label) }

  // A brick has few labels, and a small cache keeps nearly all of its cells away from the map.
  var recent = [Renumbering { from: 0, to: @of(0) }; 256]
  var cells = copy brick.cells
  for edit cell in cells {
    invariant every known in recent { known.to == @of(known.from) }

    edit slot = recent[hash.spread(cell) >> 24]
    if slot.from != cell { slot = Renumbering { from: cell, to: @of(cell) } }
    cell = slot.to
  }

  Grid.of(brick.shape, cells)
}
