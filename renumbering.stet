// Giving labels new numbers, all at once.

import ./fossil { Damaged, Volume }
import ./grid { Grid, Label }
import ./hash
import ./packing { Cells }

// Every cell that had the label `from` gets the label `to`.
pub data Renumbering { from: Label, to: Label }

// A label's number is the one in the last pair that names it, or else its own.
spec fn new_number(pairs: [Renumbering], label: Label) -> Label {
  claim is_one_step(pairs, label, result)

  last = pairs.last() else return label
  if last.from == label { last.to } else { new_number(pairs[..pairs.size - 1], label) }
}

// A single pair leads from one label to the other, and never a chain of them. Or else no pair names
// the label, and it stays.
spec fn is_one_step(pairs: [Renumbering], before: Label, after: Label) -> Bool {
  (any pair in pairs { pair.from == before and pair.to == after })
    or (after == before and every pair in pairs { pair.from != before })
}

// The new number of each label that some pair names.
pub type Numbers { pairs: ProofOnly<List<Renumbering>>, named: Map<Label, Label> }
  claim every label: Label { (@named.get(label) else label) == new_number(@pairs, label) }

pub fn Numbers.new(pairs: [Renumbering]) -> Numbers {
  claim never panics
  claim result.pairs == pairs

  var named = Map<Label, Label>()
  for pair in pairs { named[pair.from] = pair.to }

  Numbers { pairs: proof_only(pairs), named }
}

fn Numbers.of(self, label: Label) -> Label { @named.get(label) else label }

fn Numbers.renumbered(self, brick: Grid) -> Grid {
  claim never panics
  claim result.shape == brick.shape
  claim every at, label in brick.cells { result.cells[at] == @of(label) }

  // A brick has few labels, and a small cache keeps nearly all of its cells away from the map.
  var recent = [Renumbering { from: 0, to: @of(0) }; 256]
  var cells = copy brick.cells
  for edit cell in cells {
    invariant every known in recent { known.to == @of(known.from) }

    edit slot = recent[hash.spread(cell) >> 24]
    if slot.from != cell { slot = Renumbering { from: cell, to: @of(cell) } }
    cell = slot.to
  }

  Grid.of(brick.shape, cells)
}

// Changing just the brick's list wouldn't do. Its stream gives each label by its place in that
// list, which is in rising order, and labels that become one change its votes and splits.
internal fn renumbered_brick(volume: Volume, brick: Int, numbers: Numbers) -> Cells<Grid>
    fails Damaged {
  proved require 0 <= brick < volume.brick_count()
  claim never panics
  claim if succeeds and result is :from(cells) { cells.shape.is_brick() }

  // A brick that lists one label is never made into cells.
  claim if volume.labels(brick).size == 1 { succeeds and result is :all(_) }

  // A good brick's cells each get the new number of the label that they had.
  claim if volume.unpack_brick(brick) returns before {
    succeeds and follow(result, before, (label, after) => after == new_number(numbers.pairs, label))
  }

  // No cell is renumbered twice, or given a number that was meant for another label.
  claim if succeeds and volume.unpack_brick(brick) returns before {
    follow(result, before, (label, after) => is_one_step(numbers.pairs, label, after))
  }

  // No cell of a damaged brick gets into the new file.
  claim if volume.labels(brick).size > 1 and not (volume.unpack_brick(brick) returns _) { fails }

  if volume.labels(brick) is [label] { return :all(numbers.of(label)) }
  :from(numbers.renumbered(volume.unpack_brick(brick)))
}

// Whether some cells stand for a brick's, and a rule holds between each one's old and new labels.
spec fn follow(cells: Cells<Grid>, before: Grid, rule: fn(Label, Label) -> Bool) -> Bool {
  match cells {
    :all(after) => every label in before.cells { rule(label, after) }
    :from(after) => after.shape == before.shape
      and every at, label in before.cells { rule(label, after.cells[at]) }
  }
}
