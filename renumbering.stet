// Giving labels new numbers, all at once.

import ./grid { Grid, Label }

// Every cell that had the label `from` gets the label `to`.
pub data Renumbering { from: Label, to: Label }

// The new number of each label that some pair names.
pub type Numbers { named: Map<Label, Label> }

pub fn Numbers.new(pairs: [Renumbering]) -> Numbers {
  var named = Map<Label, Label>()
  for pair in pairs { named[pair.from] = pair.to }
  Numbers { named }
}

pub fn Numbers.of(self, label: Label) -> Label { @named.get(label) else label }

pub fn Numbers.renumbered(self, brick: Grid) -> Grid {
  // A brick has few labels, and a small cache keeps nearly all of its cells away from the map.
  var recent = [Renumbering { from: 0, to: @of(0) }; 256]
  var cells = copy brick.cells
  for edit cell in cells {
    edit slot = recent[(cell *% 0x9e37_79b9) >> 24]
    if slot.from != cell { slot = Renumbering { from: cell, to: @of(cell) } }
    cell = slot.to
  }

  Grid.of(brick.shape, cells)
}
