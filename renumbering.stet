// Giving labels new numbers, all at once.

import ./grid { Grid, Label }

// Every cell that had the label `from` gets the label `to`.
pub data Renumbering { from: Label, to: Label }

// The new number of each label that some pair names.
pub type Numbers { named: Map<Label, Label> }

pub fn Numbers.new(pairs: [Renumbering]) -> Numbers {
  var named = Map<Label, Label>()
  for pair in pairs { named[pair.from] = pair.to }
  Numbers { named }
}

pub fn Numbers.of(self, label: Label) -> Label { @named.get(label) else label }

pub fn Numbers.renumbered(self, brick: Grid) -> Grid {
  Grid.of(brick.shape, brick.cells.map(label => @of(label)))
}
