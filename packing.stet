// Makes a file from its bricks' cells, in the version that suits them.

import ./grid { Grid, Label, Region }
import ./layout { Layout }
import ./version1/files as version1
import ./version2

// A brick's cells, as they're handed over to be packed. One that's known to be uniform needs none.
internal type Cells = all(Label) | whole(Grid) | part_of(read Grid, Region)

// Every file is made here, so the same cells give the same bytes wherever they come from. It asks
// for each brick once, and keeps only its description.
internal fn pack_bricks<E>(layout: Layout, cells_of: pure fn(Size) -> Cells fails E) -> List<u8>
    fails E {
  // Version 2 works on each brick's whole cube, which is wasted on very thin ones.
  if layout.has_thin_bricks() {
    version1.pack(layout, cells_of)
  } else {
    version2.pack(layout, cells_of)
  }
}

// Whether these stand for a brick's cells, and a rule holds between each one's old and new labels.
internal spec fn Cells.follow(self, before: Grid, rule: fn(Label, Label) -> Bool) -> Bool {
  match self {
    :all(after) => every label in before.cells { rule(label, after) }
    :whole(after) => after.shape == before.shape
      and every at, label in before.cells { rule(label, after.cells[at]) }
    :part_of(_, _) => false
  }
}
