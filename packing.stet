// Makes a file from its bricks' cells, in the version that suits them.

import ./grid { Grid, Label, Region }
import ./layout { Layout }
import ./version1/brick { Draft }
import ./version1/files as version1
import ./version2

// A brick's cells, as they're handed over to be packed. One that's known to be uniform needs none.
internal type Cells<T> = all(Label) | from(T)

// The packers read a brick from a region of some grid. `pack` lends them the whole scan, which
// saves a copy, but a brick that's been corrected or renumbered is a grid of its own.
pub trait Source {
  grid(self) -> read Grid
  region(self) -> Region
}

internal data Excerpt { whole: read Grid, part: Region }

pub Excerpt is Source {
  fn grid(self) -> read Grid { @whole }
  fn region(self) -> Region { @part }
}

pub Grid is Source {
  fn grid(self) -> read Grid { self }
  fn region(self) -> Region { Region.whole(@shape) }
}

internal inline fn part_of(whole: Grid, part: Region) -> Cells<Excerpt> {
  :from(Excerpt { whole, part })
}

// Every file is made here, so the same cells give the same bytes wherever they come from. It asks
// for each brick once, and keeps only its description.
internal fn pack_bricks<T: Source, E>(
  layout: Layout,
  cells_of: pure fn(Size) -> Cells<T> fails E,
) -> List<u8> fails E {
  // Version 2 works on each brick's whole cube, which is wasted on very thin ones.
  if layout.has_thin_bricks() {
    version1.pack(layout, brick => match cells_of(brick) {
      :all(label) => Draft.uniform(label)
      :from(source) => version1_draft(source.grid(), source.region())
    })
  } else {
    version2.pack(layout, cells_of)
  }
}

// `Draft.new` and version 1's `pack` are in another folder, so they're `pub`, and neither can ask
// its callers for this proof (AGENTS.md).
fn version1_draft(whole: Grid, region: Region) -> Draft {
  proved require whole.shape.contains(region)

  Draft.new(whole, region)
}
