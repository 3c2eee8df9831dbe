// Laying corrections over a volume's bricks.

import ./cube { Window }
import ./grid { Grid, Label, Point, Region }
import ./layout { Layout }

// Full-detail labels that replace those of a box, which starts at `origin`.
pub data Correction { origin: Point, grid: Grid }

pub fn Correction.box(self) -> Region { Region { origin: @origin, shape: @grid.shape } }

// Returns the bricks that some corrections touch. Each has its corrections' places, in order.
pub fn by_brick(corrections: [Correction], tiling: Layout) -> Map<Size, List<Size>> {
  var touching = Map<Size, List<Size>>()
  for place, correction in corrections {
    if correction.grid.shape.is_empty() { continue }
    tiling.each_brick_under(correction.box(), 0, (brick, _) => {
      touching.get_or_insert(brick, []).push(place)
    })
  }

  touching
}

// Returns a brick's cells with the corrections at some places laid over them, one after another.
pub fn overlaid(
  take cells: List<Label>,
  brick: Region,
  corrections: [Correction],
  places: [Size],
) -> Grid {
  for place in places {
    correction = corrections[place]
    shared = brick.overlap(correction.box())
    source = Window.on_part(correction.box(), shared)
    Window.on_part(brick, shared).paste(edit cells, correction.grid.cells, source)
  }

  Grid.of(brick.shape, cells)
}

// Returns a brick's cells if those corrections replace every one of them.
pub fn replacement(brick: Region, corrections: [Correction], places: [Size]) -> Grid? {
  // No label is special, so none can mark a gap. But a gap shows whichever label was under it.
  count = brick.shape.count_to_allocate()
  over_zeros = overlaid(List.filled(count, 0), brick, corrections, places)
  over_ones = overlaid(List.filled(count, 1), brick, corrections, places)
  if over_zeros.cells == over_ones.cells { over_zeros } else { none }
}
