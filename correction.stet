// Laying corrections over a volume's bricks.

import ./cube
import ./fossil { Damaged, Volume }
import ./grid { Grid, Label, Point, Region }
import ./layout { Layout }
import ./packing { Cells }

// Full-detail labels that replace those of a box, which starts at `origin`.
pub data Correction { origin: Point, grid: Grid }

pub fn Correction.box(self) -> Region { Region { origin: @origin, shape: @grid.shape } }

// Whether the corrections at some places all have cells in a brick.
spec fn are_over(corrections: [Correction], places: [Int], brick: Region) -> Bool {
  every place in places {
    0 <= place < corrections.size and corrections[place].box().meets(brick)
  }
}

// Some corrections, and the bricks of a layout that they touch.
pub type Overlay { corrections: [Correction], layout: Layout, touching: ByBrick }
  claim is_index(@touching, @corrections, @layout)

// Each brick has its corrections' places in their list, in order.
type ByBrick = Map<Int, List<Int>>

internal fn Overlay.new(corrections: [Correction], layout: Layout) -> Overlay {
  proved require layout.bricks().cell_count() is not none
  proved require every correction in corrections { layout.shape.encloses(correction.box()) }
  claim never panics
  claim result.corrections == corrections and result.layout == layout

  var touching = ByBrick()
  for place, correction in corrections {
    invariant is_index(touching, corrections, layout)

    if correction.grid.shape.is_empty() { continue }
    layout.each_brick_under(correction.box(), 0, (brick, _) => {
      invariant is_index(touching, corrections, layout)

      touching.get_or_insert(brick, []).push(place)
    })
  }

  Overlay { corrections, layout, touching }
}

spec fn is_index(touching: ByBrick, corrections: [Correction], layout: Layout) -> Bool {
  every brick, places in touching {
    0 <= brick < (layout.bricks().cell_count() else 0)
      and are_over(corrections, places, layout.region(brick))
  }
}

// Returns a brick's cells once the corrections have been made.
internal fn corrected_brick(volume: Volume, brick: Int, overlay: Overlay) -> Cells<Grid>
    fails Damaged {
  proved require 0 <= brick < volume.brick_count() and overlay.layout == volume.layout()

  spec touching = overlay.touching
  spec corrections = overlay.corrections
  claim never panics
  claim if succeeds and result is :from(cells) { cells.shape.is_brick() }
  claim if succeeds {
    match result {
      :all(label) => not touching.has(brick) and volume.labels(brick) == [label]
      :from(cells) => cells.shape == volume.region(brick).shape
    }
  }

  // A good brick keeps each label that isn't corrected.
  spec own = touching.get(brick) else []
  claim if volume.unpack_brick(brick) returns before {
    succeeds
      and (result is not :from(cells)
        or is_overlaid(before.cells, cells.cells, volume.region(brick), corrections, own))
  }

  // Any brick is accepted if its corrections replace all of it.
  claim if touching.has(brick) and cover(corrections, own, volume.region(brick)) {
    succeeds
      and result is :from(cells)
      and is_overlaid([], cells.cells, volume.region(brick), corrections, own)
  }

  // No cell of a damaged brick gets into the new file. One that lists a single label has no stream
  // to damage.
  claim if succeeds
      and volume.labels(brick).size > 1
      and not (volume.unpack_brick(brick) returns _) {
    every point: Point {
      if volume.region(brick).has(point) {
        any change in corrections { change.box().has(point) }
      }
    }
  }

  places = overlay.touching.get(brick) else {
    return if volume.labels(brick) is [label] {
      :all(label)
    } else {
      :from(volume.unpack_brick(brick))
    }
  }

  region = volume.region(brick)
  before = volume.unpack_brick(brick) catch damage {
    return :from(replacement(region, overlay.corrections, places) else fail damage)
  }

  :from(overlaid(before.cells, region, overlay.corrections, places))
}

// The last of the corrections at some places that has a cell.
spec fn latest(corrections: [Correction], places: [Int], point: Point) -> Int? {
  claim if result is some(place) {
    0 <= place < corrections.size and corrections[place].box().has(point)
  }

  place = try places.last()
  if 0 <= place < corrections.size and corrections[place].box().has(point) { return place }
  latest(corrections, places[..places.size - 1], point)
}

// Each cell has its label from the latest correction that has it, or else the label that it had.
spec fn is_overlaid(
  before: [Label],
  after: [Label],
  brick: Region,
  corrections: [Correction],
  places: [Int],
) -> Bool {
  every point: Point {
    if brick.has(point) {
      brick.label(after, point)
        == if latest(corrections, places, point) is some(place) {
          corrections[place].box().label(corrections[place].grid.cells, point)
        } else {
          brick.label(before, point)
        }
    }
  }
}

// Returns a brick's cells with the corrections at some places laid over them, one after another.
fn overlaid(
  take cells: List<Label>,
  brick: Region,
  corrections: [Correction],
  places: [Int],
) -> Grid {
  proved require brick.shape.is_brick() and are_over(corrections, places, brick)
  proved require brick.shape.cell_count() == cells.size and brick.has_end()
  claim never panics
  claim result.shape == brick.shape
  claim is_overlaid(old cells, result.cells, brick, corrections, places)

  for done, place in places {
    invariant is_overlaid(old cells, cells, brick, corrections, places[..done])

    correction = corrections[place]
    cube.paste_overlap(edit cells, brick, correction.grid.cells, correction.box())
  }

  Grid.of(brick.shape, cells)
}

// Whether each of a brick's cells is in one of the corrections at some places.
spec fn cover(corrections: [Correction], places: [Int], brick: Region) -> Bool {
  every point: Point {
    not brick.has(point) or latest(corrections, places, point) is not none
  }
}

// Returns a brick's cells if those corrections replace every one of them.
fn replacement(brick: Region, corrections: [Correction], places: [Int]) -> Grid? {
  proved require brick.shape.is_brick() and are_over(corrections, places, brick) and brick.has_end()
  claim never panics
  claim (result is not none) == cover(corrections, places, brick)
  claim if result is some(cells) {
    cells.shape == brick.shape and is_overlaid([], cells.cells, brick, corrections, places)
  }

  // No label is special, so none can mark a gap. But a gap shows whichever label was under it.
  count = brick.shape.count_to_allocate()
  over_zeros = overlaid(List.filled(count, 0), brick, corrections, places)
  over_ones = overlaid(List.filled(count, 1), brick, corrections, places)

  // Each index is some cell's, so if no cell is a gap, the two lists agree.
  prove if cover(corrections, places, brick) {
    every index in 0..count { over_zeros.cells[index] == over_ones.cells[index] }
  } by {
    prove every index in 0..count { over_zeros.cells[index] == over_ones.cells[index] } by {
      at = brick.shape.point(index)
      point = Point { x: brick.origin.x + at.x, y: brick.origin.y + at.y, z: brick.origin.z + at.z }
      prove brick.has(point) and brick.index(point) == index
    }
  }

  if over_zeros.cells == over_ones.cells { over_zeros } else { none }
}
