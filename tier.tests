import ./grid { Grid, Point, Region, Shape }
import ./plain
import ./samples { Sample, Texture }

fn expect_plain_tiers(brick: Grid) {
  var cells = brick.cells + List.filled(2 * lanes, Label(1)), below: Tier? = none
  var fine =
    Window.of(brick.shape, Region { origin: Point { x: 0, y: 0, z: 0 }, shape: brick.shape })
  for level in 1..=brick.shape.top_level() {
    frame = Frame.of(brick.shape, level)
    var tier = Tier.new(frame), unsure = List.filled(frame.size(), u16(0))
    tier.vote(frame, cells, fine, edit unsure)
    if below is some(lower) { tier.inherit_splits(lower) }

    expected = plain.preview(brick, level)
    for index, label in expected.cells {
      point = expected.shape.point(index)
      at = frame.index(point.x, point.y, point.z)
      expect tier.labels[margin + at] == label
      expect (tier.splits[at] != unsplit) == plain.is_mixed(brick, point, level)

      children = fine.children(cells, point.x, point.y, point.z)
      kinds = Set.of(children).size
      expect [unsplit, split_below].has(tier.splits[at]) == (kinds == 1)
      expect (tier.rivals[at] != label) == (kinds == 2)
      for child in 0..8 {
        expect kinds != 2
          or children[child]
            == if tier.splits[at] >> child & 1 == 1 { tier.rivals[at] } else { label }
      }
    }

    (cells, fine) = (tier.labels, frame.window())
    below = tier
  }
}

test "every tier matches the plain version" (sample: Sample) {
  brick = sample.grid()
  if not brick.cells.is_empty() { expect_plain_tiers(brick) }
}

test "so do tiers with more than one vector in a row" {
  shape = Shape { x: each(31, 32, 33, 34, 63, 64), y: 5, z: 3 }
  expect_plain_tiers(samples.textured(shape, each(Texture.all), 7))
}

test "so does every family of up to three labels" {
  // The families are side by side, so that they're in every lane.
  start = 32 * each(0..206)
  expect_plain_tiers(Grid.filled_by(Shape { x: 64, y: 2, z: 2 }, at => {
    u32((start + at.x / 2) / 3.pow(at.x % 2 + 2 * at.y + 4 * at.z) % 3)
  }))
}
