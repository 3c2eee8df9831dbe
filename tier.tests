import ./grid { Grid, Point, Shape }
import ./plain
import ./samples { Sample, Texture }

// Checks one level, given the splits of the one below, and returns its own.
fn expect_plain_tier<side>(brick: Grid, level: Int, below: [Mask]) -> List<Mask> {
  require level == 1 or below.size >= 8 * side * side * side

  lower = plain.preview(brick, level - 1)
  fine = Window.in_cube(Sides.of(lower.shape), 2 * side, 0)
  var cells = fine.sides.new_cube()
  fine.paste(edit cells, lower.cells, Window.whole(lower.shape))
  fine.pad_to_even(edit cells)

  var tier = Tier.new<side>(), splits = cube.each_cell<side, Mask>(unsplit)
  tier.vote(edit splits, cells, fine)
  if level > 1 {
    inherit_splits<side>(edit splits, fine.sides.halved(), below)
  }

  expected = plain.preview(brick, level)
  for number in 0..side * side * expected.shape.z {
    at = cube.position<side>(number)
    point = Point { x: at.x, y: at.y, z: at.z }
    label = expected.get(point) else {
      expect splits[number] == unsplit
      continue
    }

    expect tier.labels[margin<side>() + number] == label
    expect (splits[number] != unsplit) == plain.is_mixed(brick, point, level)

    kinds = Set.of(plain.labels_in_cube(lower, point, 2)).size
    expect [unsplit, split_below].has(splits[number]) == (kinds == 1)
    expect (tier.rivals[number] != label) == (kinds == 2)
    for child, found in fine.children<side>(cells, number) {
      is_rival = splits[number] >> child & 1 == 1
      expect kinds != 2 or found == if is_rival { tier.rivals[number] } else { label }
    }
  }

  splits.list()
}

fn expect_plain_tiers(brick: Grid) {
  var splits = List<Mask>()
  for level in 1..=brick.shape.top_level() {
    splits = match brick.shape.top_level() - level {
      0 => expect_plain_tier<1>(brick, level, splits)
      1 => expect_plain_tier<2>(brick, level, splits)
      2 => expect_plain_tier<4>(brick, level, splits)
      3 => expect_plain_tier<8>(brick, level, splits)
      4 => expect_plain_tier<16>(brick, level, splits)
      else => expect_plain_tier<32>(brick, level, splits)
    }
  }
}

test "every tier matches the plain version" (sample: Sample) {
  brick = sample.grid()
  if not brick.cells.is_empty() { expect_plain_tiers(brick) }
}

test "tiers with more than one vector in a row match the plain version" {
  shape = Shape { x: each(31, 32, 33, 34, 63, 64), y: 5, z: 3 }
  expect_plain_tiers(samples.textured(shape, each(Texture.all), 7))
}

test "every family of up to three labels votes as in the plain version" {
  // The families are side by side, so that they're in every lane.
  start = 32 * each(0..206)
  expect_plain_tiers(Grid.filled_by(Shape { x: 64, y: 2, z: 2 }, at => {
    u32((start + at.x / 2) / 3.pow(at.x % 2 + 2 * at.y + 4 * at.z) % 3)
  }))
}
