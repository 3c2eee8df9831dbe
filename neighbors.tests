import ./cube { Window, position }
import ./grid { Point, Shape }
import ./samples

fn expect_plain_neighbors<side>(shape: Shape) {
  level = samples.textured(shape, :speckle, 1)
  sides = Sides.of(shape)
  var labels = cube.labels<side>(), inner = cube.each_cell<side, u8>(0)
  labels.fill(999)
  Window.in_cube(sides, side, margin<side>()).paste(edit labels, level.cells, Window.whole(shape))
  mark_inner_faces<side>(edit inner, sides)

  // Two parents in three are split.
  above = List.filled_by(side * side * side / 8 + lanes, at => Mask((at + 1) % 3))
  cube.each_row<side>(sides, first => {
    faces = open_faces<side>(labels, inner, above, first)
    others = labels_across<side>(labels, faces, first)
    for lane in 0..lanes {
      cube.Position { x, y, z } = position<side>(first + lane)
      own = level.get(Point { x, y, z }) else {
        expect faces[lane] == 0
        continue
      }

      is_coded = above[x / 2 + side / 2 * (y / 2 + side / 2 * (z / 2))] != 0
      across = [
        Point { x: max(x - 1, 0), y, z },
        Point { x: x + 1, y, z },
        Point { x, y: max(y - 1, 0), z },
        Point { x, y: y + 1, z },
        Point { x, y, z: max(z - 1, 0) },
        Point { x, y, z: z + 1 },
      ].map(at => if is_coded { level.get(at) else own } else { own })

      for face in 0..6 {
        expect (faces[lane] >> face & 1 == 1) == (across[face] != own)
      }

      expect others[lane] == (across.last_where(label => label != own) else own)
      expect label_across<side>(labels, u8(faces[lane]), first + lane) == others[lane]
    }
  })
}

test "a cell under a split one sees the six that touch it, and nothing beyond the edge" {
  shape = Shape { x: each(1, 2, 4, 5, 16, 17, 32), y: each(1, 2, 3), z: each(1, 2, 4) }
  match Sides.of(shape).cube() {
    1 => expect_plain_neighbors<1>(shape)
    2 => expect_plain_neighbors<2>(shape)
    4 => expect_plain_neighbors<4>(shape)
    8 => expect_plain_neighbors<8>(shape)
    16 => expect_plain_neighbors<16>(shape)
    else => expect_plain_neighbors<32>(shape)
  }
}
