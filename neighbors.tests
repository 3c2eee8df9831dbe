import ./grid { Grid, Point, Shape }
import ./samples { Texture }

// Lays out a level in its frame, with a label that no cell has in the padding.
fn framed(level: Grid, frame: Frame) -> List<Label> {
  var labels = List.filled(frame.size() + 2 * margin, Label(999))
  for index, label in level.cells {
    at = level.shape.point(index)
    labels[margin + frame.index(at.x, at.y, at.z)] = label
  }

  labels
}

test "each cell sees the six that touch it, and nothing beyond the edge" {
  shape = Shape { x: each(1, 5, 16, 17, 32), y: each(1, 3), z: each(1, 4) }
  level = samples.textured(shape, :speckle, 1)
  frame = Frame.of(shape, 0)
  labels = framed(level, frame)
  for index, own in level.cells {
    Point { x, y, z } = shape.point(index)
    across = [
      Point { x: max(x - 1, 0), y, z },
      Point { x: x + 1, y, z },
      Point { x, y: max(y - 1, 0), z },
      Point { x, y: y + 1, z },
      Point { x, y, z: max(z - 1, 0) },
      Point { x, y, z: z + 1 },
    ].map(at => level.get(at) else own)

    seen = Neighbors.of(labels, frame, x - x % lanes, y, z)
    expect seen.own[x % lanes] == own
    expect seen.other[x % lanes] == (across.last_where(label => label != own) else own)
    for face in 0..6 {
      expect (seen.faces[x % lanes] >> face & 1 == 1) == (across[face] != own)
    }
  }
}

test "only the children of split cells get masks" {
  shape = Shape { x: 5, y: 1, z: 1 }
  var splits = [Mask(0); lanes]
  (splits[0], splits[2]) = (4, 1)
  above = Above { frame: Frame.of(shape, 1), splits }
  open = above.open_faces([7; lanes], Frame.of(shape, 0), 0, 0, 0)
  expect open == [7, 7, 0, 0, 7, 0, 0, 0, 0, 0, 0, 0, 0, 0, 0, 0]
  expect above.is_split_over(1, 0, 0) and not above.is_split_over(2, 0, 0)
}
