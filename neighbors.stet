// What the packer and the unpacker both know about a cell before its children are coded. It all
// comes from that level and the one above, so no cell has to wait for another.

import ./cube { Sides, margin, parent }
import ./grid { Label }
import ./rows { Row, lanes, row_of }
import ./symmetry { Faces, Mask, are_faces }

// Returns how far along the list the neighbor across each face is.
pub inline fn steps<side>() -> [Int; 6] { [-1, 1, -side, side, -side * side, side * side] }

// Whether there's a cell of the brick across each of some faces.
pub spec fn are_inner<side>(sides: Sides, number: Int, faces: u8) -> Bool {
  opaque

  every face in 0..6 {
    if has_bit(faces, face) { cube.is_cell<side>(sides, number + steps<side>()[face]) }
  }
}

spec fn inner_faces<side>(sides: Sides, number: Size) -> u8 {
  along(number % side, sides.x, 1)
    & along(number / side % side, sides.y, 4)
    & along(number / (side * side), sides.z, 16)
}

// Gives each cell the faces that are inside the brick. Nothing outside it counts as a neighbor, so
// that it can be unpacked alone. The faces have to start out empty.
internal inline fn mark_inner_faces<side>(edit faces: [u8], sides: Sides) {
  proved require max(sides.x, max(sides.y, sides.z)) <= side and side * side * side <= faces.size
  proved require every empty in faces { empty == 0 }
  claim never panics
  claim are_faces(faces)
  claim every number, inner in faces { are_inner<side>(sides, number, inner) } by {
    inner_faces_are_inner<side>(sides, number)
  }

  var line = [u8(0); side], plane = [u8(0); side * side]
  for x in 0..side { line[x] = along(x, sides.x, 1) }
  for y in 0..side {
    invariant every k in 0..y * side {
      plane[k] == along(k % side, sides.x, 1) & along(k / side, sides.y, 4)
    }

    mask = along(y, sides.y, 4)
    edit part = plane[y * side..(y + 1) * side]
    for x in 0..side { part[x] = line[x] & mask }
  }

  for z in 0..sides.z {
    invariant every number, inner in faces {
      inner == if number < z * side * side { inner_faces<side>(sides, number) } else { 0 }
    }

    mask = along(z, sides.z, 16)
    edit part = faces[z * plane.size..(z + 1) * plane.size]
    for k in 0..plane.size { part[k] = plane[k] & mask }
  }
}

// Returns the faces that a position along one axis doesn't rule out.
inline fn along(at: Int, extent: Int, near: u8) -> u8 {
  outer = u8(Int(at == 0)) * near + u8(Int(at + 1 == extent)) * 2 * near
  if at < extent { 63 - outer } else { 0 }
}

// Returns the inner faces across which each cell of a row has another label. A cell whose parent
// isn't split gets none, since nothing is coded for it.
internal inline fn open_faces<side>(
  labels: [Label],
  inner: [u8],
  above: [Mask],
  number: Size,
) -> Row {
  proved require number % lanes == 0 and number < side * side * side
  proved require labels.size == side * side * side + 2 * margin<side>()
  proved require inner.size == side * side * side + lanes
  proved require above.size == side * side * side / 8 + lanes
  claim never panics
  claim every open in result { open < 64 }
  claim every lane, open in result { open & ~u32(inner[number + lane]) == 0 }
  claim every lane in 0..lanes {
    every face in 0..6 {
      cell = margin<side>() + number + lane
      if has_bit(result[lane], face) { labels[cell + steps<side>()[face]] != labels[cell] }
    }
  }

  at = margin<side>() + number
  own = rows.load(labels, at)
  var faces = [u32(0); lanes]
  for face in 0..6 {
    across = rows.load(labels, at + steps<side>()[face])
    for lane in 0..lanes {
      faces[lane] |= if across[lane] != own[lane] { u32(1) << face } else { 0 }
    }
  }

  allowed = rows.load_bytes(inner, number)
  parents = rows.load_bytes(above, parent<side>(number))
  row_of(lane => if parents[parent<side>(lane)] != 0 { faces[lane] & allowed[lane] } else { 0 })
}

// Returns the label across the last of each cell's faces, or its own if it has none.
internal inline fn labels_across<side>(labels: [Label], faces: Row, number: Size) -> Row {
  proved require number % lanes == 0 and number < side * side * side
  proved require labels.size == side * side * side + 2 * margin<side>()
  claim never panics
  claim every lane in 0..lanes {
    result[lane] == label_across<side>(labels, u8(faces[lane] & 63), number + lane)
  }

  at = margin<side>() + number
  var others = rows.load(labels, at)
  for face in 0..6 {
    others = rows.choose(faces, u32(1) << face, rows.load(labels, at + steps<side>()[face]), others)
  }

  others
}

// Does the same for one cell.
pub inline fn label_across<side>(labels: [Label], faces: Faces, number: Size) -> Label {
  labels[
    margin<side>() + number + [0, -1, 1, -side, side, -side * side, side * side][faces.bit_width()]
  ]
}

proof fn inner_faces_are_inner<side>(sides: Sides, number: Size) {
  require max(sides.x, max(sides.y, sides.z)) <= side
  claim are_inner<side>(sides, number, inner_faces<side>(sides, number))
}
