// What the packer and the unpacker both know about a row of cells before its children are coded. It
// all comes from that level and the one above, so no cell has to wait for another.

import ./grid { Label }
import ./rows { Frame, Offset, Row, join, lanes, load, margin, row_of }
import ./symmetry { Faces, Mask }

pub data Neighbors {
  own: Row,
  // The label across the last face that has another, or the cell's own if none does.
  other: Row,
  faces: Row,
}

// Nothing outside the brick is read, so that it can be unpacked alone. A cell's own label stands in
// for a neighbor out there.
pub inline fn Neighbors.of(
  labels: [Label],
  frame: Frame,
  x: Offset,
  y: Offset,
  z: Offset,
) -> Neighbors {
  window = frame.window()
  at = margin + frame.index(x, y, z)
  own = load(labels, at)
  across = [
    join(1 - x, own, load(labels, at - 1)),
    join(frame.sides.x - 1 - x, load(labels, at + 1), own),
    load(labels, if y > 0 { at - window.row } else { at }),
    load(labels, if y + 1 < frame.sides.y { at + window.row } else { at }),
    load(labels, if z > 0 { at - window.plane } else { at }),
    load(labels, if z + 1 < frame.sides.z { at + window.plane } else { at }),
  ]

  var other = own, faces = [u32(0); lanes]
  for face in 0..6 {
    for lane in 0..lanes {
      differs = across[face][lane] != own[lane]
      other[lane] = if differs { across[face][lane] } else { other[lane] }
      faces[lane] = if differs { faces[lane] | (u32(1) << face) } else { faces[lane] }
    }
  }

  Neighbors { own, other, faces }
}

// Which cells of the level above are split. Nothing is coded for the children of the others.
pub data Above { frame: Frame, splits: [Mask] }

const all_split: [Mask; lanes] = [0xff; lanes]

// The top cell of a brick that has several labels is always coded.
pub fn Above.top(frame: Frame) -> Above { Above { frame, splits: all_split } }

pub inline fn Above.is_split_over(self, x: Offset, y: Offset, z: Offset) -> Bool {
  @splits[@frame.index(x / 2, y / 2, z / 2)] != 0
}

// Returns the faces of those cells in a row that get a mask, and 0 for the others. A cell gets one
// if its parent is split and it touches another label.
pub inline fn Above.open_faces(
  self,
  faces: Row,
  frame: Frame,
  x: Offset,
  y: Offset,
  z: Offset,
) -> Row {
  start = @frame.index(x / 2, y / 2, z / 2)
  parents = rows.load_bytes(@splits, start)
  open = row_of(lane => if parents[lane / 2] != 0 { faces[lane] } else { 0 })
  join(frame.sides.x - x, open, [0; lanes])
}
