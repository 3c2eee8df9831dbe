// A surface looks much the same whichever way it faces. So a mask of children is mirrored and
// turned to a standard pose before it's coded, and nine small codes serve all 63 kinds of
// surroundings.

// The faces of a cell across which there's another label. Bits 0 and 1 are the near and far faces
// along x, 2 and 3 along y, and 4 and 5 along z.
pub type Faces = u8 where it < 64

pub spec fn are_faces(bytes: [u8]) -> Bool {
  every faces in bytes { faces < 64 }
}

// A set of a cell's children. Bit k is child k, and bits 0, 1 and 2 of k say whether it's in the
// far half along x, y and z.
pub type Mask = u8

// What's left of some faces once mirroring and turning are ignored. Class 0 has no faces.
pub type Class = u8 where it < class_count

pub const class_count = 10

pub inline fn class_of(faces: Faces) -> Class { tables.classes[faces] }

pub inline fn posed(faces: Faces, mask: Mask) -> Mask {
  claim unposed(faces, result) == mask
  claim if mask is 0 | 0xff { result == mask }

  // The build has tried every entry of the tables.
  prove poses_are_undone
  tables.posed[faces][mask]
}

pub inline fn unposed(faces: Faces, mask: Mask) -> Mask { tables.unposed[faces][mask] }

data Tables { classes: [Class; 64], posed: [[Mask; 256]; 64], unposed: [[Mask; 256]; 64] }

const tables = Tables.new()
const poses_are_undone: Bool = tables.undo_each_other()

fn Tables.undo_each_other(self) -> Bool {
  every faces in 0..64 {
    @posed[faces][0] == 0
      and @posed[faces][0xff] == 0xff
      and every mask in 0..256 { @unposed[faces][@posed[faces][mask]] == mask }
  }
}

fn Tables.new() -> Tables {
  var made = Tables { classes: [0; 64], posed: [[0; 256]; 64], unposed: [[0; 256]; 64] }
  for faces in 0..64 {
    sides = [faces & 3, faces >> 2 & 3, faces >> 4]
    two_sided = sides.count(side => side == 3)
    made.classes[faces] = u8([0, 4, 7, 9][two_sided] + sides.count(side => side is 1 | 2))

    places = standard_places(sides)
    for mask in 0..256 {
      var moved = 0
      for child in 0..8 { moved |= (mask >> child & 1) << places[child] }
      made.posed[faces][mask] = u8(moved)
      made.unposed[faces][moved] = u8(mask)
    }
  }

  made
}

// Returns where each child goes in the standard pose, given the two face bits of each axis. There
// the axes with more faces come first, and a face that's alone on its axis is the near one.
fn standard_places(sides: [Int; 3]) -> List<Int> {
  axes = [0, 1, 2].sorted_by(axis => -sides[axis].count_ones())
  List.filled_by(8, child => {
    var place = 0
    for rank, axis in axes {
      place |= ((child >> axis & 1) ^ Int(sides[axis] == 2)) << rank
    }

    place
  })
}
