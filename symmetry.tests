// The children that touch each of the six faces.
const touching: [Mask; 6] = [0x55, 0xaa, 0x33, 0xcc, 0x0f, 0xf0]

test "every mask comes back from its pose, with as many children" {
  for faces in 0..64 {
    for mask in 0..256 {
      turned = posed(u8(faces), u8(mask))
      expect unposed(u8(faces), turned) == mask and turned.count_ones() == mask.count_ones()
    }
  }
}

test "the children at a lone face all look alike" {
  face = each(0..6)
  expect class_of(u8(1) << face) == 1
  expect posed(u8(1) << face, touching[face]) == touching[0]
}

test "the child in a corner looks the same in every corner" {
  child = each(0..8)
  faces = u8((1 << (child & 1)) + (4 << (child >> 1 & 1)) + (16 << (child >> 2)))
  expect class_of(faces) == 3 and posed(faces, u8(1) << child) == 1
}

test class_of {
  0b00_00_00 => 0
  0b10_00_01 => 2
  0b00_11_00 => 4
  0b01_11_10 => 6
  0b11_00_11 => 7
  0b11_10_11 => 8
  0b11_11_11 => 9
}
