// Makes a file with a valid header and checksum, whatever the directory says.
fn sealed(directory: [u8], streams: [u8] = []) -> List<u8> {
  var out = concat(["FOSL", [u8(1)], u64(directory.size).le_bytes(), directory])
  out.put_le32(checksum(out))
  out.extend(streams)
  out
}

fn two_bricks() -> List<u8> {
  var model = Model.certain()
  model.set(5, Odds.of_shares([300, 0, 2]) else never)
  bricks = [
    PackedBrick { labels: [7], stream: [] },
    PackedBrick { labels: [3, 200], stream: [9, 8] },
  ]
  write(Layout.new(Shape { x: 3, y: 2, z: 1 }, 2), model, bricks)
}

test "the layout of a file, worked by hand" {
  directory = concat([
    [u8(3), 2, 1, 1],              // The shape and the depth.
    [u8(1), 5, 0xac, 0x02, 0, 2],  // The model.
    [u8(1), 7],
    [u8(2), 3, 0xc4, 0x01, 2],
    checksum([9, 8]).le_bytes(),
  ])

  expect two_bricks() == sealed(directory, [9, 8])
}

test "a directory is read back" {
  bytes = two_bricks()
  directory = read_directory(bytes)
  expect directory.layout == Layout { shape: Shape { x: 3, y: 2, z: 1 }, depth: 1 }
  expect directory.model.odds[5].share(1) == 300 and directory.model.odds[4] == rans.certain
  expect directory.labels == [7, 3, 200]
  expect directory.entries[1].labels == Span { start: 1, end: 3 }
  expect directory.entries[1].stream == Span { start: bytes.size - 2, end: bytes.size }
}

test "a file of the wrong kind or length is refused" {
  bytes = two_bricks()
  expect read_directory("GIF89a") fails :not_a_volume
  expect read_directory(concat(["FOSL", [u8(2)]])) fails :unknown_version(2)
  expect read_directory(concat([bytes, [u8(0)]])) fails :trailing_bytes
  for size in 4..bytes.size { expect read_directory(bytes[..size]) fails :truncated }
}

test "a directory that says something impossible is refused, even with a good checksum" {
  expect read_directory(sealed([1, 1, 1, 1, 0, 1, 7])) succeeds

  huge: List<u8> = [0x80, 0x80, 0x80, 0x80, 0x10]  // 2^32
  directories: List<List<u8>> = [
    [1, 1, 1, 0, 0, 1, 7],  // Bricks of one cell.
    [1, 1, 1, 7, 0, 1, 7],  // Bricks of 128 cells on a side.
    [1, 1, 1, 1, 0, 0],  // A brick with no labels.
    [2, 2, 2, 1, 0, 9, 0, 0, 0, 0, 0, 0, 0, 0, 0, 0, 0, 0, 0, 0],  // Nine labels in eight cells.
    [3, 1, 1, 1, 0, 1, 7],  // A brick is missing.
    [1, 1, 1, 1, 0, 1, 7, 1, 7],  // A brick too many.
    [1, 1, 1, 1, 1, 0xff, 0x7f, 1, 1, 1, 1, 7],  // A context that doesn't exist.
    [1, 1, 1, 1, 1, 0, 0x80, 0x20, 1, 0, 1, 7],  // Shares of 4,097 slots.
    concat([[u8(1), 1, 1, 1, 0, 1], huge]),  // A label of 33 bits.
    concat([huge, [u8(1), 1, 1, 0, 1, 7]]),  // Billions of bricks that aren't there.
    concat([huge, huge, huge, [u8(1), 0]]),  // Too many bricks to count.
  ]

  for directory in directories {
    expect read_directory(sealed(directory)) fails :bad_directory
  }
}
