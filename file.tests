import ./huffman { Code, Slot }
import ./version1/rans { Odds }

// Makes a file with a valid header and checksum, whatever the directory says.
fn sealed(directory: [u8], streams: [u8] = [], version: u8 = 1) -> List<u8> {
  var out = concat(["FOSL", [version], u64(directory.size).le_bytes(), directory])
  out.put_le32(checksum(out))
  out.extend(streams)
  out
}

fn two_bricks() -> List<u8> {
  var model = Model.certain()
  model.set(5, Odds.of_shares([300, 0, 2]) else never)
  var part = Part.new()
  part.add([7], [])
  part.add([3, 200], [9, 8])
  write(Layout.new(Shape { x: 3, y: 2, z: 1 }, 2), :version1(model), [part])
}

test "the layout of a file, worked by hand" {
  directory = concat([
    [u8(3), 2, 1, 1],              // The shape and the depth.
    [u8(1), 5, 0xac, 0x02, 0, 2],  // The model.
    [u8(1), 7],
    [u8(2), 3, 0xc4, 0x01, 2],
    checksum([9, 8]).le_bytes(),
  ])

  expect two_bricks() == sealed(directory, [9, 8])
}

test "a directory is read back" {
  bytes = two_bricks()
  directory = read_directory(bytes)
  expect directory.layout == Layout { shape: Shape { x: 3, y: 2, z: 1 }, depth: 1 }
  :version1(model) = directory.coding else panic("the file is of version 1")
  expect model.odds[5].share(1) == 300 and model.odds[4] == rans.certain
  expect directory.labels == [7, 3, 200]
  expect directory.entries[1].labels == Span { start: 1, end: 3 }
  expect directory.entries[1].stream == Span { start: bytes.size - 2, end: bytes.size }
}

test "a file of the wrong kind or length is refused" {
  bytes = two_bricks()
  expect read_directory("GIF89a") fails :not_a_volume
  expect read_directory(concat(["FOSL", [u8(3)]])) fails :unknown_version(3)
  expect read_directory(concat(["FOSL", [u8(0)]])) fails :unknown_version(0)
  expect read_directory(concat([bytes, [u8(0)]])) fails :trailing_bytes
  for size in 4..bytes.size { expect read_directory(bytes[..size]) fails :truncated }
}

test "a directory that says something impossible is refused, even with a good checksum" {
  expect read_directory(sealed([1, 1, 1, 1, 0, 1, 7])) succeeds

  huge: List<u8> = [0x80, 0x80, 0x80, 0x80, 0x10]  // 2^32
  directories: List<List<u8>> = [
    [1, 1, 1, 0, 0, 1, 7],  // Bricks of one cell.
    [1, 1, 1, 7, 0, 1, 7],  // Bricks of 128 cells on a side.
    [1, 1, 1, 1, 0, 0],  // A brick with no labels.
    [2, 2, 2, 1, 0, 9, 0, 0, 0, 0, 0, 0, 0, 0, 0, 0, 0, 0, 0, 0],  // Nine labels in eight cells.
    [3, 1, 1, 1, 0, 1, 7],  // A brick is missing.
    [1, 1, 1, 1, 0, 1, 7, 1, 7],  // A brick too many.
    [1, 1, 1, 1, 1, 0xff, 0x7f, 1, 1, 1, 1, 7],  // A context that doesn't exist.
    [1, 1, 1, 1, 1, 0, 0x80, 0x20, 1, 0, 1, 7],  // Shares of 4,097 slots.
    concat([[u8(1), 1, 1, 1, 0, 1], huge]),  // A label of 33 bits.
    concat([huge, [u8(1), 1, 1, 0, 1, 7]]),  // Billions of bricks that aren't there.
    concat([huge, huge, huge, [u8(1), 0]]),  // Too many bricks to count.
  ]

  for directory in directories {
    expect read_directory(sealed(directory)) fails :bad_directory
  }
}

test "a codebook, worked by hand" {
  var book = Codebook.unused()
  symbols: List<Slot> = [Slot { symbol: 2, length: 1 }, Slot { symbol: 11, length: 1 }]
  book.set(5, Code.of(symbols) else never)
  var part = Part.new()
  part.add([7], [])
  bytes = write(Layout.new(Shape { x: 1, y: 1, z: 1 }, 2), :version2(book), [part])
  expect bytes == sealed([1, 1, 1, 1, 1, 5, 2, 0x21, 0x81, 0x01, 1, 7], version: 2)

  :version2(found) = read_directory(bytes).coding else panic("the file is of version 2")
  expect found.codes[5].symbols == symbols and found.codes[4].symbols.is_empty()
}

test "an impossible codebook is refused" {
  books: List<List<u8>> = [
    [1, 22, 1, 0],          // A context that doesn't exist.
    [1, 0, 0],              // No symbols.
    [1, 0, 1, 1],           // Half of a code.
    [1, 0, 3, 1, 1, 1],     // Too many short codes.
    [1, 0, 1, 12],          // A code that's too long.
    [1, 0, 1, 0x80, 0x20],  // Symbol 256.
  ]

  expect read_directory(sealed([1, 1, 1, 1, 1, 21, 1, 0, 1, 7], version: 2)) succeeds
  for book in books {
    expect read_directory(
      sealed(concat([[u8(1), 1, 1, 1], book, [u8(1), 7]]), version: 2)
    ) fails :bad_directory
  }
}
