test "what's written is read back" (fields: List<(u64, Width)>) {
  var buffer = List.filled(8 * fields.size + slack, u8(0xff)), writer = Writer.new()
  for (word, width) in fields {
    writer.put(u64(low_bits(word, width)), width)
    writer.flush(edit buffer)
  }

  var position = 0
  for (word, width) in fields {
    expect low_bits(peek(buffer, position) else never, width) == low_bits(word, width)
    position += width
  }

  expect position.ceil_div(8) == writer.size()
}

test "the lowest bit comes first" {
  var buffer = [u8(0); 16], writer = Writer.new()
  writer.put(0b101, 3)
  writer.put(0b100_0001, 7)
  writer.put(0x3fff, 14)
  writer.flush(edit buffer)
  expect buffer[..4] == [0b0000_1101, 0b1111_1110, 0xff, 0]
}

test "there's nothing to peek at past the end" {
  expect peek([u8(1); 9], 15) is not none and peek([u8(1); 9], 16) is none
}

test width_below {
  1 => 0
  2 => 1
  4 => 2
  5 => 3
}
