fn counts_of(seen: [(u8, Size)]) -> [Size; 256] {
  var counts: [Size; 256] = [0; 256]
  for (symbol, count) in seen { counts[symbol] = count }
  counts
}

fn lengths(seen: [(u8, Size)]) -> List<Int> {
  Code.fit(counts_of(seen)).symbols.map(entry => Int(entry.length))
}

fn expect_readable(counts: [Size; 256]) {
  code = Code.fit(counts)
  words = code.words()
  var slots = [Slot { symbol: 0, length: 0 }; slot_count]
  code.fill(edit slots)
  for symbol, word in words {
    if counts[symbol] == 0 { continue }
    for after in 0..slot_count >> word.length {
      expect slots[(after << word.length) + word.bits]
        == Slot { symbol: u8(symbol), length: word.length }
    }
  }
}

test "a symbol that was seen reads back, whatever follows it" (seen: List<(u8, u32)>) {
  expect_readable(counts_of(seen.map(((symbol, count)) => (symbol, Size(count)))))
}

test "so do all 256, however skewed their counts are" {
  steepness = each(0, 1, 7, 48)
  expect_readable(counts_of(List.filled_by(256, i => (u8(i), Size(1 << (i * steepness / 255))))))
}

test "commoner symbols get shorter codes" {
  expect lengths([(3, 10), (5, 1), (8, 4), (9, 2)]) == [1, 3, 2, 3]
  expect lengths([(0, 1), (255, 1000)]) == [1, 1]
}

test "a symbol that's certain costs nothing" {
  expect lengths([(7, 99)]) == [0] and lengths([]).is_empty()
}

test "no code is longer than the limit" {
  expect lengths(List.filled_by(13, i => (u8(i), Size(1 << (2 * i)))))
    == [11, 11, 11, 11, 9, 8, 7, 6, 5, 4, 3, 2, 1]
}

test "only a complete code is accepted" {
  (a, b) = (Slot { symbol: 1, length: 1 }, Slot { symbol: 2, length: 1 })
  expect Code.of([a, b]) is not none
  expect Code.of([a]) is none and Code.of([]) is none
  expect Code.of([b, a]) is none and Code.of([a, a]) is none
  expect Code.of([a, b, Slot { symbol: 3, length: 11 }]) is none
}
