import random

fn counts_of(seen: [(u8, Size)]) -> [Size; 256] {
  var counts: [Size; 256] = [0; 256]
  for (symbol, count) in seen { counts[symbol] = count }
  counts
}

fn lengths(seen: [(u8, Size)]) -> List<Int> {
  Code.fit(counts_of(seen)).symbols.map(entry => Int(entry.length))
}

fn expect_readable(counts: [Size; 256]) {
  code = Code.fit(counts)
  words = code.words()
  var slots = [Slot { symbol: 0, length: 0 }; slot_count]
  code.fill(edit slots)
  for symbol, word in words {
    if counts[symbol] == 0 { continue }
    for after in 0..slot_count >> word.length {
      expect slots[(after << word.length) + word.bits]
        == Slot { symbol: u8(symbol), length: word.length }
    }
  }
}

test "a symbol that was seen reads back, whatever follows it" (seen: List<(u8, u32)>) {
  expect_readable(counts_of(seen.map(((symbol, count)) => (symbol, Size(count)))))
}

test "all 256 symbols read back, however skewed their counts are" {
  steepness = each(0, 1, 7, 48)
  expect_readable(counts_of(List.filled_by(256, i => (u8(i), Size(1 << (i * steepness / 255))))))
}

test "commoner symbols get shorter codes" {
  expect lengths([(3, 10), (5, 1), (8, 4), (9, 2)]) == [1, 3, 2, 3]
  expect lengths([(0, 1), (255, 1000)]) == [1, 1]
}

// The fewest bits for some falling counts, given the words of one length that are still free. Each
// word either goes to the commonest symbol that's left, or they all get a bit longer.
fn fewest_bits(
  counts: [Int],
  free: Int,
  length: Int,
  edit known: Map<(Int, Int, Int), Int?>,
) -> Int? {
  if counts.is_empty() { return 0 }
  if free == 0 or length > max_length { return none }
  key = (counts.size, free, length)
  if known.get(key) is some(found) { return found }

  given = fewest_bits(counts[1..], free - 1, length, edit known).map(n => n + counts[0] * length)
  longer = fewest_bits(counts, min(2 * free, counts.size), length + 1, edit known)
  best = [given, longer].filter_map(bits => bits).min()
  known[key] = best
  best
}

type SymbolCount = Int where 1 <= it <= 40

// Counts of very different sizes make codes that reach the limit.
test "no code within the limit takes fewer bits" (symbols: SymbolCount, seed: u32) {
  var rng = random.new(seed), known = Map<(Int, Int, Int), Int?>()
  counts = List.filled_by(symbols, _ => 1 + rng.below(2 << rng.below(24)))
  fitted = lengths(List.filled_by(symbols, at => (u8(at), Size(counts[at]))))
  bits = List.filled_by(symbols, at => counts[at] * fitted[at]).sum()
  expect fewest_bits(counts.sorted().reversed(), 1, 0, edit known) == bits
}

test "a symbol that's certain costs nothing" {
  expect lengths([(7, 99)]) == [0] and lengths([]).is_empty()
}

test "no code is longer than the limit" {
  expect lengths(List.filled_by(13, i => (u8(i), Size(1 << (2 * i)))))
    == [11, 11, 11, 11, 9, 8, 7, 6, 5, 4, 3, 2, 1]
}

test "only a complete code is accepted" {
  (a, b) = (Slot { symbol: 1, length: 1 }, Slot { symbol: 2, length: 1 })
  expect Code.of([a, b]) is not none
  expect Code.of([a]) is none and Code.of([]) is none
  expect Code.of([b, a]) is none and Code.of([a, a]) is none
  expect Code.of([a, b, Slot { symbol: 3, length: 11 }]) is none
}
