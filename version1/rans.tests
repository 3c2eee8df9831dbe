// A symbol comes with counts to make its odds from, and a number with how far its limit is above
// it.
type Item = symbol(Symbol, [u16; 4]) | number(u32, u32)

fn odds_with(symbol: Symbol, counts: [u16; 4]) -> Odds {
  var seen: [Count; 4] = [counts[0], counts[1], counts[2], counts[3]]
  seen[symbol] += 1
  Odds.of_counts(seen)
}

fn limit(number: u32, gap: u32) -> u32 { (number / 2) + (gap / 2) + 1 }

test "what's written is read back, to the last byte" (items: List<Item>) {
  var writer = Writer.new()
  for item in reverse items {
    match item {
      :symbol(symbol, counts) => writer.put(odds_with(symbol, counts), symbol)
      :number(number, gap) => writer.put_below(number / 2, limit(number, gap))
    }
  }

  bytes = writer.finish()
  var reader = Reader.new(bytes)
  for item in items {
    match item {
      :symbol(symbol, counts) => { expect reader.next(odds_with(symbol, counts)) == symbol }
      :number(number, gap) => { expect reader.next_below(limit(number, gap)) == number / 2 }
    }
  }

  expect reader.is_finished()
}

test "a stream is about as long as its entropy" {
  // One symbol in ten is a 1, which is 0.469 bits for each, or 586 bytes. The state adds up to 4.
  odds = Odds.of_counts([9, 1, 0, 0])
  var writer = Writer.new()
  for i in 0..10_000 { writer.put(odds, Int(i % 10 == 0)) }
  expect 586 <= writer.finish().size <= 592
}

test "a certain symbol costs nothing" {
  expect Odds.of_counts([0, 0, 0, 0]) == certain and Odds.of_counts([5, 0, 0, 0]) == certain

  var writer = Writer.new()
  for _ in 0..1000 { writer.put(certain, 0) }
  expect writer.finish() == [0, 0, 1, 0]
}

test "the rarest symbol keeps a slot" {
  expect Odds.of_counts([1, 1 << 48, 0, 1]).bounds == [0, 1, 4095, 4095, 4096]
}

test "shares can't take more slots than there are" {
  expect Odds.of_shares([4000, 90, 6])?.bounds == [0, 0, 4000, 4090, 4096]
  expect Odds.of_shares([4000, 90, 7]) is none
}

test "a stream that runs out, or holds too large a number, is refused" {
  expect Reader.new([0, 0, 1]) fails BadStream {}

  var empty = Reader.new([0, 0, 1, 0])
  expect empty.next_below(2) fails BadStream {}

  var writer = Writer.new()
  writer.put_below(3, 4)
  bytes = writer.finish()
  var reader = Reader.new(bytes)
  expect reader.next_below(3) fails BadStream {}
}
