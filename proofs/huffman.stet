// Why a symbol reads back. With their bits reversed, the slots that start with a symbol's word are
// one aligned stretch of the table, and no two symbols' stretches overlap.

part of huffman

spec fn covers(symbols: [Slot], counts: [Size]) -> Bool {
  every symbol in 0..counts.size {
    if counts[symbol] > 0 {
      any entry in symbols { entry.symbol == symbol }
    }
  }
}

// How many slots go to those of the symbols before `end` that have some length.
spec fn slots_of(symbols: [Slot], length: Int, end: Int) -> Int {
  claim 0 <= result <= slot_count * max(end, 0)

  if not (0 < end <= symbols.size) { return 0 }
  last = symbols[end - 1].length
  slots_of(symbols, length, end - 1) + if last == length { share(last) } else { 0 }
}

// How many go to those that are shorter.
spec fn slots_below(symbols: [Slot], length: Int, end: Int) -> Int {
  claim 0 <= result <= slot_count * max(end, 0)
  claim if length <= 0 { result == 0 }

  if not (0 < end <= symbols.size) { return 0 }
  last = symbols[end - 1].length
  slots_below(symbols, length, end - 1) + if last < length { share(last) } else { 0 }
}

// Where the next stretch for some length starts, once the symbols before `at` have theirs.
spec fn next_slot(symbols: [Slot], length: Int, at: Int) -> Int {
  slots_below(symbols, length, symbols.size) + slots_of(symbols, length, at)
}

spec fn is_word_of(symbols: [Slot], at: Int, word: Word) -> Bool {
  require 0 <= at < symbols.size

  slot = next_slot(symbols, symbols[at].length, at)
  word.length == symbols[at].length and slot < slot_count and word.bits == reversed(u16(slot))
}

spec fn are_prefix_free(symbols: [Slot], words: [Word; 256]) -> Bool {
  every short in symbols {
    every long in symbols {
      if short.length <= long.length and words[short.symbol].starts(words[long.symbol].bits) {
        short == long
      }
    }
  }
}

// In the table for some length, each slot that starts with a word has its entry.
spec fn is_filled(slots: [Slot; slot_count], length: Length, word: Word, entry: Slot) -> Bool {
  word.length <= length and every next_bits in 0..1 << length {
    if word.starts(next_bits) { slots[next_bits] == entry }
  }
}

spec fn keeps_filled(
  short: [Slot; slot_count],
  from_length: Length,
  long: [Slot; slot_count],
  to_length: Length,
) -> Bool {
  every word: Word {
    every entry: Slot {
      if is_filled(short, from_length, word, entry) { is_filled(long, to_length, word, entry) }
    }
  }
}

proof fn lengths_are_apart(symbols: [Slot], short: Int, long: Int, end: Int) {
  claim if short < long {
    slots_below(symbols, short, end) + slots_of(symbols, short, end)
      <= slots_below(symbols, long, end)
  }
}

proof fn slots_grow(symbols: [Slot], at: Int, end: Int) {
  require 0 <= at < end <= symbols.size
  decreases end

  spec length = symbols[at].length
  claim slots_of(symbols, length, at) + share(length) <= slots_of(symbols, length, end)

  if at + 1 < end { slots_grow(symbols, at, end - 1) }
}

spec fn is_aligned(slot: Int, length: Length) -> Bool {
  opaque

  slot % share(length) == 0
}

proof fn slots_below_are_aligned(symbols: [Slot], length: Length, end: Int) {
  require 0 <= end <= symbols.size
  decreases end
  claim is_aligned(slots_below(symbols, length, end), length)

  if end > 0 { slots_below_are_aligned(symbols, length, end - 1) }
}

proof fn next_slot_is_aligned(symbols: [Slot], length: Length, at: Int) {
  require 0 <= at <= symbols.size
  decreases at
  claim is_aligned(next_slot(symbols, length, at), length)

  if at == 0 {
    slots_below_are_aligned(symbols, length, symbols.size)
  } else {
    next_slot_is_aligned(symbols, length, at - 1)
  }
}

proof fn slot_is_in_table(symbols: [Slot], at: Int) {
  require 0 <= at < symbols.size, slots_below(symbols, max_length + 1, symbols.size) == slot_count

  spec length = symbols[at].length
  claim next_slot(symbols, length, at) < slot_count
  claim is_aligned(next_slot(symbols, length, at), length)

  next_slot_is_aligned(symbols, length, at)
  slots_grow(symbols, at, symbols.size)
  lengths_are_apart(symbols, length, max_length + 1, symbols.size)
}

proof fn aligned_word_fits(slot: u16, length: Length) {
  require slot < slot_count, is_aligned(slot, length)
  claim reversed(slot) >> length == 0
}

proof fn prefix_is_in_stretch(slot: u16, length: Length, other: u16) {
  require slot < slot_count, other < slot_count
  require Word { bits: reversed(slot), length }.starts(reversed(other))
  claim slot <= other < slot + share(length)
}

proof fn words_differ(symbols: [Slot], words: [Word; 256], i: Int, j: Int) {
  require 0 <= i < symbols.size, 0 <= j < symbols.size
  require is_word_of(symbols, i, words[symbols[i].symbol])
  require is_word_of(symbols, j, words[symbols[j].symbol])
  claim if words[symbols[i].symbol].starts(words[symbols[j].symbol].bits) { i == j }

  (own, other) = (symbols[i].length, symbols[j].length)
  if i != j and words[symbols[i].symbol].starts(words[symbols[j].symbol].bits) {
    prefix_is_in_stretch(u16(next_slot(symbols, own, i)), own, u16(next_slot(symbols, other, j)))
    slots_grow(symbols, min(i, j), max(i, j))
    slots_grow(symbols, i, symbols.size)
    slots_grow(symbols, j, symbols.size)
    lengths_are_apart(symbols, own, other, symbols.size)
    lengths_are_apart(symbols, other, own, symbols.size)
  }
}

proof fn words_are_prefix_free(symbols: [Slot], words: [Word; 256]) {
  require every i in 0..symbols.size { is_word_of(symbols, i, words[symbols[i].symbol]) }
  claim are_prefix_free(symbols, words)

  prove every i in 0..symbols.size {
    every j in 0..symbols.size {
      if words[symbols[i].symbol].starts(words[symbols[j].symbol].bits) { i == j }
    }
  } by {
    words_differ(symbols, words, i, j)
  }
}
