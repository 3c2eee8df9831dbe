// A brick's description, and how it's laid out as a stream of bits. FORMAT.md has the details.
//
// A description starts with the label of the pyramid's top cell, and then has a section for each
// level. There, each cell that touches another label has a mask of the children that take it. Then
// come patches, which give children the new labels that no mask could.

import leb128
import ./bits { Writer }
import ./codebook { Token, Words }
import ./grid { Label }

// A brick that's been described, and is waiting for the codes to be fitted.
pub data Draft {
  // Each label in the brick, in rising order.
  labels: [Label],
  tokens: [Token],
  // The top cell's label, and then that of each patch that has any children.
  arrivals: [Label],
}

// A patch starts with a gap, which is how far its cell's number is past the last patch's. The
// symbols below these two are gaps, and a long one is written as some skips and what's left.
pub const skip: u8 = 254
pub const end_of_section: u8 = 255

// Reading a symbol has to wait for the length of the one before. So the tokens are dealt out in
// turn to four runs of bits, which can be read side by side.
pub const runs = 4

// How many symbols of a run fit in one burst of bits.
pub const symbols_per_burst = 4

// The four sizes at the start of a stream take at most this many bytes.
const longest_header = 3 * runs

// Entropy-codes the description, and returns where in the buffer it starts and ends. A brick with
// one label needs no stream, since its list says it all.
pub simd fn Draft.write(self, words: Words, edit buffer: List<u8>) -> (Size, Size) {
  if @labels.size == 1 { return (0, 0) }

  // A symbol takes under 2 bytes, and a label under 3.
  buffer.grow_to(longest_header + 2 * @tokens.size + 3 * @arrivals.size + bits.slack, 0)
  var size = @write_arrivals(edit buffer[longest_header..])
  var end = longest_header + size
  var header = List<u8>()
  for run in 0..runs {
    leb128.put(edit header, u64(size))
    size = write_run(edit buffer[end..], words, @tokens[min(run, @tokens.size)..])
    end += size
  }

  start = longest_header - header.size
  buffer[start..longest_header].copy_from(header)
  (start, end)
}

// Returns a label's place in a rising list.
pub inline fn place_of(labels: [Label], label: Label) -> Size {
  require labels.size > 0
  claim result < labels.size
  claim if is_rising(labels) and labels.has(label) { labels[result] == label }

  labels[..labels.size - 1].partition_point(other => other < label)
}

pub spec fn is_rising(labels: [Label]) -> Bool {
  every j in 0..labels.size {
    every i in 0..j { labels[i] < labels[j] }
  }
}

// The bits of the arrivals from one of them on.
pub spec fn Draft.arrival_bits(self, at: Int) -> [Bool] {
  decreases @arrivals.size - at

  if not (0 <= at < @arrivals.size) or @labels.is_empty() { return [] }
  label_bits(@labels, @arrivals[at]) + @arrival_bits(at + 1)
}

pub spec fn label_bits(labels: [Label], label: Label) -> [Bool] {
  require labels.size > 0

  bits.spelled(u64(place_of(labels, label)), bits.width_below(labels.size))
}

// The bits of a token and of every fourth one after it.
pub spec fn run_bits(words: Words, tokens: [Token], at: Int) -> [Bool] {
  decreases tokens.size - at + runs

  if not (0 <= at < tokens.size) { return [] }
  token_bits(words, tokens[at]) + run_bits(words, tokens, at + runs)
}

pub spec fn token_bits(words: Words, written: Token) -> [Bool] {
  bits.spelled(words.of(written).bits, words.of(written).length)
}

// Writes each one's place in the list, and returns how many bytes that took.
inline fn Draft.write_arrivals(self, edit buffer: [u8]) -> Size {
  claim bits.holds(buffer, 0, @arrival_bits(0)) and result == (@arrival_bits(0).size + 7) / 8

  var writer = Writer.new()
  width = bits.width_below(@labels.size)
  for at, label in @arrivals {
    invariant writer.written + @arrival_bits(at) == @arrival_bits(0)
    invariant writer.is_in(buffer) and bits.holds(buffer, 0, writer.written)

    writer.put(u64(place_of(@labels, label)), width)
    writer.flush(edit buffer)
  }

  writer.size()
}

// Writes the first token and every fourth one after it, and returns how many bytes that took.
inline fn write_run(edit buffer: [u8], words: Words, tokens: [Token]) -> Size {
  spec all = run_bits(words, tokens, 0)
  claim bits.holds(buffer, 0, all) and result == (all.size + 7) / 8

  var writer = Writer.new()
  rounds = tokens.size / (runs * symbols_per_burst)
  for round in 0..rounds {
    dealt = tokens.chunk(round, runs * symbols_per_burst)
    for k in 0..symbols_per_burst {
      invariant writer.written + run_bits(words, tokens, (round * symbols_per_burst + k) * runs)
        == all

      put(edit writer, words, dealt[k * runs])
    }

    writer.flush(edit buffer)
  }

  for turn in rounds * symbols_per_burst..(tokens.size + runs - 1) / runs {
    invariant writer.written + run_bits(words, tokens, turn * runs) == all

    put(edit writer, words, tokens[turn * runs])
  }

  writer.flush(edit buffer)
  writer.size()
}

inline fn put(edit writer: Writer, words: Words, written: Token) {
  claim writer.written == old writer.written + token_bits(words, written)

  word = words.of(written)
  writer.put(word.bits, word.length)
}
