// A brick's description, and how it's laid out as a stream of bits. FORMAT.md has the details.
//
// A description starts with the label of the pyramid's top cell, and then has a section for each
// level. There, each cell that touches another label has a mask of the children that take it. Then
// come patches, which give children the new labels that no mask could.

import leb128
import ./bits { Writer }
import ./codebook { Token, Words }
import ./grid { Label }

// A brick that's been described, and is waiting for the codes to be fitted.
pub data Draft {
  // Each label in the brick, in rising order.
  labels: List<Label>,
  tokens: List<Token>,
  // The top cell's label, and then that of each patch that has any children.
  arrivals: List<Label>,
}

// A patch starts with a gap, which is how far its cell's number is past the last patch's. The
// symbols below these two are gaps, and a long one is written as some skips and what's left.
pub const skip: u8 = 254
pub const end_of_section: u8 = 255

// Reading a symbol has to wait for the length of the one before. So the tokens are dealt out in
// turn to four runs of bits, which can be read side by side.
pub const runs = 4

// How many symbols of a run fit in one burst of bits.
pub const depth = 4

pub fn Draft.uniform(label: Label) -> Draft { Draft { labels: [label], tokens: [], arrivals: [] } }

// Entropy-codes the description. A brick with one label needs no stream, since its list says it
// all.
pub simd fn Draft.stream(self, words: Words, edit buffer: List<u8>) -> List<u8> {
  if @labels.size == 1 { return [] }

  // A symbol takes under 2 bytes, and a label under 3.
  buffer.grow_to(2 * @tokens.size + 3 * @arrivals.size + bits.slack, 0)
  var ends: [Size; runs] = [0; runs]
  var end = @write_arrivals(edit buffer)
  for run in 0..runs {
    ends[run] = end
    end += write_run(edit buffer[end..], words, @tokens[min(run, @tokens.size)..])
  }

  var stream = List<u8>(), start = 0
  stream.reserve_exact(end + 3 * runs)
  for next in ends {
    leb128.put(edit stream, u64(next - start))
    start = next
  }

  stream.extend(buffer[..end])
  stream
}

// Writes each one's place in the list, and returns how many bytes that took.
inline fn Draft.write_arrivals(self, edit buffer: [u8]) -> Size {
  var writer = Writer.new()
  width = bits.width_below(@labels.size)
  for label in @arrivals {
    writer.put(u64(@labels.partition_point(other => other < label)), width)
    writer.flush(edit buffer)
  }

  writer.size()
}

// Writes the first token and every fourth one after it, and returns how many bytes that took.
inline fn write_run(edit buffer: [u8], words: Words, tokens: [Token]) -> Size {
  var writer = Writer.new()
  for round in 0..tokens.size / (runs * depth) {
    dealt = tokens.chunk(round, runs * depth)
    for k in 0..depth { put(edit writer, words, dealt[k * runs]) }
    writer.flush(edit buffer)
  }

  for at in tokens.size / (runs * depth) * runs * depth..tokens.size by runs {
    put(edit writer, words, tokens[at])
  }

  writer.flush(edit buffer)
  writer.size()
}

inline fn put(edit writer: Writer, words: Words, written: Token) {
  word = words.of(written)
  writer.put(word.bits, word.length)
}
