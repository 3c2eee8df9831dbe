// Why the masks read back. `read_masks` gives what reading one symbol at a time would, and that
// gives what was written.

part of reader

spec fn Reader.has_arrival(self, first_bit: Size, label: Label) -> Bool {
  first_bit / 8 + bits.slack <= @buffer.size
    and bits.holds(@buffer, first_bit, draft.label_bits(@labels, label))
}

// The masks of one level, and where in a buffer each run of them starts.
pub spec data MaskRuns {
  slots: Slots,
  buffer: List<u8>,
  starts: [Size; runs],
  level: Level,
  open: List<u16>,
  faces: List<u8>,
}

spec fn MaskRuns.faces_of(self, at: Int) -> symmetry.Faces {
  opaque

  symmetry.Faces.of(@faces.get(@open.get(at) else 0) else 0) else 0
}

spec fn MaskRuns.context(self, at: Int) -> Context {
  mask_context(@level, symmetry.class_of(@faces_of(at)))
}

spec fn MaskRuns.slot(self, at: Int, first_bit: Int) -> Slot {
  opaque

  @slots.read(@context(at), low_bits.word_at(@buffer, first_bit))
}

// A symbol starts where the one before it in its run ends.
spec fn MaskRuns.position(self, at: Int) -> Int {
  opaque

  decreases at

  if at < runs { return @starts[max(at, 0)] }
  earlier = @position(at - runs)
  earlier + @slot(at - runs, earlier).length
}

spec fn MaskRuns.mask(self, at: Int) -> Mask {
  opaque

  symmetry.unposed(@faces_of(at), @slot(at, @position(at)).symbol)
}

spec fn MaskRuns.are_next(self, positions: [Size; runs], at: Int) -> Bool {
  [a, b, c, d] = positions
  a == @position(at)
    and b == @position(at + 1)
    and c == @position(at + 2)
    and d == @position(at + 3)
}

spec fn MaskRuns.is_in_order(self) -> Bool {
  every j in 0..@open.size {
    every i in 0..j { @open[i] < @open[j] }
  }
}

// The first `count` of the open cells have their masks.
spec fn MaskRuns.is_read(self, splits: [Mask], count: Int) -> Bool {
  not @is_in_order() or every at in 0..min(count, @open.size) { splits.get(@open[at]) == @mask(at) }
}

// Whether a word was peeked at a position and marked, and has since had some bits shifted out.
spec fn is_marked(word: u64, buffer: [u8], start: Int, used: Int) -> Bool {
  word.leading_zeros() == used
    and low_bits.word_matches(word, buffer, start + used, 0, bits.burst - used)
}

proof fn shift_keeps_mark(word: u64, buffer: [u8], start: Int, used: Int, length: huffman.Length) {
  require is_marked(word, buffer, start, used), used + length <= bits.burst
  claim is_marked(word >> length, buffer, start, used + length)

  bits.bits_are_dropped(word, length)
  prove (word >> length).leading_zeros() == word.leading_zeros() + length by bits
}

proof fn same_bits_give_same_slot(word: u64, buffer: [u8], first_bit: Int) {
  require low_bits.word_matches(word, buffer, first_bit, 0, max_length)
  claim word % huffman.slot_count == low_bits.word_at(buffer, first_bit) % huffman.slot_count

  low_bits.word_at_matches(buffer, first_bit)
  bits.low_bits_agree(word, low_bits.word_at(buffer, first_bit), max_length)
}

// A marked word that hasn't yet given all of a burst's symbols has enough bits left for another.
proof fn reads_next(mask_runs: MaskRuns, at: Int, word: u64, start: Int, given: Int) {
  require 0 <= at < mask_runs.open.size,
    mask_runs.open[at] < mask_runs.faces.size,
    are_faces(mask_runs.faces)
  require is_marked(word, mask_runs.buffer, start, mask_runs.position(at) - start)
  require given < symbols_per_burst, mask_runs.position(at) - start <= given * max_length

  spec seen = mask_runs.faces[mask_runs.open[at]]
  spec slot = mask_runs.slots.read(mask_context(mask_runs.level, symmetry.class_of(seen)), word)
  claim symmetry.unposed(seen, slot.symbol) == mask_runs.mask(at)
  claim mask_runs.position(at + runs) == mask_runs.position(at) + slot.length
  claim is_marked(
    word >> slot.length,
    mask_runs.buffer,
    start,
    mask_runs.position(at + runs) - start,
  )

  same_bits_give_same_slot(word, mask_runs.buffer, mask_runs.position(at))
  shift_keeps_mark(word, mask_runs.buffer, start, mask_runs.position(at) - start, slot.length)
}

// Where a buffer has a run, the tables give its first token's symbol, and the rest of the run
// starts after that symbol's length. This covers gaps and patches as well as masks.
pub proof fn a_token_reads_back(
  slots: Slots,
  words: Words,
  tokens: [Token],
  at: Int,
  buffer: [u8],
  first_bit: Int,
  word: u64,
) {
  require 0 <= at < tokens.size, slots.reads_back(words, tokens[at])
  require bits.holds(buffer, first_bit, run_bits(words, tokens, at))
  require low_bits.word_matches(word, buffer, first_bit, 0, max_length)

  spec slot = slots.read(tokens[at] / 256, word)
  claim slot.symbol == tokens[at] % 256
  claim bits.holds(buffer, first_bit + slot.length, run_bits(words, tokens, at + runs))

  written = words.of(tokens[at])
  bits.a_value_reads_back(buffer, first_bit, written.bits, written.length, word)
  prove written.starts(Int(word % huffman.slot_count))
}

// Whether the runs start with these masks, as the packer poses them, whatever tokens come after.
spec fn MaskRuns.is_written(self, words: Words, tokens: [Token], masks: [Mask]) -> Bool {
  masks.size == @open.size <= tokens.size
    and (every run in 0..runs {
      bits.holds(@buffer, @starts[run], run_bits(words, tokens, run))
    })
    and every at, mask in masks {
      tokens[at] == codebook.mask_token(@level, @faces_of(at), mask)
        and @slots.reads_back(words, tokens[at])
    }
}

pub proof fn a_mask_reads_back(
  mask_runs: MaskRuns,
  words: Words,
  tokens: [Token],
  masks: [Mask],
  at: Int,
) {
  require mask_runs.is_written(words, tokens, masks), 0 <= at < masks.size
  decreases at
  claim mask_runs.mask(at) == masks[at]
  claim bits.holds(
    mask_runs.buffer,
    mask_runs.position(at + runs),
    run_bits(words, tokens, at + runs),
  )

  if at >= runs {
    a_mask_reads_back(mask_runs, words, tokens, masks, at - runs)
  }

  start = mask_runs.position(at)
  low_bits.word_at_matches(mask_runs.buffer, start)
  word = low_bits.word_at(mask_runs.buffer, start)
  a_token_reads_back(mask_runs.slots, words, tokens, at, mask_runs.buffer, start, word)
}
