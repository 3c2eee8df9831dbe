// A brick's description, and how it's laid out as a stream of bits. FORMAT.md has the details.
//
// A description starts with the label of the pyramid's top cell, and then has a section for each
// level. There, each cell that touches another label has a mask of the children that take it. Then
// come patches, which give children the new labels that no mask could.

import ./bits { Width, Writer }
import ./codebook { Token, Words, gap_context, patch_context, token }
import ./grid { Label, Level }
import ./huffman { max_length }
import ./symmetry { Mask }

// A brick that's been described, and is waiting for the codes to be fitted.
pub data Draft {
  // Each label in the brick, in rising order.
  labels: List<Label>,
  top: Label,
  sections: List<Section>,
  masks: List<Token>,
  patches: List<Patch>,
}

// How many of the masks and patches belong to a level.
pub data Section { level: Level, masks: Size, patches: Size }

// The gap is how far the cell's number is past the last patch's. With no children, a patch only
// says that its cell is split.
pub data Patch { gap: u16, children: Mask, label: Label }

// The gap symbols below these two are gaps. A long one is written as some skips and what's left.
pub const skip: u8 = 254
pub const end_of_section: u8 = 255

// Reading a mask has to wait for the length of the one before. So a section that has enough of them
// is written in four runs, which can be read side by side.
pub const runs = 4
const fewest_masks_in_runs = 48

// Returns how many masks each run has, apart from the last, which has all the rest.
pub inline fn run_size(masks: Size) -> Size {
  if masks < fewest_masks_in_runs { 0 } else { masks / runs }
}

// Returns how many bits it takes to say how long a run is.
pub inline fn run_width(run_size: Size) -> Width { (run_size * max_length).bit_width() }

pub fn Draft.uniform(label: Label) -> Draft {
  Draft { labels: [label], top: label, sections: [], masks: [], patches: [] }
}

// Entropy-codes the description. A brick with one label needs no stream, since its list says it
// all.
pub simd fn Draft.stream(self, words: Words, edit buffer: List<u8>) -> List<u8> {
  if @labels.size == 1 { return [] }

  buffer.grow_to(@most_bytes() + bits.slack, 0)
  var writer = Writer.new(), masks = @masks[..], patches = @patches[..]
  label_width = bits.width_below(@labels.size)
  writer.put(u64(rank(@labels, @top)), label_width)
  writer.flush(edit buffer)
  for section in @sections {
    write_masks(edit writer, edit buffer, words, masks[..section.masks])
    masks = masks[section.masks..]

    gaps = gap_context(section.level)
    for patch in patches[..section.patches] {
      var gap = patch.gap
      while gap >= skip {
        put(edit writer, words, token(gaps, skip))
        writer.flush(edit buffer)
        gap -= skip
      }

      put(edit writer, words, token(gaps, u8(gap)))
      put(edit writer, words, token(patch_context(section.level), patch.children))
      has_label = Int(patch.children != 0)
      writer.put(u64(has_label * rank(@labels, patch.label)), has_label * label_width)
      writer.flush(edit buffer)
    }

    patches = patches[section.patches..]
    put(edit writer, words, token(gaps, end_of_section))
    writer.flush(edit buffer)
  }

  copy buffer[..writer.position().ceil_div(8)]
}

// A symbol takes under 2 bytes, and a label under 3. A level has up to 32^3 cells to skip.
fn Draft.most_bytes(self) -> Int {
  for_each_section = 2 * (32.pow(3) / Int(skip) + 1) + 3 * (runs - 1)
  3 + 2 * @masks.size + 7 * @patches.size + for_each_section * @sections.size
}

inline fn rank(labels: [Label], label: Label) -> Int {
  labels.partition_point(other => other < label)
}

inline fn put(edit writer: Writer, words: Words, written: Token) {
  word = words.of(written)
  writer.put(word.bits, word.length)
}

inline fn write_masks(edit writer: Writer, edit buffer: [u8], words: Words, masks: [Token]) {
  size = run_size(masks.size)
  width = run_width(size)
  header = writer.position()
  writer.put(0, (runs - 1) * width)
  writer.flush(edit buffer)

  var lengths = u64(0)
  for run in 0..runs - 1 {
    start = writer.position()
    write_run(edit writer, edit buffer, words, masks.chunk(run, size))
    lengths |= u64(writer.position() - start) << (run * width)
  }

  write_run(edit writer, edit buffer, words, masks[(runs - 1) * size..])
  writer.fill_in(edit buffer, header, lengths)
}

inline fn write_run(edit writer: Writer, edit buffer: [u8], words: Words, masks: [Token]) {
  var rest = masks
  while rest.size >= 4 {
    for k in 0..4 { put(edit writer, words, rest[k]) }
    writer.flush(edit buffer)
    rest = rest[4..]
  }

  for mask in rest { put(edit writer, words, mask) }
  writer.flush(edit buffer)
}
