// The Huffman code for each context. One codebook is fitted to a whole grid and shared by its
// bricks, so that a small brick doesn't have to carry its own.

import cursor { Cursor }
import leb128
import ./grid { Level }
import ./huffman { Code, Length, Slot, Word, slot_count }
import ./symmetry { Class, Faces, Mask, class_count }

// A context says what a symbol is about, and so which code it's written in.
pub type Context = Int where 0 <= it < context_count

// Level 1 has one set of contexts, and the levels above it share another. A set has one for
// patches' masks, one for each class of faces but the empty one, and one for gaps.
pub const set_size = class_count + 1
pub const context_count = 2 * set_size

pub inline fn mask_context(level: Level, class: Class) -> Context {
  Int(level > 1) * set_size + class
}

pub inline fn patch_context(level: Level) -> Context { mask_context(level, 0) }
pub inline fn gap_context(level: Level) -> Context { patch_context(level) + class_count }

// A symbol and its context, packed small because a whole grid's are kept until the codes are
// fitted.
pub type Token = u16 where it < token_count
const token_count = 256 * context_count

pub inline fn token(context: Context, symbol: u8) -> Token { u16(256 * context + symbol) }

pub inline fn mask_token(level: Level, faces: Faces, mask: Mask) -> Token {
  token(mask_context(level, symmetry.class_of(faces)), symmetry.posed(faces, mask))
}

// How often each token has come up.
pub type Tally { counts: List<Size> } where counts.size == token_count

pub fn Tally.new() -> Tally { Tally { counts: List.filled(token_count, 0) } }

pub spec fn Tally.has(self, seen: Token) -> Bool { @counts[seen] > 0 }

pub fn Tally.count(edit self, tokens: [Token]) {
  claim every seen: Token { @has(seen) == ((old self).has(seen) or tokens.has(seen)) }

  for seen in tokens { @counts[seen] += 1 }
}

pub fn Tally.add(edit self, other: Tally) {
  claim every seen: Token { @has(seen) == ((old self).has(seen) or other.has(seen)) }

  for seen, count in other.counts { @counts[seen] += count }
}

pub type Codebook { pub readonly codes: List<Code> } where codes.size == context_count

pub spec fn Codebook.has(self, written: Token) -> Bool { @codes[written / 256].has(written % 256) }

pub fn Codebook.unused() -> Codebook {
  Codebook { codes: List.filled(context_count, Code.unused()) }
}

pub fn Codebook.set(edit self, context: Context, take code: Code) { @codes[context] = code }

pub fn Codebook.fit(tally: Tally) -> Codebook {
  claim every seen: Token {
    if tally.has(seen) { result.has(seen) }
  }

  Codebook { codes: List.filled_by(context_count, at => Code.fit(tally.counts.chunk(at, 256))) }
}

// Adds the codebook to a file's directory. Contexts that never come up are left out. A symbol's gap
// and length usually share a byte.
pub fn Codebook.write(self, edit out: List<u8>) {
  leb128.put(edit out, u64(@codes.count(code => not code.symbols.is_empty())))
  var next_context = 0
  for context, code in @codes {
    if code.symbols.is_empty() { continue }
    leb128.put(edit out, u64(context - next_context))
    leb128.put(edit out, u64(code.symbols.size))
    next_context = context + 1

    var next = 0
    for entry in code.symbols {
      leb128.put(edit out, u64(16 * (entry.symbol - next) + entry.length))
      next = Int(entry.symbol) + 1
    }
  }
}

// Returns none if the fields say something impossible.
pub fn Codebook.read(edit fields: Cursor) -> Codebook? {
  var book = Codebook.unused(), next = 0
  for _ in 0..fields.varint_size() {
    context = next + fields.varint_size()
    if context >= context_count { return none }
    book.set(context, try read_code(edit fields))
    next = context + 1
  }

  book
}

fn read_code(edit fields: Cursor) -> Code? {
  var symbols = List<Slot>(), next = 0
  for _ in 0..fields.varint_size() {
    field = fields.varint_size()
    symbol = try u8.of(next + field / 16)
    symbols.push(Slot { symbol, length: try Length.of(field % 16) })
    next = Int(symbol) + 1
  }

  Code.of(symbols)
}

// The bits that each token is written as.
pub type Words { words: List<Word> } where words.size == token_count
  claim every word in @words { word.fits() }

pub fn Codebook.words(self) -> Words {
  claim never panics
  claim every at, word in result.words { word == @codes[at / 256].words()[at % 256] }

  var words = List<Word>()
  for code in @codes { words.extend(code.words()) }

  Words { words }
}

pub inline fn Words.of(self, written: Token) -> Word { @words[written] }

// The symbol that any bits start with in each context. In an unused one it's 0, and takes no bits.
pub type Slots { tables: List<[Slot; slot_count]> } where tables.size == context_count

// Whatever follows a token's word, reading in its context gives its symbol and the word's length.
pub spec fn Slots.reads_back(self, words: Words, written: Token) -> Bool {
  huffman.reads_back(@tables[written / 256], words.of(written), written % 256)
}

pub fn Codebook.slots(self) -> Slots {
  claim never panics
  claim every written: Token {
    if @has(written) { result.reads_back(@words(), written) }
  }

  var tables = List.filled(context_count, [Slot { symbol: 0, length: 0 }; slot_count])
  for context in 0..context_count { @codes[context].fill(edit tables[context]) }

  Slots { tables }
}

pub inline fn Slots.read(self, context: Context, next_bits: u64) -> Slot {
  @tables[context][Int(next_bits % slot_count)]
}
