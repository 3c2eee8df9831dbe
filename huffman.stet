// Prefix codes for bytes. A symbol is read with one look in a table, and written with another.

pub const max_length = 11

// How many bits a symbol's code has. A code's only symbol needs none.
pub type Length = u8 where it <= max_length

// Some bits, of which the lowest is written first.
pub data Word { bits: u16, length: Length }

// What the next `max_length` bits of a stream start with.
pub data Slot { symbol: u8, length: Length }

pub const slot_count = 1 << max_length

// The symbols that can be written, in rising order. Either there are none, or their codes leave no
// run of bits without a meaning.
pub type Code { pub readonly symbols: List<Slot> }

pub fn Code.unused() -> Code { Code { symbols: [] } }

// Returns none if the symbols aren't in rising order, or their lengths don't make a complete code.
pub fn Code.of(take symbols: List<Slot>) -> Code? {
  var slots = 0
  for i, entry in symbols {
    if i > 0 and entry.symbol <= symbols[i - 1].symbol { return none }
    slots += slot_count >> entry.length
    if slots > slot_count { return none }
  }

  if slots == slot_count { Code { symbols } } else { none }
}

// Returns the code that takes the fewest bits, given how often each symbol was seen.
pub fn Code.fit(counts: [Size]) -> Code {
  require counts.size == 256

  var symbols = List<Slot>()
  for symbol, count in counts {
    if count > 0 { symbols.push(Slot { symbol: u8(symbol), length: 0 }) }
  }

  if symbols.size <= 1 { return Code { symbols } }

  symbols.sort_by(entry => counts[entry.symbol])
  for rarest in lengthened(symbols.map(entry => Int(counts[entry.symbol]))) {
    for edit entry in symbols[..rarest] { entry.length += 1 }
  }

  symbols.sort_by(entry => entry.symbol)
  Code.of(symbols) else panic("package-merge makes a complete code")
}

// This is the package-merge algorithm. Given rising counts, it returns for each bit of a code how
// many of the rarest symbols are long enough to have it.
fn lengthened(counts: [Int]) -> List<Int> {
  var is_symbol = List<Bool>(), starts = List<Int>(), weights = List<Int>(), merged = List<Int>()
  for _ in 0..min(max_length, counts.size - 1) {
    starts.push(is_symbol.size)
    var symbol = 0, pair = 0
    while symbol < counts.size or pair + 1 < weights.size {
      takes_symbol = pair + 1 >= weights.size
        or (symbol < counts.size and counts[symbol] <= weights[pair] + weights[pair + 1])
      is_symbol.push(takes_symbol)
      merged.push(if takes_symbol { counts[symbol] } else { weights[pair] + weights[pair + 1] })
      if takes_symbol { symbol += 1 } else { pair += 2 }
    }

    swap(edit weights, edit merged)
    merged.clear()
  }

  var wanted = 2 * counts.size - 2
  starts.reversed().map(start => {
    symbols = is_symbol[start..start + wanted].count(flag => flag)
    wanted = 2 * (wanted - symbols)
    symbols
  })
}

// Shorter codes come first, and then lower symbols. A symbol that isn't in the code gets no bits.
pub fn Code.words(self) -> [Word; 256] {
  var next = [0; max_length + 2], words = [Word { bits: 0, length: 0 }; 256]
  for entry in @symbols { next[entry.length + 1] += slot_count >> entry.length }
  for length in 1..next.size { next[length] += next[length - 1] }
  for entry in @symbols {
    bits = u16(next[entry.length]).reverse_bits() >> (16 - max_length)
    words[entry.symbol] = Word { bits, length: entry.length }
    next[entry.length] += slot_count >> entry.length
  }

  words
}

// Fills in a table that's indexed by the next bits of a stream. An unused code leaves it as it is.
pub fn Code.fill(self, edit slots: [Slot; slot_count]) {
  if @symbols.is_empty() { return }

  // The table for each length starts as two copies of the one before.
  words = @words()
  var filled = 0
  for entry in @symbols.sorted_by(entry => entry.length) {
    repeat(edit slots, filled, entry.length)
    filled = entry.length
    slots[words[entry.symbol].bits] = entry
  }

  repeat(edit slots, filled, max_length)
}

fn repeat(edit slots: [Slot], from_length: Int, to_length: Int) {
  for length in from_length..to_length { slots.copy_items(0, 1 << length, 1 << length) }
}
