// The odds of each symbol in each context. One model is fitted to a whole grid and shared by its
// bricks, so that a small brick doesn't have to learn the odds or carry its own.

import cursor { Cursor }
import leb128
import ./family { Context, context_count }
import ./rans { Count, Odds, Symbol }

// A symbol and its context, packed small because a whole grid's are kept until the model is fitted.
pub type Token { bits: u16 } where bits < 4 * context_count

pub inline fn Token.new(context: Context, symbol: Symbol) -> Token {
  claim result.context() == context and result.symbol() == symbol

  Token { bits: u16(4 * context + symbol) }
}

pub inline fn Token.context(self) -> Context { @bits / 4 }
pub inline fn Token.symbol(self) -> Symbol { @bits % 4 }

// How often each symbol has come up in each context.
pub type Tally { counts: List<[Count; 4]> } where counts.size == context_count

pub fn Tally.new() -> Tally { Tally { counts: List.filled(context_count, [0; 4]) } }

pub fn Tally.add(edit self, tokens: [Token]) {
  for token in tokens { @counts[token.context()][token.symbol()] += 1 }
}

pub type Model { pub readonly odds: List<Odds> } where odds.size == context_count

pub fn Model.fit(tally: Tally) -> Model {
  Model { odds: tally.counts.map(counts => Odds.of_counts(counts)) }
}

// A model in which symbol 0 is certain in every context.
pub fn Model.certain() -> Model { Model { odds: List.filled(context_count, rans.certain) } }

pub fn Model.set(edit self, context: Context, odds: Odds) { @odds[context] = odds }

// Adds the model to a file's directory. Most contexts never come up, or always have symbol 0, and
// those are left out.
pub fn Model.write(self, edit out: List<u8>) {
  leb128.put(edit out, u64(@odds.count(odds => odds != rans.certain)))
  var next = 0
  for context, odds in @odds {
    if odds == rans.certain { continue }
    leb128.put(edit out, u64(context - next))
    for symbol in 1..4 { leb128.put(edit out, u64(odds.share(symbol))) }
    next = context + 1
  }
}

// Returns none if the fields say something impossible.
pub fn Model.read(edit fields: Cursor) -> Model? {
  var model = Model.certain(), next = 0
  for _ in 0..fields.varint_size() {
    context = next + fields.varint_size()
    if context >= context_count { return none }
    shares = [fields.varint_size(), fields.varint_size(), fields.varint_size()]
    model.set(context, try Odds.of_shares(shares))
    next = context + 1
  }

  model
}
