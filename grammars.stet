// Gives each grammar a symbol, and finds either one from the other.

import ./lexicon { Problem, Reading }
import ./meaning { is_joined }
import ./pairs { Pair, Symbol, first_grammar, is_whole, variant_bit }

must not panic

// A symbol has to leave `variant_bit` clear, and mustn't become `nothing` when that's set.
const most_grammars = Int(variant_bit) - 1 - first_grammar

// Returns the whole grammar of a form that a row stacks on an earlier one.
pub fn stacked_grammar(earlier: Str, last: Str) -> Text {
  claim is_joined(earlier, last, result)

  "{earlier} {last}"
}

// The names are in the order of their symbols.
pub type Grammars { pub readonly names: List<Text> = [], symbols: Map<Text, Symbol> = Map() }
  claim @names.size <= most_grammars
  claim every at, name in @names {
    @symbols.get(name) is some(symbol) and symbol == first_grammar + at
  }
  claim every name, symbol in @symbols { @names.get(symbol - first_grammar) == name }

pub fn Grammars.new() -> Grammars { Grammars {} }

pub spec fn Grammars.has(self, symbol: Int) -> Bool {
  claim if result { symbol < variant_bit - 1 }

  first_grammar <= symbol < first_grammar + @names.size
}

// Whether this is a whole path that ends with one of these grammars, as a standard form or a
// variant.
pub spec fn Grammars.can_end(self, path: [Pair]) -> Bool {
  is_whole(path) and @has(path[path.size - 1].analysis & ~variant_bit)
}

// The symbol that a path with this reading ends with.
pub spec fn Grammars.end_of(self, reading: Reading) -> Symbol? {
  grammar = try @symbol_of(reading.grammar)
  if reading.is_variant { grammar | variant_bit } else { grammar }
}

// Gives the next symbols to those of these grammars that are new.
pub fn Grammars.add_all(edit self, names: [Text]) fails Problem {
  claim every name in old @names { @names.has(name) }
  claim (old @names).is_prefix_of(@names)
  claim if fails problem { problem == :too_large }
  claim if succeeds {
    every name in names { @names.has(name) }
  }

  for name in names { @add(name) }
}

// Gives this grammar the next symbol, if it's new.
pub fn Grammars.add(edit self, name: Str) fails Problem {
  claim (old @names).is_prefix_of(@names)
  claim if succeeds { @names.has(name) }

  if @symbols.has(name) { return }
  if @names.size == most_grammars { fail :too_large }
  @symbols[name] = first_grammar + u32(@names.size)
  @names.push(name)
}

pub fn Grammars.symbol_of(self, name: Str) -> Symbol? {
  claim every at, other in @names {
    (other == name) == (result is some(symbol) and symbol == first_grammar + at)
  }

  claim if result is some(symbol) { @has(symbol) }

  @symbols.get(name)
}

pub fn Grammars.name_of(self, symbol: Symbol) -> Str {
  proved require @has(symbol)

  @names[symbol - first_grammar]
}
