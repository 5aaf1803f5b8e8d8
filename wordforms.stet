// Pairs written word forms with their stems and grammar, in either direction.
//
// Build a Lexicon or `parse` one, and `compile` it into a Dictionary. Then `analyze` explains a
// word, and `generate` produces a form. Text is compared exactly, character by character.

pub module

import ./compiler
import ./grammars { Grammars }
import ./lexicon
import ./notation
import ./pairs { first_grammar, variant_bit, word_end }
import ./walk { Walker }

pub type Lexicon = lexicon.Lexicon
pub type Table = lexicon.Table
pub type Row = lexicon.Row
pub type Ending = lexicon.Ending
pub type Stem = lexicon.Stem
pub type Listed = lexicon.Listed
pub type Group = lexicon.Group
pub type Change = lexicon.Change
pub type Piece = lexicon.Piece
pub type Problem = lexicon.Problem
pub type BadLine = notation.BadLine
pub type Mistake = notation.Mistake

// One way to understand a written word. If the word is a variant, `generate` has the standard form.
pub data Reading { stem: Text, grammar: Text, is_variant: Bool = false }

// The two walkers have the arcs of the same graph, each sorted for its own direction.
pub type Dictionary {
  analyzer: Walker,
  generator: Walker,
  grammar_symbols: Grammars,

  // Every grammar that the lexicon mentions, with those of its tables first.
  pub readonly grammars: List<Text>,

  // How many pairs of a written word and a reading there are.
  pub readonly form_count: Int,

  // The size of the graph that holds them.
  pub readonly state_count: Int,
  pub readonly arc_count: Int,
}

// Reads a lexicon from the text that speakers write, which README.md describes.
pub fn parse(text: Str) -> Lexicon fails BadLine { notation.parse(text) }

// Fails at the first mistake in the lexicon, and so never leaves out a part of it.
pub fn compile(source: Lexicon) -> Dictionary fails Problem {
  compiled = compiler.compile(source)
  Dictionary {
    analyzer: Walker.new(compiled.graph, :analyzing),
    generator: Walker.new(compiled.graph, :generating),
    grammars: compiled.grammars.names,
    grammar_symbols: compiled.grammars,
    form_count: compiled.form_count,
    state_count: compiled.graph.state_count(),
    arc_count: compiled.graph.arc_count(),
  }
}

// Returns every reading of a word, or no readings if it's unknown. Those in which it's the standard
// form come first, and otherwise they're sorted by stem and then by grammar.
pub fn Dictionary.analyze(self, word: Str) -> List<Reading> {
  var readings = List<Reading>()
  var walk = @analyzer.walk(word, word_end)
  while walk.next() is some(symbol) {
    grammar = @grammars[(symbol & ~variant_bit) - first_grammar]
    readings.push(Reading { stem: walk.written, grammar, is_variant: symbol & variant_bit != 0 })
  }

  readings.sort_by(reading => (reading.is_variant, reading.stem[..], reading.grammar[..]))
  readings
}

// Returns the stem's standard form for this grammar, or none if it has no such form.
pub fn Dictionary.generate(self, stem: Str, grammar: Str) -> Text? {
  var walk = @generator.walk(stem, try @grammar_symbols.symbol_of(grammar))
  _ = try walk.next()
  walk.into_written()
}
