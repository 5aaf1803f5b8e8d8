// Pairs written word forms with their stems and grammar, in either direction.
//
// Build a Lexicon or `parse` one, and `compile` it into a Dictionary. Then `analyze` explains a
// word, and `generate` produces a form. Text is compared exactly, character by character.

pub module

must not panic
must terminate

import ./compiler
import ./grammars { Grammars }
import ./lexicon
import ./meaning { Pairing, has_pairing, is_settled, spellings_of }
import ./notation
import ./pairs { Pair, Symbol, variant_bit, word_end }
import ./problems { has_problem }
import ./signs { is_clean_lexicon }
import ./smallest { is_smallest }
import ./walk { Output, Walk, Walker }
import ./ways { counted_path, root_has }

part proofs/wordforms

pub type Lexicon = lexicon.Lexicon
pub type Table = lexicon.Table
pub type Row = lexicon.Row
pub type Ending = lexicon.Ending
pub type Stem = lexicon.Stem
pub type Listed = lexicon.Listed
pub type AfterRow = lexicon.AfterRow
pub type AfterForm = lexicon.AfterForm
pub type Missing = lexicon.Missing
pub type Group = lexicon.Group
pub type Change = lexicon.Change
pub type Piece = lexicon.Piece
pub type Problem = lexicon.Problem
pub type BadLine = notation.BadLine
pub type Mistake = notation.Mistake

// One way to understand a written word. If the word is a variant, `generate` has the standard form.
pub type Reading = lexicon.Reading

// The two walkers have the arcs of the same graph, each sorted for its own direction.
pub type Dictionary {
  analyzer: Walker,
  generator: Walker,
  grammar_symbols: Grammars,

  // The grammars of the lexicon's tables, then those of its extra forms, and then those of its
  // stacked forms. Irregular forms and variants make no difference to them.
  pub readonly grammars: List<Text>,

  // How many pairs of a written word and a reading there are.
  pub readonly form_count: Int,

  // The size of the graph that holds them.
  pub readonly state_count: Int,
  pub readonly arc_count: Int,
}
  // Rule 6: no deterministic graph with the same paths has fewer states.
  claim is_smallest(@analyzer.states) and @state_count == @analyzer.states.size
  claim @analyzer.direction == :analyzing and @generator.direction == :generating
  claim @analyzer.states == @generator.states and @grammars == @grammar_symbols.names
  claim every path: List<Pair> {
    if root_has(@analyzer.states, path) { @grammar_symbols.can_end(path) }
  }

// How many of the graph's paths pair this word with this reading.
pub spec fn Dictionary.path_count(self, word: Str, reading: Reading) -> Int {
  require word.size <= Size.max_items()
  claim result >= 0

  compiler.pairing_count(@analyzer.states, @grammar_symbols, Pairing { word, reading })
}

// Reads a lexicon from the text that speakers write, which README.md describes.
pub fn parse(text: Str) -> Lexicon fails BadLine {
  claim if succeeds { is_clean_lexicon(result) }

  notation.parse(text)
}

// Fails if the lexicon has a mistake, and so never leaves out a part of it. It names just one.
pub fn compile(source: Lexicon) -> Dictionary fails Problem {
  claim terminates

  // The graph has one path for each of the lexicon's words and readings, and no other.
  claim if succeeds {
    every pairing: Pairing {
      result.path_count(pairing.word, pairing.reading) == Int(has_pairing(source, pairing))
    }
  }

  claim if succeeds {
    every stem: Text {
      every grammar: Text { is_settled(spellings_of(source, stem, grammar)) }
    }
  }

  claim if fails problem { problem == :too_large or has_problem(source, problem) }
  claim if succeeds {
    every problem: Problem { not has_problem(source, problem) }
  }

  compiled = compiler.compile(source)
  Dictionary {
    analyzer: Walker.new(compiled.graph, :analyzing),
    generator: Walker.new(compiled.graph, :generating),
    grammars: compiled.grammars.names,
    grammar_symbols: compiled.grammars,
    form_count: compiled.form_count,
    state_count: compiled.graph.state_count(),
    arc_count: compiled.graph.arc_count(),
  }
}

// Returns every reading of a word, or no readings if it's unknown. Those in which it's the standard
// form come first, and otherwise they're sorted by stem and then by grammar.
pub fn Dictionary.analyze(self, word: Str) -> List<Reading> {
  claim terminates
  claim every reading: Reading { result.count_of(reading) == @path_count(word, reading) }
  claim every at in 1..result.size { order_of(result[at - 1]) <= order_of(result[at]) }

  var readings = List<Reading>(), walk = @analyzer.walk(word, word_end)
  loop {
    invariant is_analyzing(self, word, walk, readings)
    decreases walk.work_left()

    end = walk.next() else break
    proof path_is_known(self, word, Output { text: walk.written, end })
    grammar = @grammar_symbols.name_of(end & ~variant_bit)
    readings.push(Reading { stem: walk.written, grammar, is_variant: end & variant_bit != 0 })
  }

  readings.sort_by(reading => (reading.is_variant, reading.stem[..], reading.grammar[..]))
  readings
}

spec fn order_of(reading: Reading) -> (Bool, Text, Text) {
  (reading.is_variant, reading.stem, reading.grammar)
}

// Returns the stem's standard form for this grammar, or none if it has no such form.
pub fn Dictionary.generate(self, stem: Str, grammar: Str) -> Text? {
  claim terminates
  claim if result is some(form) { @path_count(form, Reading { stem, grammar }) > 0 }
  claim if result is none {
    every form: Text { @path_count(form, Reading { stem, grammar }) == 0 }
  }

  symbol = try @grammar_symbols.symbol_of(grammar)
  var walk = @generator.walk(stem, symbol)
  prove every form: Text {
    @path_count(form, Reading { stem, grammar })
      == walk.count_left(Output { text: form, end: word_end })
  }

  _end = try walk.next()
  proof form_ends_word(self, stem, symbol, Output { text: walk.written, end: _end })
  walk.into_written()
}
