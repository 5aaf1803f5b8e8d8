// Spells out every form of a lexicon, a stem at a time, and minimizes them into a graph.

import ./choice { Form, choose }
import ./graph { Builder, Graph }
import ./lexicon { Ending, Lexicon, Problem, Table }
import ./pairs { Letter, Pair, Symbol, first_grammar, line_up, symbols_of, word_end }

// `grammars` has the symbol for each grammar, in the order of those symbols.
pub data Compiled { graph: Graph, grammars: Map<Text, Symbol>, form_count: Int }

pub fn compile(lexicon: Lexicon) -> Compiled fails Problem {
  var compiler = Compiler {}
  for each_table in lexicon.tables { compiler.add_table(each_table) }
  for stem, entry in entries_of(lexicon) { compiler.add_entry(lexicon, stem, entry) }

  Compiler { builder, grammars, form_count, .. } = take compiler
  Compiled { graph: builder.finish(), grammars, form_count }
}

// The positions, in a lexicon's lists, of all that it says about one stem.
data Entry { stems: List<Size> = [] }

fn entries_of(lexicon: Lexicon) -> Map<Text, Entry> {
  var entries = Map<Text, Entry>()
  for at, stem in lexicon.stems { entries.get_or_insert(stem.text, Entry {}).stems.push(at) }
  entries
}

// One ending of a table, as symbols.
data Affixes { grammar: Symbol, prefix: List<Symbol>, suffix: List<Symbol> }

type Compiler {
  grammars: Map<Text, Symbol> = Map(),
  tables: Map<Text, List<Affixes>> = Map(),
  builder: Builder = Builder.new(),
  form_count: Int = 0,
}

fn Compiler.grammar_symbol(edit self, grammar: Str) -> Symbol {
  unused = first_grammar + u32(@grammars.size)
  @grammars.get_or_insert(grammar, unused)
}

fn Compiler.add_table(edit self, source: Table) fails Problem {
  if @tables.has(source.name) { fail :repeated_table(source.name) }

  var endings = List<Affixes>()
  for row in source.rows {
    endings.push(affixes_of(row.ending, @grammar_symbol(row.grammar)))
  }

  @tables[source.name] = endings
}

fn affixes_of(ending: Ending, grammar: Symbol) -> Affixes {
  Affixes { grammar, prefix: symbols_of(ending.prefix), suffix: symbols_of(ending.suffix) }
}

fn Compiler.add_entry(edit self, lexicon: Lexicon, stem: Str, entry: Entry) fails Problem {
  stem_symbols = symbols_of(stem)
  var forms = List<Form>(), letters = List<Letter>()
  for at in entry.stems {
    listed = lexicon.stems[at]
    endings = @tables.get(listed.table_name) else fail :unknown_table(stem, listed.table_name)
    if stem.is_empty() { fail :empty_stem(listed.table_name) }
    for affixes in endings {
      attach(stem_symbols, affixes, edit letters)
      forms.push(form_of(stem_symbols, affixes.grammar, letters))
    }
  }

  paths = @chosen_paths(stem, forms)
  @form_count += paths.size
  @builder.add(paths)
}

// Sets `letters` to the stem with its ending.
fn attach(stem: [Symbol], affixes: Affixes, edit letters: List<Letter>) {
  letters.clear()
  for symbol in affixes.prefix { letters.push(Letter { symbol, place: 0 }) }
  for at, symbol in stem { letters.push(Letter { symbol, place: u32(at + 1) }) }
  for symbol in affixes.suffix { letters.push(Letter { symbol, place: u32(stem.size + 1) }) }
}

fn form_of(stem: [Symbol], grammar: Symbol, letters: [Letter]) -> Form {
  var spelling = ""
  for letter in letters {
    spelling.push_char(Char.of(letter.symbol) else panic("a finished form has only letters"))
  }

  Form { grammar, spelling, path: line_up(stem, letters) }
}

// Returns a whole path for each of a stem's forms that belongs in the graph.
fn Compiler.chosen_paths(self, stem: Str, take forms: List<Form>) -> List<List<Pair>>
    fails Problem {
  forms.sort_by(form => form.grammar)

  var paths = List<List<Pair>>(), start = 0
  while start < forms.size {
    grammar = forms[start].grammar
    end = start
      + (forms[start..].find_where(form => form.grammar != grammar) else forms.size - start)
    edit rivals = forms[start..end]
    standard = choose(rivals) catch :two_standard_forms(first, second) {
      name = @grammars.keys()[grammar - first_grammar]
      fail :two_standard_forms(stem, name, rivals[first].spelling, rivals[second].spelling)
    }

    paths.push(ended(rivals[standard].path.take(), grammar))
    start = end
  }

  paths
}

fn ended(take path: List<Pair>, grammar: Symbol) -> List<Pair> {
  path.push(Pair { analysis: grammar, written: word_end })
  path
}
