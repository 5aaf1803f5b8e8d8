// Spells out every form of a lexicon, a stem at a time, and minimizes them into a graph.

import ./builder { Builder }
import ./changes { Speller, is_letter_or_join }
import ./choice { Clash, Form, Origin, choose }
import ./grammars { Grammars }
import ./graph { Graph }
import ./lexicon { Ending, Lexicon, Listed, Problem, Stem, Table }
import ./pairs {
  Letter, Pair, Symbol, first_grammar, is_inner, is_letter, is_whole, line_up, nothing, symbols_of,
  variant_bit, word_end,
}
import ./spelling { join }

must not panic

pub data Compiled { graph: Graph, grammars: Grammars, form_count: Int }

pub fn compile(lexicon: Lexicon) -> Compiled fails Problem {
  claim if succeeds {
    every path: List<Pair> {
      if result.graph.has(path) { result.grammars.can_end(path) }
    }
  }

  var compiler = Compiler { speller: Speller.new(lexicon.groups, lexicon.changes) }
  for each_table in lexicon.tables { compiler.add_table(each_table) }
  for stem, entry in entries_of(lexicon) {
    invariant every path: List<Pair> {
      if compiler.builder.has(path) { compiler.grammars.can_end(path) }
    }

    compiler.add_entry(stem, entry)
  }

  Compiler { builder, grammars, form_count, .. } = take compiler
  graph = builder.finish() catch _ { fail :too_large }
  Compiled { graph, grammars, form_count }
}

// All that a lexicon says about one stem.
data Entry { stems: List<Stem> = [], listed: List<(Origin, Listed)> = [] }

fn entries_of(lexicon: Lexicon) -> Map<Text, Entry> {
  var entries = Map<Text, Entry>()
  for stem in lexicon.stems { entries.get_or_insert(stem.text, Entry {}).stems.push(stem) }
  add_listed(edit entries, :regular, lexicon.extras)
  add_listed(edit entries, :irregular, lexicon.irregulars)
  add_listed(edit entries, :listed_variant, lexicon.variants)
  entries
}

fn add_listed(edit entries: Map<Text, Entry>, origin: Origin, list: [Listed]) {
  for listed in list {
    entries.get_or_insert(listed.stem, Entry {}).listed.push((origin, listed))
  }
}

// One ending of a table, as symbols. A prefix or a suffix that isn't empty includes its join.
data Affixes { grammar: Symbol, prefix: List<Symbol>, suffix: List<Symbol>, is_variant: Bool }

type Compiler {
  speller: Speller,
  grammars: Grammars = Grammars.new(),
  tables: Map<Text, List<Affixes>> = Map(),
  builder: Builder = Builder.new(),
  form_count: Int = 0,
}
  claim every _, endings in @tables {
    every affixes in endings { is_usable(affixes, @grammars) }
  }

spec fn is_usable(affixes: Affixes, grammars: Grammars) -> Bool {
  grammars.has(affixes.grammar)
    and (every symbol in affixes.prefix { is_letter_or_join(symbol) })
    and every symbol in affixes.suffix { is_letter_or_join(symbol) }
}

spec fn is_ready(form: Form, grammars: Grammars) -> Bool {
  grammars.has(form.grammar) and every pair in form.path { is_inner(pair) }
}

fn Compiler.add_table(edit self, source: Table) fails Problem {
  if @tables.has(source.name) { fail :repeated_table(source.name) }

  var endings = List<Affixes>()
  for row in source.rows {
    invariant (every affixes in endings { is_usable(affixes, @grammars) })
      and @grammars.names.size >= old @grammars.names.size

    grammar = @grammars.add(row.grammar)
    endings.push(affixes_of(row.ending, grammar, is_variant: false))
    for ending in row.variants { endings.push(affixes_of(ending, grammar, is_variant: true)) }
  }

  @tables[source.name] = endings
}

fn affixes_of(ending: Ending, grammar: Symbol, is_variant: Bool) -> Affixes {
  claim result.grammar == grammar
  claim (every symbol in result.prefix { is_letter_or_join(symbol) })
    and every symbol in result.suffix { is_letter_or_join(symbol) }

  var prefix = symbols_of(ending.prefix), suffix = symbols_of(ending.suffix)
  if not prefix.is_empty() { prefix.push(join) }
  if not suffix.is_empty() { suffix.insert(0, join) }
  Affixes { grammar, prefix, suffix, is_variant }
}

fn Compiler.add_entry(edit self, stem: Str, entry: Entry) fails Problem {
  claim @grammars.names.size >= old @grammars.names.size
  claim if succeeds {
    every path: List<Pair> {
      if @builder.has(path) { (old @builder).has(path) or @grammars.can_end(path) }
    }
  }

  stem_symbols = symbols_of(stem)
  var forms = List<Form>(), letters = List<Letter>()
  for listed in entry.stems {
    endings = @tables.get(listed.table_name) else fail :unknown_table(stem, listed.table_name)
    for at, spelling in [listed.text] + listed.variants {
      if spelling.is_empty() { fail :empty_stem(listed.table_name) }
      base = symbols_of(spelling)
      for affixes in endings {
        attach(base, affixes, stem_symbols.size, edit letters)
        @speller.respell(edit letters)
        origin: Origin = if at > 0 or affixes.is_variant { :regular_variant } else { :regular }
        forms.push(form_of(stem_symbols, affixes.grammar, origin, letters))
      }
    }
  }

  for (origin, listed) in entry.listed {
    if stem.is_empty() { fail :empty_stem(listed.form) }
    letters.clear()
    push_in_place(symbols_of(listed.form), edit letters)
    forms.push(form_of(stem_symbols, @grammars.add(listed.grammar), origin, letters))
  }

  paths = chosen_paths(stem, forms, @grammars)
  @form_count = @form_count.checked_add(paths.size) else fail :too_large
  @builder.add(paths) catch _ { fail :too_large }
}

// Sets `letters` to a spelling of a stem with its ending. The size is that of the standard
// spelling.
fn attach(base: [Symbol], affixes: Affixes, stem_size: Size, edit letters: List<Letter>)
    fails Problem {
  claim if succeeds {
    letters.map(letter => letter.symbol) == affixes.prefix + base + affixes.suffix
  }

  suffix_place = u32.of(stem_size + 1) else fail :too_large
  letters.clear()
  for symbol in affixes.prefix { letters.push(Letter { symbol, place: 0 }) }
  push_in_place(base, edit letters)
  for symbol in affixes.suffix { letters.push(Letter { symbol, place: suffix_place }) }
}

// Adds letters that stand for the stem's, from left to right.
fn push_in_place(symbols: [Symbol], edit letters: List<Letter>) fails Problem {
  claim if succeeds {
    letters.map(letter => letter.symbol) == (old letters).map(letter => letter.symbol) + symbols
  }

  if symbols.size > u32.max_value() { fail :too_large }
  for at, symbol in symbols { letters.push(Letter { symbol, place: u32(at + 1) }) }
}

fn form_of(stem: [Symbol], grammar: Symbol, origin: Origin, letters: [Letter]) -> Form {
  proved require (every symbol in stem { is_letter(symbol) })
    and every letter in letters { is_letter(letter.symbol) }
  claim result.grammar == grammar and every pair in result.path { is_inner(pair) }

  var spelling = ""
  for letter in letters { spelling.push_char(Char(letter.symbol)) }

  Form { grammar, origin, spelling, path: line_up(stem, letters) }
}

// Returns a whole path for each of a stem's forms that belongs in the graph.
fn chosen_paths(stem: Str, take forms: List<Form>, grammars: Grammars) -> List<List<Pair>>
    fails Problem {
  proved require every form in forms { is_ready(form, grammars) }
  claim if succeeds {
    every path in result { grammars.can_end(path) }
  }

  forms.sort_by(form => form.grammar)
  lasts = last_symbols(stem, forms, grammars)
  var paths = List<List<Pair>>()
  for at, edit form in forms {
    last = lasts[at] else continue
    form.path.push(Pair { analysis: last, written: word_end })
    paths.push(form.path.take())
  }

  paths
}

// Returns the symbol that each form's path ends with, or none if the form is dropped. The forms of
// one grammar have to be side by side.
fn last_symbols(stem: Str, forms: [Form], grammars: Grammars) -> List<Symbol?> fails Problem {
  proved require every form in forms { grammars.has(form.grammar) }
  claim if succeeds {
    result.size == forms.size and every last in result {
      if last is some(symbol) { grammars.has(symbol & ~variant_bit) }
    }
  }

  var lasts = List<Symbol?>.filled(forms.size, none), start = 0
  while start < forms.size {
    invariant lasts.size == forms.size and every last in lasts {
      if last is some(symbol) { grammars.has(symbol & ~variant_bit) }
    }

    grammar = forms[start].grammar
    name = grammars.name_of(grammar)
    size = forms[start..].find_where(form => form.grammar != grammar) else forms.size - start
    rivals = forms[start..start + size]
    choice = choose(rivals) catch clash { fail problem_of(clash, stem, name, rivals) }
    if rivals[choice.standard].spelling.is_empty()
        or choice.variants.any(at => rivals[at].spelling.is_empty()) {
      fail :empty_form(stem, name)
    }

    lasts[start + choice.standard] = grammar
    for at in choice.variants { lasts[start + at] = grammar | variant_bit }
    start += size
  }

  lasts
}

fn problem_of(clash: Clash, stem: Str, grammar: Str, forms: [Form]) -> Problem {
  proved require if clash is :two_standard_forms(first, second) {
    first < forms.size and second < forms.size
  }

  proved require if clash is :variant_is_standard(at) { at < forms.size }

  match clash {
    :nothing_regular => :no_regular_form(stem, grammar)
    :two_standard_forms(first, second) =>
      :two_standard_forms(stem, grammar, forms[first].spelling, forms[second].spelling)
    :variant_is_standard(at) => :variant_is_standard(stem, grammar, forms[at].spelling)
  }
}
