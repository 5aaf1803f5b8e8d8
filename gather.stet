// Spells out all the forms that a lexicon gives one stem.

import ./changes { Speller, is_letter_or_join }
import ./choice { Form, Origin }
import ./grammars { Grammars }
import ./lexicon { AfterForm, Ending, Lexicon, Listed, Problem, Row, Stem, Table }
import ./meaning {
  Cell, Spelling, after_forms_of, cells_of, cells_of_row, is_missing, listed_of, listed_spelling,
  marked, prefix_of, rows_named, unstacked, stem_spellings, stems_of, suffix_of, table_spellings,
}
import ./pairs {
  Letter, Symbol, analysis_side, first_grammar, is_inner, is_letter, line_up, spelled, symbols_in,
  symbols_of, written_side,
}
import ./problems { has_entry_problem, has_stem_problem, has_table_problem }
import ./spelling { join }

must not panic

part proofs/gather

// All that a lexicon says about one stem.
pub data Entry {
  stems: List<Stem> = [],
  listed: List<(Origin, Listed)> = [],
  after_forms: List<AfterForm> = [],

  // The grammars that it has no form for.
  missing: Set<Text> = Set(),
}

pub spec fn is_entry_of(entry: Entry, lexicon: Lexicon, stem: Str) -> Bool {
  entry.stems == stems_of(lexicon, stem)
    and entry.listed == listed_of(lexicon, stem)
    and entry.after_forms == after_forms_of(lexicon, stem)
    and are_missing_of(entry.missing, lexicon, stem)
}

pub spec fn are_missing_of(missing: Set<Text>, lexicon: Lexicon, stem: Str) -> Bool {
  every grammar: Text { missing.has(grammar) == is_missing(lexicon, stem, grammar) }
}

pub spec fn entry_in(entries: Map<Text, Entry>, stem: Str) -> Entry {
  entries.get(stem) else Entry {}
}

pub fn entries_of(lexicon: Lexicon) -> Map<Text, Entry> {
  claim every stem: Text { is_entry_of(entry_in(result, stem), lexicon, stem) }

  var entries = Map<Text, Entry>()
  for at, stem in lexicon.stems {
    invariant every text: Text {
      entry_in(entries, text).stems == lexicon.stems[..at].filter(done => done.text == text)
        and entry_in(entries, text).listed.is_empty()
        and entry_in(entries, text).after_forms.is_empty()
        and entry_in(entries, text).missing.is_empty()
    }

    entries.get_or_insert(stem.text, Entry {}).stems.push(stem)
  }

  add_listed(edit entries, :regular, lexicon.extras)
  add_listed(edit entries, :irregular, lexicon.irregulars)
  add_listed(edit entries, :listed_variant, lexicon.variants)
  for at, line in lexicon.after_forms {
    invariant every text: Text {
      is_entry_of(
        entry_in(entries, text),
        Lexicon { ..lexicon, after_forms: lexicon.after_forms[..at], missing: [] },
        text,
      )
    }

    entries.get_or_insert(line.stem, Entry {}).after_forms.push(line)
  }

  for at, line in lexicon.missing {
    invariant every text: Text {
      is_entry_of(
        entry_in(entries, text),
        Lexicon { ..lexicon, missing: lexicon.missing[..at] },
        text,
      )
    }

    entries.get_or_insert(line.stem, Entry {}).missing.add(line.grammar)
  }

  entries
}

fn add_listed(edit entries: Map<Text, Entry>, origin: Origin, list: [Listed]) {
  claim every stem: Text {
    has_gained(entry_in(old entries, stem), entry_in(entries, stem), marked(list, stem, origin))
  }

  for at, listed in list {
    invariant every stem: Text {
      has_gained(
        entry_in(old entries, stem),
        entry_in(entries, stem),
        marked(list[..at], stem, origin),
      )
    }

    entries.get_or_insert(listed.stem, Entry {}).listed.push((origin, listed))
  }
}

// Returns the tables' grammars, and then those of the extra forms. An irregular form or a variant
// adds none, since its grammar may be a stacked one, which has to come later.
pub fn grammars_of(tables: [Table], entries: Map<Text, Entry>) -> Grammars fails Problem {
  claim if succeeds { knows_tables(result, tables) }
  claim if fails problem { problem == :too_large }

  var grammars = Grammars.new()
  for at, each_table in tables {
    invariant knows_tables(grammars, tables[..at])

    grammars.add_all(each_table.rows.map(row => row.grammar))
  }

  for _, entry in entries {
    extras = entry.listed.filter(listed => listed.0 == :regular)
    grammars.add_all(extras.map(extra => extra.1.grammar))
  }

  grammars
}

pub spec fn knows_tables(grammars: Grammars, tables: [Table]) -> Bool {
  every each_table in tables {
    every row in each_table.rows { grammars.names.has(row.grammar) }
  }
}

pub spec fn knows_entry(grammars: Grammars, entry: Entry) -> Bool {
  every listed in entry.listed { grammars.names.has(listed.1.grammar) }
}

// One ending of a table, as symbols. A prefix or a suffix that isn't empty includes its join.
pub data Affixes { grammar: Symbol, prefix: List<Symbol>, suffix: List<Symbol>, is_variant: Bool }

pub type Endings = Map<Text, List<Affixes>>

pub spec fn are_endings_of(endings: Endings, tables: [Table], grammars: Grammars) -> Bool {
  (every each_table in tables { endings.has(each_table.name) }) and every name, all in endings {
    (any each_table in tables { each_table.name == name })
      and are_affixes_for(all, cells_of(rows_named(tables, name)), grammars)
  }
}

// Returns each table's endings, by its name.
pub fn endings_of(tables: [Table], grammars: Grammars) -> Endings fails Problem {
  proved require knows_tables(grammars, tables)
  claim if succeeds { are_endings_of(result, tables, grammars) }
  claim if fails problem { has_table_problem(tables, problem) }
  claim if succeeds {
    every problem: Problem { not has_table_problem(tables, problem) }
  }

  var endings = Map<Text, List<Affixes>>()
  for at, source in tables {
    invariant every done in tables[..at] { endings.has(done.name) }
    invariant every name, _ in endings {
      any done in 0..at { tables[done].name == name }
    }

    if endings.has(source.name) { fail :repeated_table(source.name) }
    endings[source.name] = affixes_of_rows(source.rows, grammars)
  }

  endings
}

fn affixes_of_rows(rows: [Row], grammars: Grammars) -> List<Affixes> {
  proved require every row in rows { grammars.names.has(row.grammar) }
  claim are_affixes_for(result, cells_of(rows), grammars)

  var all = List<Affixes>()
  for row in rows {
    spec before = all
    grammar = grammars.symbol_of(row.grammar) else never
    all.push(affixes_of(row.ending, grammar, is_variant: false))
    for done, ending in row.variants {
      invariant before.is_prefix_of(all) and all.size == before.size + done + 1
      invariant every i in 0..done + 1 {
        is_affixes_for(all[before.size + i], cells_of_row(row)[i], grammars)
      }

      all.push(affixes_of(ending, grammar, is_variant: true))
    }
  }

  all
}

fn affixes_of(ending: Ending, grammar: Symbol, is_variant: Bool) -> Affixes {
  claim result.grammar == grammar
    and result.is_variant == is_variant
    and has_letters_of(result, ending)

  var prefix = symbols_of(ending.prefix), suffix = symbols_of(ending.suffix)
  if not ending.prefix.is_empty() { prefix.push(join) }
  if not ending.suffix.is_empty() { suffix.insert(0, join) }
  Affixes { grammar, prefix, suffix, is_variant }
}

// A form's path spells its stem on one side, and the form on the other.
pub spec fn is_lined_up(form: Form, stem: [Int], grammars: Grammars) -> Bool {
  grammars.has(form.grammar)
    and (every pair in form.path { is_inner(pair) })
    and analysis_side(form.path) == stem
    and written_side(form.path) == utf8_chars(form.spelling)
}

pub spec fn spelling_of(form: Form, grammars: Grammars) -> Spelling {
  Spelling {
    grammar: grammars.names.get(form.grammar - first_grammar) else "",
    origin: form.origin,
    letters: utf8_chars(form.spelling),
  }
}

// These forms are just these spellings of the stem, in order.
pub spec fn are_forms_for(
  forms: [Form],
  spellings: [Spelling],
  stem: [Int],
  grammars: Grammars,
) -> Bool {
  forms.map(form => spelling_of(form, grammars)) == spellings
    and every form in forms { is_lined_up(form, stem, grammars) }
}

pub spec fn is_speller_of(speller: Speller, lexicon: Lexicon) -> Bool {
  speller.source_groups == lexicon.groups and speller.source_changes == lexicon.changes
}

pub fn forms_of(
  stem: Str,
  entry: Entry,
  endings: Endings,
  grammars: Grammars,
  edit speller: Speller,
  _lexicon: ProofOnly<Lexicon>,
) -> List<Form> fails Problem {
  proved require is_entry_of(entry, _lexicon, stem) and knows_entry(grammars, entry)
  proved require are_endings_of(endings, _lexicon.tables, grammars)
    and is_speller_of(speller, _lexicon)
  claim if succeeds {
    are_forms_for(result, unstacked(_lexicon, stem), utf8_chars(stem), grammars)
  }

  claim if fails problem {
    problem == :too_large or has_stem_problem(_lexicon, stem, problem)
  }

  claim if succeeds {
    every problem: Problem { not has_stem_problem(_lexicon, stem, problem) }
  }

  symbols = symbols_of(stem)
  var forms = List<Form>()
  for at, listed in entry.stems {
    invariant are_forms_for(
      forms,
      entry.stems[..at].flat_map(done => stem_spellings(_lexicon, done)),
      symbols,
      grammars,
    )

    invariant every done in entry.stems[..at] {
      every problem: Problem { not has_entry_problem(_lexicon.tables, done, problem) }
    }

    spec cells = cells_of(rows_named(_lexicon.tables, listed.table_name))
    spec before = entry.stems[..at].flat_map(done => stem_spellings(_lexicon, done))
      + table_spellings(_lexicon, cells, utf8_chars(listed.text), false)
    all = endings.get(listed.table_name) else fail :unknown_table(stem, listed.table_name)
    if stem.is_empty() or listed.variants.any(base => base.is_empty()) {
      fail :empty_stem(listed.table_name)
    }

    if all.is_empty() { fail :empty_table(stem, listed.table_name) }
    forms.append(
      table_forms(
        symbols,
        in_place(listed.text),
        false,
        all,
        edit speller,
        proof_only(Source { lexicon: _lexicon, cells, grammars }),
      )
    )
    for done, base in listed.variants {
      invariant are_forms_for(
        forms,
        before + listed.variants[..done].flat_map(
          other => table_spellings(_lexicon, cells, utf8_chars(other), true)
        ),
        symbols,
        grammars,
      )

      forms.append(
        table_forms(
          symbols,
          in_place(base),
          true,
          all,
          edit speller,
          proof_only(Source { lexicon: _lexicon, cells, grammars }),
        )
      )
    }
  }

  spec regular = forms.map(form => spelling_of(form, grammars))
  for at, (origin, listed) in entry.listed {
    invariant are_forms_for(
      forms,
      regular + entry.listed[..at].map(listed_spelling),
      symbols,
      grammars,
    )

    if stem.is_empty() { fail :empty_stem(listed.form) }
    letters = in_place(listed.form)
    grammar = grammars.symbol_of(listed.grammar) else never
    forms.push(form_of(symbols, grammar, origin, letters))
  }

  forms
}

// Returns the forms that a table gives `base`, which stands for the `~` in its endings.
pub fn table_forms(
  stem: [Symbol],
  base: [Letter],
  is_variant: Bool,
  endings: [Affixes],
  edit speller: Speller,
  _source: ProofOnly<Source>,
) -> List<Form> fails Problem {
  spec spellings = table_spellings(_source.lexicon, _source.cells, symbols_in(base), is_variant)

  proved require every symbol in stem { is_letter(symbol) }
  proved require every letter in base { is_letter(letter.symbol) }
  proved require are_affixes_for(endings, _source.cells, _source.grammars)
    and is_speller_of(speller, _source.lexicon)
  claim if succeeds { are_forms_for(result, spellings, stem, _source.grammars) }
  claim if fails problem { problem == :too_large }

  var forms = List<Form>(), letters = List<Letter>()
  forms.reserve(endings.size)
  for at, affixes in endings {
    invariant forms.size == at and every i, form in forms {
      spelling_of(form, _source.grammars) == spellings[i]
        and is_lined_up(form, stem, _source.grammars)
    }

    attach(base, affixes, stem.size, edit letters)
    speller.respell(edit letters)
    origin: Origin = if is_variant or affixes.is_variant { :regular_variant } else { :regular }
    forms.push(form_of(stem, affixes.grammar, origin, letters))
  }

  forms
}

// Sets `letters` to a spelling of a stem with its ending. The size is that of the standard
// spelling.
fn attach(base: [Letter], affixes: Affixes, stem_size: Size, edit letters: List<Letter>)
    fails Problem {
  claim if succeeds {
    symbols_in(letters) == affixes.prefix + symbols_in(base) + affixes.suffix
  }

  suffix_place = u32.of(stem_size + 1) else fail :too_large
  letters.clear()
  for symbol in affixes.prefix { letters.push(Letter { symbol, place: 0 }) }
  letters.extend(base)
  for symbol in affixes.suffix { letters.push(Letter { symbol, place: suffix_place }) }
}

// Returns letters that stand for the stem's, from left to right.
fn in_place(text: Str) -> List<Letter> fails Problem {
  claim if succeeds {
    symbols_in(result) == utf8_chars(text) and every letter in result { is_letter(letter.symbol) }
  }

  claim if fails problem { problem == :too_large }

  symbols = symbols_of(text)
  if symbols.size > u32.max_value() { fail :too_large }
  var letters = List<Letter>()
  for at, symbol in symbols { letters.push(Letter { symbol, place: u32(at + 1) }) }
  letters
}

fn form_of(stem: [Symbol], grammar: Symbol, origin: Origin, letters: [Letter]) -> Form {
  proved require (every symbol in stem { is_letter(symbol) })
    and every letter in letters { is_letter(letter.symbol) }
  claim result.grammar == grammar
    and result.origin == origin
    and utf8_chars(result.spelling) == symbols_in(letters)
  claim every pair in result.path { is_inner(pair) }
  claim analysis_side(result.path) == stem and written_side(result.path) == symbols_in(letters)

  var spelling = ""
  for at, letter in letters {
    invariant utf8_chars(spelling) == symbols_in(letters[..at])

    spelling.push_char(Char(letter.symbol))
  }

  prove spelled(letters) == symbols_in(letters)
  Form { grammar, origin, spelling, path: line_up(stem, letters) }
}
