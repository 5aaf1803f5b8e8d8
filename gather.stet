// Spells out all the forms that a lexicon gives one stem.

import ./changes { Speller }
import ./choice { Form, Origin }
import ./endings { Affixes, Endings, are_affixes_for, are_endings_of, knows_tables }
import ./entries { Entry, is_entry_of }
import ./grammars { Grammars }
import ./lexicon { Lexicon, Problem, Table }
import ./meaning {
  Cell, Spelling, cells_of, listed_spelling, rows_named, unstacked, stem_spellings, table_spellings,
}
import ./pairs {
  Letter, Symbol, analysis_side, first_grammar, is_inner, is_letter, line_up, spelled, symbols_in,
  symbols_of, written_side,
}
import ./problems { has_entry_problem, has_stem_problem }

must not panic

// Returns the tables' grammars, and then those of the extra forms. An irregular form or a variant
// adds none, since its grammar may be a stacked one, which has to come later.
pub fn grammars_of(tables: [Table], entries: Map<Text, Entry>) -> Grammars fails Problem {
  claim if succeeds { knows_tables(result, tables) }
  claim if fails problem { problem == :too_large }

  var grammars = Grammars.new()
  for at, each_table in tables {
    invariant knows_tables(grammars, tables[..at])

    grammars.add_all(each_table.rows.map(row => row.grammar))
  }

  for _, entry in entries {
    extras = entry.listed.filter(listed => listed.0 == :regular)
    grammars.add_all(extras.map(extra => extra.1.grammar))
  }

  grammars
}

pub spec fn knows_entry(grammars: Grammars, entry: Entry) -> Bool {
  every listed in entry.listed { grammars.names.has(listed.1.grammar) }
}

// A form's path spells its stem on one side, and the form on the other.
pub spec fn is_lined_up(form: Form, stem: [Int], grammars: Grammars) -> Bool {
  grammars.has(form.grammar)
    and (every pair in form.path { is_inner(pair) })
    and analysis_side(form.path) == stem
    and written_side(form.path) == utf8_chars(form.spelling)
}

pub spec fn spelling_of(form: Form, grammars: Grammars) -> Spelling {
  Spelling {
    grammar: grammars.names.get(form.grammar - first_grammar) else "",
    origin: form.origin,
    letters: utf8_chars(form.spelling),
  }
}

// These forms are just these spellings of the stem, in order.
pub spec fn are_forms_for(
  forms: [Form],
  spellings: [Spelling],
  stem: [Int],
  grammars: Grammars,
) -> Bool {
  forms.map(form => spelling_of(form, grammars)) == spellings
    and every form in forms { is_lined_up(form, stem, grammars) }
}

pub spec fn is_speller_of(speller: Speller, lexicon: Lexicon) -> Bool {
  speller.source_groups == lexicon.groups and speller.source_changes == lexicon.changes
}

pub fn forms_of(
  stem: Str,
  entry: Entry,
  endings: Endings,
  grammars: Grammars,
  edit speller: Speller,
  _lexicon: ProofOnly<Lexicon>,
) -> List<Form> fails Problem {
  proved require is_entry_of(entry, _lexicon, stem) and knows_entry(grammars, entry)
  proved require are_endings_of(endings, _lexicon.tables, grammars)
    and is_speller_of(speller, _lexicon)
  claim if succeeds {
    are_forms_for(result, unstacked(_lexicon, stem), utf8_chars(stem), grammars)
  }

  claim if fails problem {
    problem == :too_large or has_stem_problem(_lexicon, stem, problem)
  }

  claim if succeeds {
    every problem: Problem { not has_stem_problem(_lexicon, stem, problem) }
  }

  symbols = symbols_of(stem)
  var forms = List<Form>()
  for at, listed in entry.stems {
    invariant are_forms_for(
      forms,
      entry.stems[..at].flat_map(done => stem_spellings(_lexicon, done)),
      symbols,
      grammars,
    )

    invariant every done in entry.stems[..at] {
      every problem: Problem { not has_entry_problem(_lexicon.tables, done, problem) }
    }

    spec cells = cells_of(rows_named(_lexicon.tables, listed.table_name))
    spec before = entry.stems[..at].flat_map(done => stem_spellings(_lexicon, done))
      + table_spellings(_lexicon, cells, utf8_chars(listed.text), false)
    all = endings.get(listed.table_name) else fail :unknown_table(stem, listed.table_name)
    if stem.is_empty() or listed.variants.any(base => base.is_empty()) {
      fail :empty_stem(listed.table_name)
    }

    if all.is_empty() { fail :empty_table(stem, listed.table_name) }
    forms.append(
      table_forms(
        symbols,
        in_place(listed.text),
        false,
        all,
        edit speller,
        proof_only(Source { lexicon: _lexicon, cells, grammars }),
      )
    )
    for done, base in listed.variants {
      invariant are_forms_for(
        forms,
        before + listed.variants[..done].flat_map(
          other => table_spellings(_lexicon, cells, utf8_chars(other), true)
        ),
        symbols,
        grammars,
      )

      forms.append(
        table_forms(
          symbols,
          in_place(base),
          true,
          all,
          edit speller,
          proof_only(Source { lexicon: _lexicon, cells, grammars }),
        )
      )
    }
  }

  spec regular = forms.map(form => spelling_of(form, grammars))
  for at, (origin, listed) in entry.listed {
    invariant are_forms_for(
      forms,
      regular + entry.listed[..at].map(listed_spelling),
      symbols,
      grammars,
    )

    if stem.is_empty() { fail :empty_stem(listed.form) }
    letters = in_place(listed.form)
    grammar = grammars.symbol_of(listed.grammar) else never
    forms.push(form_of(symbols, grammar, origin, letters))
  }

  forms
}

// Returns the forms that a table gives `base`, which stands for the `~` in its endings.
pub fn table_forms(
  stem: [Symbol],
  base: [Letter],
  is_variant: Bool,
  endings: [Affixes],
  edit speller: Speller,
  _source: ProofOnly<Source>,
) -> List<Form> fails Problem {
  spec spellings = table_spellings(_source.lexicon, _source.cells, symbols_in(base), is_variant)

  proved require every symbol in stem { is_letter(symbol) }
  proved require every letter in base { is_letter(letter.symbol) }
  proved require are_affixes_for(endings, _source.cells, _source.grammars)
    and is_speller_of(speller, _source.lexicon)
  claim if succeeds { are_forms_for(result, spellings, stem, _source.grammars) }
  claim if fails problem { problem == :too_large }

  var forms = List<Form>(), letters = List<Letter>()
  forms.reserve(endings.size)
  for at, affixes in endings {
    invariant forms.size == at and every i, form in forms {
      spelling_of(form, _source.grammars) == spellings[i]
        and is_lined_up(form, stem, _source.grammars)
    }

    attach(base, affixes, stem.size, edit letters)
    speller.respell(edit letters)
    origin: Origin = if is_variant or affixes.is_variant { :regular_variant } else { :regular }
    forms.push(form_of(stem, affixes.grammar, origin, letters))
  }

  forms
}

// Sets `letters` to a spelling of a stem with its ending. The size is that of the standard
// spelling.
fn attach(base: [Letter], affixes: Affixes, stem_size: Size, edit letters: List<Letter>)
    fails Problem {
  claim if succeeds {
    symbols_in(letters) == affixes.prefix + symbols_in(base) + affixes.suffix
  }

  suffix_place = u32.of(stem_size + 1) else fail :too_large
  letters.clear()
  for symbol in affixes.prefix { letters.push(Letter { symbol, place: 0 }) }
  letters.extend(base)
  for symbol in affixes.suffix { letters.push(Letter { symbol, place: suffix_place }) }
}

// Returns letters that stand for the stem's, from left to right.
fn in_place(text: Str) -> List<Letter> fails Problem {
  claim if succeeds {
    symbols_in(result) == utf8_chars(text) and every letter in result { is_letter(letter.symbol) }
  }

  claim if fails problem { problem == :too_large }

  symbols = symbols_of(text)
  if symbols.size > u32.max_value() { fail :too_large }
  var letters = List<Letter>()
  for at, symbol in symbols { letters.push(Letter { symbol, place: u32(at + 1) }) }
  letters
}

fn form_of(stem: [Symbol], grammar: Symbol, origin: Origin, letters: [Letter]) -> Form {
  proved require (every symbol in stem { is_letter(symbol) })
    and every letter in letters { is_letter(letter.symbol) }
  claim result.grammar == grammar
    and result.origin == origin
    and utf8_chars(result.spelling) == symbols_in(letters)
  claim every pair in result.path { is_inner(pair) }
  claim analysis_side(result.path) == stem and written_side(result.path) == symbols_in(letters)

  var spelling = ""
  for at, letter in letters {
    invariant utf8_chars(spelling) == symbols_in(letters[..at])

    spelling.push_char(Char(letter.symbol))
  }

  prove spelled(letters) == symbols_in(letters)
  Form { grammar, origin, spelling, path: line_up(stem, letters) }
}

// What a table's endings were made from.
pub spec data Source { lexicon: Lexicon, cells: List<Cell>, grammars: Grammars }
