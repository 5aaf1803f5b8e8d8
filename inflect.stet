// Spells forms, by putting endings on a stem or an earlier form, and lines them up with the stem.

import ./changes { Speller }
import ./choice { Form, Origin }
import ./endings { Affixes, Endings, are_affixes_for, are_endings_of }
import ./entries { Entry, is_entry_of, knows_entry }
import ./grammars { Grammars }
import ./lexicon { Lexicon, Problem, Stem }
import ./meaning {
  Cell, Spelling, cells_of, listed_spelling, rows_named, unstacked, stem_spellings, table_spellings,
}
import ./pairs {
  Letter, Symbol, analysis_side, first_grammar, is_inner, is_letter, line_up, spelled, symbols_in,
  symbols_of, written_side,
}

must not panic

part proofs/inflect

// A form's path spells its stem on one side, and the form on the other.
pub spec fn is_lined_up(form: Form, stem: [Int], grammars: Grammars) -> Bool {
  grammars.has(form.grammar)
    and (every pair in form.path { is_inner(pair) })
    and analysis_side(form.path) == stem
    and written_side(form.path) == utf8_chars(form.spelling)
}

pub spec fn spelling_of(form: Form, grammars: Grammars) -> Spelling {
  Spelling {
    grammar: grammars.names.get(form.grammar - first_grammar) else "",
    origin: form.origin,
    letters: utf8_chars(form.spelling),
  }
}

// These forms are just these spellings of the stem, in order.
pub spec fn are_forms_for(
  forms: [Form],
  spellings: [Spelling],
  stem: [Int],
  grammars: Grammars,
) -> Bool {
  forms.map(form => spelling_of(form, grammars)) == spellings
    and every form in forms { is_lined_up(form, stem, grammars) }
}

pub spec fn is_speller_of(speller: Speller, lexicon: Lexicon) -> Bool {
  speller.source_groups == lexicon.groups and speller.source_changes == lexicon.changes
}

// Returns the forms that come straight from a stem's tables, and then those that are listed.
pub fn unstacked_forms(
  stem: Str,
  entry: Entry,
  endings: Endings,
  grammars: Grammars,
  edit speller: Speller,
  _lexicon: ProofOnly<Lexicon>,
) -> List<Form> fails Problem {
  proved require is_entry_of(entry, _lexicon, stem) and knows_entry(grammars, entry)
  proved require every stem_line in entry.stems { endings.has(stem_line.table_name) }
  proved require are_endings_of(endings, _lexicon.tables, grammars)
    and is_speller_of(speller, _lexicon)
  claim if succeeds {
    are_forms_for(result, unstacked(_lexicon, stem), utf8_chars(stem), grammars)
  }

  claim if fails problem { problem == :too_large }

  symbols = symbols_of(stem)
  var forms = List<Form>()
  for at, stem_line in entry.stems {
    invariant are_forms_for(
      forms,
      entry.stems[..at].flat_map(done => stem_spellings(_lexicon, done)),
      symbols,
      grammars,
    )

    spec cells = cells_of(rows_named(_lexicon.tables, stem_line.table_name))
    spec source = Source { lexicon: _lexicon, cells, grammars }
    all = endings.get(stem_line.table_name) else never
    bases = bases_of(stem_line)
    proof bases_are_stems(_lexicon, stem_line, bases)
    forms.append(table_forms(symbols, bases, all, edit speller, proof_only(source)))
  }

  spec regular = forms.map(form => spelling_of(form, grammars))
  for at, (origin, listed) in entry.listed {
    invariant are_forms_for(
      forms,
      regular + entry.listed[..at].map(listed_spelling),
      symbols,
      grammars,
    )

    grammar = grammars.symbol_of(listed.grammar) else never
    forms.push(form_of(symbols, grammar, origin, in_place(listed.form)))
  }

  forms
}

// What stands for the `~` in an ending. It's a spelling of the stem, or of an earlier form.
pub data Base { letters: List<Letter>, is_variant: Bool }

// Returns a stem's standard spelling, and then its variants.
fn bases_of(stem_line: Stem) -> List<Base> fails Problem {
  claim if succeeds { are_bases_of(result, stem_line) and have_letters(result) }
  claim if fails problem { problem == :too_large }

  var bases: List<Base> = [Base { letters: in_place(stem_line.text), is_variant: false }]
  for variant in stem_line.variants {
    bases.push(Base { letters: in_place(variant), is_variant: true })
  }

  bases
}

// Puts each ending on each base, and makes the spelling changes.
pub fn table_forms(
  stem: [Symbol],
  bases: [Base],
  endings: [Affixes],
  edit speller: Speller,
  _source: ProofOnly<Source>,
) -> List<Form> fails Problem {
  spec lexicon = _source.lexicon
  spec cells = _source.cells
  spec grammars = _source.grammars

  proved require (every symbol in stem { is_letter(symbol) }) and have_letters(bases)
  proved require are_affixes_for(endings, cells, grammars) and is_speller_of(speller, lexicon)
  claim if succeeds {
    are_forms_for(result, spellings_on(lexicon, cells, bases), stem, grammars)
  }

  claim if fails problem { problem == :too_large }

  var forms = List<Form>(), letters = List<Letter>()
  forms.reserve(endings.size)
  for done, base in bases {
    // The forms come a base at a time, in the order of the endings.
    invariant are_forms_for(forms, spellings_on(lexicon, cells, bases[..done]), stem, grammars)

    spec before = spellings_on(lexicon, cells, bases[..done])
    spec own = table_spellings(lexicon, cells, symbols_in(base.letters), base.is_variant)
    for at, affixes in endings {
      invariant are_forms_for(forms, before + own[..at], stem, grammars)

      attach(base.letters, affixes, stem.size, edit letters)
      speller.respell(edit letters)
      origin: Origin = if base.is_variant or affixes.is_variant {
        :regular_variant
      } else {
        :regular
      }

      forms.push(form_of(stem, affixes.grammar, origin, letters))
    }
  }

  forms
}

// Sets `letters` to a spelling of a stem with its ending. The size is that of the standard
// spelling.
fn attach(base: [Letter], affixes: Affixes, stem_size: Size, edit letters: List<Letter>)
    fails Problem {
  claim if succeeds {
    symbols_in(letters) == affixes.prefix + symbols_in(base) + affixes.suffix
  }

  suffix_place = u32.of(stem_size + 1) else fail :too_large
  letters.clear()
  for symbol in affixes.prefix { letters.push(Letter { symbol, place: 0 }) }
  letters.extend(base)
  for symbol in affixes.suffix { letters.push(Letter { symbol, place: suffix_place }) }
}

// Returns letters that stand for the stem's, from left to right.
fn in_place(text: Str) -> List<Letter> fails Problem {
  claim if succeeds {
    symbols_in(result) == utf8_chars(text) and every letter in result { is_letter(letter.symbol) }
  }

  claim if fails problem { problem == :too_large }

  var letters = List<Letter>()
  letters.reserve(text.size)
  for character in text.chars {
    place = u32.of(letters.size + 1) else fail :too_large
    letters.push(Letter { symbol: u32(Int(character)), place })
  }

  letters
}

fn form_of(stem: [Symbol], grammar: Symbol, origin: Origin, letters: [Letter]) -> Form {
  proved require (every symbol in stem { is_letter(symbol) })
    and every letter in letters { is_letter(letter.symbol) }
  claim result.grammar == grammar
    and result.origin == origin
    and utf8_chars(result.spelling) == symbols_in(letters)
  claim every pair in result.path { is_inner(pair) }
  claim analysis_side(result.path) == stem and written_side(result.path) == symbols_in(letters)

  var spelling = ""
  for at, letter in letters {
    invariant utf8_chars(spelling) == symbols_in(letters[..at])

    spelling.push_char(Char(letter.symbol))
  }

  prove spelled(letters) == symbols_in(letters)
  Form { grammar, origin, spelling, path: line_up(stem, letters) }
}
