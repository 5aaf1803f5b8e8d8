// Says which words a lexicon has, with no graph and no symbols for grammars. `compile` is proved to
// make a dictionary of just these. None of these functions is compiled.

import ./choice { Origin }
import ./lexicon { AfterForm, Ending, Lexicon, Listed, Reading, Row, Stem, Table }
import ./spelling { final_spelling, join }

part proofs/meaning

// A written word, and one way to read it.
pub data Pairing { word: Text, reading: Reading }

pub spec fn has_pairing(lexicon: Lexicon, pairing: Pairing) -> Bool {
  reading = pairing.reading
  is_kept(
    spellings_of(lexicon, reading.stem, reading.grammar),
    reading.grammar,
    utf8_chars(pairing.word),
    reading.is_variant,
  )
}

// An irregular form replaces the regular one and its variants, and a standard form is no variant.
pub spec fn is_kept(spellings: [Spelling], grammar: Str, letters: [Int], is_variant: Bool) -> Bool {
  is_standard = gives(spellings, grammar, standard_origin(spellings, grammar), letters)
  if not is_variant { return is_standard }
  not is_standard
    and (gives(spellings, grammar, :listed_variant, letters)
      or (standard_origin(spellings, grammar) == :regular
        and gives(spellings, grammar, :regular_variant, letters)))
}

pub spec fn standard_origin(spellings: [Spelling], grammar: Str) -> Origin {
  if any spelling in spellings {
    spelling.grammar == grammar and spelling.origin == :irregular
  } {
    :irregular
  } else {
    :regular
  }
}

pub spec fn gives(spellings: [Spelling], grammar: Str, origin: Origin, letters: [Int]) -> Bool {
  any spelling in spellings {
    spelling.grammar == grammar and spelling.origin == origin and spelling.letters == letters
  }
}

// Each grammar that's mentioned has one standard form, which isn't listed as its variant.
pub spec fn is_settled(spellings: [Spelling]) -> Bool {
  every spelling in spellings {
    any form: Text {
      is_only_standard(spellings, spelling.grammar, utf8_chars(form))
    }
  }
}

pub spec fn is_only_standard(spellings: [Spelling], grammar: Str, letters: [Int]) -> Bool {
  is_kept(spellings, grammar, letters, false) and every other in spellings {
    if other.grammar == grammar {
      (if other.origin == standard_origin(spellings, grammar) { other.letters == letters })
        and if other.origin == :listed_variant { other.letters != letters }
    }
  }
}

// One way that a lexicon spells a stem's form, before the rivals for each grammar are compared.
pub spec data Spelling { grammar: Text, origin: Origin, letters: List<Int> }

// A grammar may be split at any of its spaces, into an earlier grammar and that of a row.
pub spec fn spellings_of(lexicon: Lexicon, stem: Str, grammar: Str) -> [Spelling] {
  decreases (grammar.size, grammar.size + 1)

  if is_missing(lexicon, stem, grammar) { return [] }
  unstacked(lexicon, stem).filter(spelling => spelling.grammar == grammar)
    + stacked_before(lexicon, stem, grammar, grammar.size)
}

// The stacked spellings whose earlier grammar is shorter than `end`.
pub spec fn stacked_before(lexicon: Lexicon, stem: Str, grammar: Str, end: Int) -> [Spelling] {
  decreases (grammar.size, max(end, 0))

  if not (0 < end <= grammar.size) { return [] }
  others = stacked_before(lexicon, stem, grammar, end - 1)
  if grammar[end - 1] != ' ' { return others }
  earlier = grammar[..end - 1]
  cells = cells_after(lexicon, stem, earlier, grammar)
  others + stacked(lexicon, spellings_of(lexicon, stem, earlier), earlier, cells)
}

// Each of the earlier grammar's spellings that's kept stands for the `~` in these endings.
pub spec fn stacked(
  lexicon: Lexicon,
  rivals: [Spelling],
  earlier: Str,
  cells: [Cell],
) -> [Spelling] {
  opaque

  rivals
    .filter(base => is_accepted(rivals, earlier, base.letters))
    .flat_map(
      base => table_spellings(
        lexicon,
        cells,
        base.letters,
        is_kept(rivals, earlier, base.letters, true),
      )
    )
}

pub spec fn is_accepted(spellings: [Spelling], grammar: Str, letters: [Int]) -> Bool {
  is_kept(spellings, grammar, letters, false) or is_kept(spellings, grammar, letters, true)
}

// The endings that take a stem's form from the earlier grammar to this one.
pub spec fn cells_after(lexicon: Lexicon, stem: Str, earlier: Str, grammar: Str) -> [Cell] {
  opaque

  lexicon.tables
    .filter(next => takes(lexicon, stem, earlier, next.name))
    .flat_map(next => cells_of(rows_named(lexicon.tables, next.name)))
    .filter(cell => is_joined(earlier, cell.grammar, grammar))
    .map(cell => Cell { ..cell, grammar })
}

pub spec fn is_joined(earlier: Str, last: Str, grammar: Str) -> Bool {
  grammar.bytes == earlier.bytes + [' '] + last.bytes
}

// Whether the stem's form for this grammar takes the endings of the named table.
pub spec fn takes(lexicon: Lexicon, stem: Str, grammar: Str, name: Str) -> Bool {
  decreases grammar.size

  if is_missing(lexicon, stem, grammar) { return false }
  if is_singled_out(lexicon, stem, grammar) {
    return any line in lexicon.after_forms {
      line.stem == stem and line.grammar == grammar and line.next_table == name
    }
  }

  any line in lexicon.after_rows {
    line.next_table == name
      and ((line.grammar == grammar
          and any stem_line in stems_of(lexicon, stem) { stem_line.table_name == line.table_name })
        or any earlier: Text {
          is_joined(earlier, line.grammar, grammar)
            and takes(lexicon, stem, earlier, line.table_name)
        })
  }
}

pub spec fn is_singled_out(lexicon: Lexicon, stem: Str, grammar: Str) -> Bool {
  any line in lexicon.after_forms { line.stem == stem and line.grammar == grammar }
}

pub spec fn is_missing(lexicon: Lexicon, stem: Str, grammar: Str) -> Bool {
  any line in lexicon.missing { line.stem == stem and line.grammar == grammar }
}

// The spellings that come straight from a stem's tables, or are listed, for all of its grammars.
// Those of a missing form are among them.
pub spec fn unstacked(lexicon: Lexicon, stem: Str) -> [Spelling] {
  stems_of(lexicon, stem).flat_map(stem_line => stem_spellings(lexicon, stem_line))
    + listed_of(lexicon, stem).map(listed_spelling)
}

pub spec fn stems_of(lexicon: Lexicon, stem: Str) -> [Stem] {
  lexicon.stems.filter(stem_line => stem_line.text == stem)
}

pub spec fn after_forms_of(lexicon: Lexicon, stem: Str) -> [AfterForm] {
  lexicon.after_forms.filter(line => line.stem == stem)
}

pub spec fn listed_of(lexicon: Lexicon, stem: Str) -> [(Origin, Listed)] {
  marked(lexicon.extras, stem, :regular)
    + marked(lexicon.irregulars, stem, :irregular)
    + marked(lexicon.variants, stem, :listed_variant)
}

pub spec fn marked(list: [Listed], stem: Str, origin: Origin) -> [(Origin, Listed)] {
  list.filter(listed => listed.stem == stem).map(listed => (origin, listed))
}

// No spelling change is made in a form that's written out in full.
pub spec fn listed_spelling(listed: (Origin, Listed)) -> Spelling {
  Spelling { grammar: listed.1.grammar, origin: listed.0, letters: utf8_chars(listed.1.form) }
}

// A stem and its variants each take all of its table's endings.
pub spec fn stem_spellings(lexicon: Lexicon, stem: Stem) -> [Spelling] {
  cells = cells_of(rows_named(lexicon.tables, stem.table_name))
  table_spellings(lexicon, cells, utf8_chars(stem.text), false)
    + stem.variants.flat_map(base => table_spellings(lexicon, cells, utf8_chars(base), true))
}

pub spec fn rows_named(tables: [Table], name: Str) -> [Row] {
  found = tables.first_where(each_table => each_table.name == name) else return []
  found.rows
}

// One ending in a table.
pub spec data Cell { grammar: Text, ending: Ending, is_variant: Bool }

pub spec fn cells_of(rows: [Row]) -> [Cell] { rows.flat_map(row => cells_of_row(row)) }

pub spec fn cells_of_row(row: Row) -> [Cell] {
  [Cell { grammar: row.grammar, ending: row.ending, is_variant: false }]
    + row.variants.map(ending => Cell { grammar: row.grammar, ending, is_variant: true })
}

pub spec fn table_spellings(
  lexicon: Lexicon,
  cells: [Cell],
  base: [Int],
  is_variant: Bool,
) -> [Spelling] {
  cells.map(cell => Spelling {
    grammar: cell.grammar,
    origin: if is_variant or cell.is_variant { :regular_variant } else { :regular },
    letters: regular_letters(lexicon, base, cell.ending),
  })
}

pub spec fn regular_letters(lexicon: Lexicon, base: [Int], ending: Ending) -> [Int] {
  final_spelling(lexicon.changes, lexicon.groups, prefix_of(ending) + base + suffix_of(ending))
}

pub spec fn prefix_of(ending: Ending) -> [Int] {
  if ending.prefix.is_empty() { [] } else { utf8_chars(ending.prefix) + [join] }
}

pub spec fn suffix_of(ending: Ending) -> [Int] {
  if ending.suffix.is_empty() { [] } else { [Int(join)] + utf8_chars(ending.suffix) }
}

// The letters are a row's standard ending on the stem's standard spelling.
pub spec fn is_from_row(lexicon: Lexicon, stem: Str, grammar: Str, letters: [Int]) -> Bool {
  any stem_line in stems_of(lexicon, stem) {
    any row in rows_named(lexicon.tables, stem_line.table_name) {
      row.grammar == grammar and letters == regular_letters(lexicon, utf8_chars(stem), row.ending)
    }
  }
}

// The letters are a row's standard ending on `base`, which is a form for the earlier grammar.
pub spec fn is_on_form(
  lexicon: Lexicon,
  earlier: Str,
  base: [Int],
  grammar: Str,
  letters: [Int],
) -> Bool {
  any next in lexicon.tables {
    any row in next.rows {
      is_joined(earlier, row.grammar, grammar)
        and letters == regular_letters(lexicon, base, row.ending)
    }
  }
}
