// Says which words a lexicon has, with no graph and no symbols for grammars. `compile` is proved to
// make a dictionary of just these. None of these functions is compiled.

import ./choice { Origin }
import ./lexicon { Ending, Lexicon, Listed, Row, Stem, Table }
import ./spelling { final_spelling, join }

// One way that a lexicon spells a stem's form, before the rivals for each grammar are compared.
pub spec data Spelling { grammar: Text, origin: Origin, letters: List<Int> }

pub spec fn spellings_of(lexicon: Lexicon, stem: Str) -> [Spelling] {
  stems_of(lexicon, stem).flat_map(entry => stem_spellings(lexicon, entry))
    + listed_of(lexicon, stem).map(listed_spelling)
}

pub spec fn stems_of(lexicon: Lexicon, stem: Str) -> [Stem] {
  lexicon.stems.filter(entry => entry.text == stem)
}

pub spec fn listed_of(lexicon: Lexicon, stem: Str) -> [(Origin, Listed)] {
  marked(lexicon.extras, stem, :regular)
    + marked(lexicon.irregulars, stem, :irregular)
    + marked(lexicon.variants, stem, :listed_variant)
}

pub spec fn marked(list: [Listed], stem: Str, origin: Origin) -> [(Origin, Listed)] {
  list.filter(listed => listed.stem == stem).map(listed => (origin, listed))
}

// No spelling change is made in a form that's written out in full.
pub spec fn listed_spelling(listed: (Origin, Listed)) -> Spelling {
  Spelling { grammar: listed.1.grammar, origin: listed.0, letters: utf8_chars(listed.1.form) }
}

// A stem and its variants each take all of its table's endings.
pub spec fn stem_spellings(lexicon: Lexicon, stem: Stem) -> [Spelling] {
  cells = cells_of(rows_named(lexicon.tables, stem.table_name))
  table_spellings(lexicon, cells, stem.text, false)
    + stem.variants.flat_map(base => table_spellings(lexicon, cells, base, true))
}

pub spec fn rows_named(tables: [Table], name: Str) -> [Row] {
  found = tables.first_where(each_table => each_table.name == name) else return []
  found.rows
}

// One ending in a table.
pub spec data Cell { grammar: Text, ending: Ending, is_variant: Bool }

pub spec fn cells_of(rows: [Row]) -> [Cell] { rows.flat_map(row => cells_of_row(row)) }

pub spec fn cells_of_row(row: Row) -> [Cell] {
  [Cell { grammar: row.grammar, ending: row.ending, is_variant: false }]
    + row.variants.map(ending => Cell { grammar: row.grammar, ending, is_variant: true })
}

pub spec fn table_spellings(
  lexicon: Lexicon,
  cells: [Cell],
  base: Str,
  is_variant: Bool,
) -> [Spelling] {
  cells.map(cell => Spelling {
    grammar: cell.grammar,
    origin: if is_variant or cell.is_variant { :regular_variant } else { :regular },
    letters: regular_letters(lexicon, base, cell.ending),
  })
}

pub spec fn regular_letters(lexicon: Lexicon, base: Str, ending: Ending) -> [Int] {
  final_spelling(
    lexicon.changes,
    lexicon.groups,
    prefix_of(ending) + utf8_chars(base) + suffix_of(ending),
  )
}

pub spec fn prefix_of(ending: Ending) -> [Int] {
  if ending.prefix.is_empty() { [] } else { utf8_chars(ending.prefix) + [join] }
}

pub spec fn suffix_of(ending: Ending) -> [Int] {
  if ending.suffix.is_empty() { [] } else { [Int(join)] + utf8_chars(ending.suffix) }
}
