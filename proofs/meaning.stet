part of meaning

pub proof fn listed_forms_are_given(lexicon: Lexicon, listed: Listed) {
  spellings = spellings_of(lexicon, listed.stem)
  letters = utf8_chars(listed.form)
  claim gives(spellings, listed.grammar, :irregular, letters) == lexicon.irregulars.has(listed)
  claim gives(spellings, listed.grammar, :listed_variant, letters) == lexicon.variants.has(listed)

  listed_form_is_given(lexicon, listed, :irregular)
  listed_form_is_given(lexicon, listed, :listed_variant)
}

proof fn listed_form_is_given(lexicon: Lexicon, listed: Listed, origin: Origin) {
  require origin is :irregular | :listed_variant
  claim gives(spellings_of(lexicon, listed.stem), listed.grammar, origin, utf8_chars(listed.form))
    == listed_of(lexicon, listed.stem).has((origin, listed))

  all = listed_of(lexicon, listed.stem)
  tables_give_regular_forms(lexicon, stems_of(lexicon, listed.stem))
  prove every other in all {
    (utf8_chars(other.1.form) == utf8_chars(listed.form)) == (other.1.form == listed.form)
  } by {
    utf8_back(other.1.form, listed.form)
  }
}

proof fn tables_give_regular_forms(lexicon: Lexicon, stems: [Stem]) {
  claim every spelling in stems.flat_map(entry => stem_spellings(lexicon, entry)) {
    spelling.origin is :regular | :regular_variant
  }

  if stems.last() is some(last) { tables_give_regular_forms(lexicon, stems[..stems.size - 1]) }
}

pub proof fn row_is_given(lexicon: Lexicon, stem: Stem, row: Row) {
  require lexicon.stems.has(stem), rows_named(lexicon.tables, stem.table_name).has(row)
  claim gives(
    spellings_of(lexicon, stem.text),
    row.grammar,
    :regular,
    regular_letters(lexicon, utf8_chars(stem.text), row.ending),
  )

  rows = rows_named(lexicon.tables, stem.table_name)
  spelling = Spelling {
    grammar: row.grammar,
    origin: :regular,
    letters: regular_letters(lexicon, utf8_chars(stem.text), row.ending),
  }

  row_has_a_cell(rows, row)
  prove table_spellings(lexicon, cells_of(rows), utf8_chars(stem.text), false).has(spelling)
  prove stems_of(lexicon, stem.text).has(stem)
}

proof fn row_has_a_cell(rows: [Row], row: Row) {
  claim if rows.has(row) {
    cells_of(rows).has(Cell { grammar: row.grammar, ending: row.ending, is_variant: false })
  }

  if rows.size > 0 { row_has_a_cell(rows[..rows.size - 1], row) }
}
