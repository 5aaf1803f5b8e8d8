part of meaning

pub proof fn listed_forms_are_given(lexicon: Lexicon, listed: Listed) {
  spellings = spellings_of(lexicon, listed.stem, listed.grammar)
  letters = utf8_chars(listed.form)
  exists = not is_missing(lexicon, listed.stem, listed.grammar)
  claim gives(spellings, listed.grammar, :irregular, letters)
    == (exists and lexicon.irregulars.has(listed))
  claim gives(spellings, listed.grammar, :listed_variant, letters)
    == (exists and lexicon.variants.has(listed))

  only_regular_is_stacked(lexicon, listed, :irregular)
  only_regular_is_stacked(lexicon, listed, :listed_variant)
  listed_form_is_given(lexicon, listed, :irregular)
  listed_form_is_given(lexicon, listed, :listed_variant)
}

proof fn listed_form_is_given(lexicon: Lexicon, listed: Listed, origin: Origin) {
  require origin is :irregular | :listed_variant
  claim gives(unstacked(lexicon, listed.stem), listed.grammar, origin, utf8_chars(listed.form))
    == listed_of(lexicon, listed.stem).has((origin, listed))

  all = listed_of(lexicon, listed.stem)
  tables_give_regular_forms(lexicon, stems_of(lexicon, listed.stem))
  prove every other in all {
    (utf8_chars(other.1.form) == utf8_chars(listed.form)) == (other.1.form == listed.form)
  } by {
    utf8_back(other.1.form, listed.form)
  }
}

proof fn tables_give_regular_forms(lexicon: Lexicon, stems: [Stem]) {
  claim every spelling in stems.flat_map(stem_line => stem_spellings(lexicon, stem_line)) {
    spelling.origin is :regular | :regular_variant
  }

  if stems.last() is some(last) { tables_give_regular_forms(lexicon, stems[..stems.size - 1]) }
}

pub proof fn row_is_given(lexicon: Lexicon, stem: Stem, row: Row) {
  require lexicon.stems.has(stem), rows_named(lexicon.tables, stem.table_name).has(row)
  claim is_missing(lexicon, stem.text, row.grammar)
    or gives(
      spellings_of(lexicon, stem.text, row.grammar),
      row.grammar,
      :regular,
      regular_letters(lexicon, utf8_chars(stem.text), row.ending),
    )

  row_is_unstacked(lexicon, stem, row)
}

pub proof fn row_is_unstacked(lexicon: Lexicon, stem: Stem, row: Row) {
  rows = rows_named(lexicon.tables, stem.table_name)
  spelling = Spelling {
    grammar: row.grammar,
    origin: :regular,
    letters: regular_letters(lexicon, utf8_chars(stem.text), row.ending),
  }

  require lexicon.stems.has(stem), rows.has(row)

  claim unstacked(lexicon, stem.text).has(spelling)

  row_has_a_cell(rows, row)
  prove table_spellings(lexicon, cells_of(rows), utf8_chars(stem.text), false).has(spelling)
  prove stems_of(lexicon, stem.text).has(stem)
}

pub proof fn unstacked_is_found(lexicon: Lexicon, stem: Str, spelling: Spelling) {
  require unstacked(lexicon, stem).has(spelling), not is_missing(lexicon, stem, spelling.grammar)
  claim spelling.grammar.size <= Size.max_items()
  claim spellings_of(lexicon, stem, spelling.grammar).has(spelling)

  prove every stem_line in stems_of(lexicon, stem) {
    if stem_spellings(lexicon, stem_line).has(spelling) {
      spelling.grammar.size <= Size.max_items()
    }
  } by {
    rows = rows_named(lexicon.tables, stem_line.table_name)
    prove every cell in cells_of(rows) { cell.grammar.size <= Size.max_items() }
  }
}

proof fn row_has_a_cell(rows: [Row], row: Row) {
  claim if rows.has(row) {
    cells_of(rows).has(Cell { grammar: row.grammar, ending: row.ending, is_variant: false })
  }

  if rows.size > 0 { row_has_a_cell(rows[..rows.size - 1], row) }
}

// ---- Stacked forms, a spelling at a time

// The spelling is what this ending makes of `base`, which is a form for the earlier grammar.
pub spec fn is_made_by(
  lexicon: Lexicon,
  earlier: Str,
  base: [Int],
  is_variant: Bool,
  cell: Cell,
  spelling: Spelling,
) -> Bool {
  is_joined(earlier, cell.grammar, spelling.grammar)
    and spelling.origin
      == (if is_variant or cell.is_variant { Origin.regular_variant } else { Origin.regular })
    and spelling.letters == regular_letters(lexicon, base, cell.ending)
}

pub spec fn table_makes(
  lexicon: Lexicon,
  name: Str,
  earlier: Str,
  base: [Int],
  is_variant: Bool,
  spelling: Spelling,
) -> Bool {
  opaque

  any cell in cells_of(rows_named(lexicon.tables, name)) {
    is_made_by(lexicon, earlier, base, is_variant, cell, spelling)
  }
}

pub spec fn form_makes(
  lexicon: Lexicon,
  stem: Str,
  earlier: Str,
  base: [Int],
  is_variant: Bool,
  spelling: Spelling,
) -> Bool {
  opaque

  any name: Text {
    takes(lexicon, stem, earlier, name)
      and table_makes(lexicon, name, earlier, base, is_variant, spelling)
  }
}

pub spec fn is_built_on(lexicon: Lexicon, stem: Str, earlier: Str, spelling: Spelling) -> Bool {
  opaque

  rivals = spellings_of(lexicon, stem, earlier)
  any base in rivals {
    is_accepted(rivals, earlier, base.letters)
      and form_makes(
        lexicon,
        stem,
        earlier,
        base.letters,
        is_kept(rivals, earlier, base.letters, true),
        spelling,
      )
  }
}

pub proof fn spelling_is_found(lexicon: Lexicon, stem: Str, grammar: Text, spelling: Spelling) {
  require grammar.size <= Size.max_items()
  claim spellings_of(lexicon, stem, grammar).has(spelling)
    == (spelling.grammar == grammar
      and not is_missing(lexicon, stem, grammar)
      and (unstacked(lexicon, stem).has(spelling)
        or any earlier: Text { is_built_on(lexicon, stem, earlier, spelling) }))

  stacked_is_found(lexicon, stem, grammar, grammar.size, spelling)
}

pub proof fn built_is_taken(lexicon: Lexicon, stem: Str, earlier: Text, spelling: Spelling) {
  require is_built_on(lexicon, stem, earlier, spelling)
  claim any name: Text { takes(lexicon, stem, earlier, name) }
  claim earlier.size < spelling.grammar.size
    and spelling.grammar[earlier.size] == ' '
    and spelling.grammar.bytes[..earlier.size] == earlier.bytes
  claim spelling.origin is :regular | :regular_variant
}

proof fn stacked_is_found(
  lexicon: Lexicon,
  stem: Str,
  grammar: Text,
  end: Int,
  spelling: Spelling,
) {
  require grammar.size <= Size.max_items()
  require 0 <= end <= grammar.size
  decreases end
  claim stacked_before(lexicon, stem, grammar, end).has(spelling)
    == (spelling.grammar == grammar and any earlier: Text {
      earlier.size < end and is_built_on(lexicon, stem, earlier, spelling)
    })

  if end > 0 {
    stacked_is_found(lexicon, stem, grammar, end - 1, spelling)

    if grammar[end - 1] == ' ' {
      stacked_is_built(lexicon, stem, grammar[..end - 1], grammar, spelling)
    }
  }
}

proof fn stacked_has(
  lexicon: Lexicon,
  rivals: [Spelling],
  earlier: Str,
  cells: [Cell],
  spelling: Spelling,
) {
  claim stacked(lexicon, rivals, earlier, cells).has(spelling) == any base in rivals {
    is_accepted(rivals, earlier, base.letters)
      and table_spellings(
        lexicon,
        cells,
        base.letters,
        is_kept(rivals, earlier, base.letters, true),
      ).has(spelling)
  }
}

proof fn stacked_is_built(
  lexicon: Lexicon,
  stem: Str,
  earlier: Text,
  grammar: Text,
  spelling: Spelling,
) {
  rivals = spellings_of(lexicon, stem, earlier)
  cells = cells_after(lexicon, stem, earlier, grammar)
  claim stacked(lexicon, rivals, earlier, cells).has(spelling)
    == (spelling.grammar == grammar and is_built_on(lexicon, stem, earlier, spelling))

  stacked_has(lexicon, rivals, earlier, cells, spelling)
  prove every base in rivals {
    table_spellings(lexicon, cells, base.letters, is_kept(rivals, earlier, base.letters, true))
        .has(spelling)
      == (spelling.grammar == grammar
        and form_makes(
          lexicon,
          stem,
          earlier,
          base.letters,
          is_kept(rivals, earlier, base.letters, true),
          spelling,
        ))
  } by {
    cells_make(
      lexicon,
      stem,
      earlier,
      grammar,
      base.letters,
      is_kept(rivals, earlier, base.letters, true),
      spelling,
    )
  }
}

proof fn cells_make(
  lexicon: Lexicon,
  stem: Str,
  earlier: Text,
  grammar: Text,
  base: [Int],
  is_variant: Bool,
  spelling: Spelling,
) {
  claim table_spellings(lexicon, cells_after(lexicon, stem, earlier, grammar), base, is_variant)
      .has(spelling)
    == (spelling.grammar == grammar
      and form_makes(lexicon, stem, earlier, base, is_variant, spelling))

  followers = lexicon.tables.filter(next => takes(lexicon, stem, earlier, next.name))
  all = followers.flat_map(next => cells_of(rows_named(lexicon.tables, next.name)))
  tables_make(lexicon, followers, earlier, base, is_variant, spelling)

  // A table that makes anything is one of the lexicon's.
  prove every name: Text {
    if table_makes(lexicon, name, earlier, base, is_variant, spelling) {
      any next in lexicon.tables { next.name == name }
    }
  }

  prove form_makes(lexicon, stem, earlier, base, is_variant, spelling) == any next in followers {
    table_makes(lexicon, next.name, earlier, base, is_variant, spelling)
  }

  cells = cells_after(lexicon, stem, earlier, grammar)
  prove cells == all
    .filter(cell => is_joined(earlier, cell.grammar, grammar))
    .map(cell => Cell { ..cell, grammar })
}

proof fn tables_make(
  lexicon: Lexicon,
  tables: [Table],
  earlier: Text,
  base: [Int],
  is_variant: Bool,
  spelling: Spelling,
) {
  all = tables.flat_map(next => cells_of(rows_named(lexicon.tables, next.name)))
  claim (any cell in all {
    is_made_by(lexicon, earlier, base, is_variant, cell, spelling)
  })
    == any next in tables {
      table_makes(lexicon, next.name, earlier, base, is_variant, spelling)
    }

  if tables.size > 0 {
    tables_make(lexicon, tables[..tables.size - 1], earlier, base, is_variant, spelling)
  }
}

proof fn only_regular_is_stacked(lexicon: Lexicon, listed: Listed, origin: Origin) {
  (stem, grammar, letters) = (listed.stem, listed.grammar, utf8_chars(listed.form))

  require origin is :irregular | :listed_variant

  claim gives(spellings_of(lexicon, stem, grammar), grammar, origin, letters)
    == (not is_missing(lexicon, stem, grammar)
      and gives(unstacked(lexicon, stem), grammar, origin, letters))

  spelling = Spelling { grammar, origin, letters }
  spelling_is_found(lexicon, stem, grammar, spelling)
}

pub proof fn stacked_row_is_given(
  lexicon: Lexicon,
  stem: Str,
  earlier: Text,
  form: Spelling,
  name: Text,
  row: Row,
  grammar: Text,
) {
  (rivals, base) = (spellings_of(lexicon, stem, earlier), form.letters)

  require grammar.size <= Size.max_items(), name.size <= Size.max_items()
  require is_kept(rivals, earlier, base, false), takes(lexicon, stem, earlier, name)
  require rows_named(lexicon.tables, name).has(row), is_joined(earlier, row.grammar, grammar)

  claim is_missing(lexicon, stem, grammar)
    or gives(
      spellings_of(lexicon, stem, grammar),
      grammar,
      :regular,
      regular_letters(lexicon, base, row.ending),
    )

  spelling = Spelling {
    grammar,
    origin: :regular,
    letters: regular_letters(lexicon, base, row.ending),
  }

  row_has_a_cell(rows_named(lexicon.tables, name), row)
  prove is_built_on(lexicon, stem, earlier, spelling)
  spelling_is_found(lexicon, stem, grammar, spelling)
}

pub proof fn regular_form_has_a_source(lexicon: Lexicon, listed: Listed) {
  (stem, grammar, letters) = (listed.stem, listed.grammar, utf8_chars(listed.form))
  claim if gives(spellings_of(lexicon, stem, grammar), grammar, :regular, letters) {
    lexicon.extras.has(listed)
      or is_from_row(lexicon, stem, grammar, letters)
      or any earlier: Text {
        any base in spellings_of(lexicon, stem, earlier) {
          is_kept(spellings_of(lexicon, stem, earlier), earlier, base.letters, false)
            and is_on_form(lexicon, earlier, base.letters, grammar, letters)
        }
      }
  }

  spelling = Spelling { grammar, origin: :regular, letters }
  spelling_is_found(lexicon, stem, grammar, spelling)
  if unstacked(lexicon, stem).has(spelling) { unstacked_has_a_source(lexicon, listed) }
  prove every earlier: Text {
    if is_built_on(lexicon, stem, earlier, spelling) {
      any base in spellings_of(lexicon, stem, earlier) {
        is_kept(spellings_of(lexicon, stem, earlier), earlier, base.letters, false)
          and is_on_form(lexicon, earlier, base.letters, grammar, letters)
      }
    }
  } by {
    regular_is_on_standard(lexicon, stem, earlier, spelling)
  }
}

proof fn standard_cells_are_rows(rows: [Row]) {
  claim every cell in cells_of(rows) {
    cell.is_variant or any row in rows { row.grammar == cell.grammar and row.ending == cell.ending }
  }

  if rows.size > 0 { standard_cells_are_rows(rows[..rows.size - 1]) }
}

proof fn unstacked_has_a_source(lexicon: Lexicon, listed: Listed) {
  (stem, grammar, letters) = (listed.stem, listed.grammar, utf8_chars(listed.form))
  spelling = Spelling { grammar, origin: :regular, letters }

  require unstacked(lexicon, stem).has(spelling)

  claim lexicon.extras.has(listed) or is_from_row(lexicon, stem, grammar, letters)

  prove every other in listed_of(lexicon, stem) {
    if listed_spelling(other) == spelling { lexicon.extras.has(listed) }
  } by {
    utf8_back(other.1.form, listed.form)
  }

  prove every stem_line in stems_of(lexicon, stem) {
    if stem_spellings(lexicon, stem_line).has(spelling) {
      is_from_row(lexicon, stem, grammar, letters)
    }
  } by {
    rows = rows_named(lexicon.tables, stem_line.table_name)
    prove table_spellings(lexicon, cells_of(rows), utf8_chars(stem), false).has(spelling)
  }
}

proof fn regular_is_on_standard(lexicon: Lexicon, stem: Text, earlier: Text, spelling: Spelling) {
  rivals = spellings_of(lexicon, stem, earlier)

  require is_built_on(lexicon, stem, earlier, spelling), spelling.origin == :regular

  claim any base in rivals {
    is_kept(rivals, earlier, base.letters, false)
      and is_on_form(lexicon, earlier, base.letters, spelling.grammar, spelling.letters)
  }

  prove every base in rivals {
    every name: Text {
      not table_makes(lexicon, name, earlier, base.letters, true, spelling)
        and if table_makes(lexicon, name, earlier, base.letters, false, spelling) {
          is_on_form(lexicon, earlier, base.letters, spelling.grammar, spelling.letters)
        }
    }
  } by {
    standard_cells_are_rows(rows_named(lexicon.tables, name))
  }
}

pub proof fn cells_have_rows_grammars(rows: [Row]) {
  claim every cell in cells_of(rows) {
    any row in rows { row.grammar == cell.grammar }
  }

  claim every row in rows {
    any cell in cells_of(rows) { cell.grammar == row.grammar }
  }

  if rows.size > 0 { cells_have_rows_grammars(rows[..rows.size - 1]) }
}
