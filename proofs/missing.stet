part of compiler

// ---- What's refused

spec fn lists_no_missing(lexicon: Lexicon, stem: Str) -> Bool {
  every grammar: Text {
    if is_missing(lexicon, stem, grammar) { not is_listed(lexicon, stem, grammar) }
  }
}

spec fn would_give_all_missing(lexicon: Lexicon, stem: Str) -> Bool {
  every grammar: Text {
    if is_missing(lexicon, stem, grammar) { would_give(lexicon, stem, grammar) }
  }
}

spec fn keeps_a_form(lexicon: Lexicon, stem: Str) -> Bool {
  unstacked(lexicon, stem).is_empty()
    or any spelling in unstacked(lexicon, stem) { not is_missing(lexicon, stem, spelling.grammar) }
}

spec fn has_row(lexicon: Lexicon, name: Str, grammar: Str) -> Bool {
  any row in rows_named(lexicon.tables, name) { row.grammar == grammar }
}

proof fn rows_would_give(lexicon: Lexicon, stem: Str, stacking: Stacking, grammar: Text) {
  require is_stacking_of(stacking, lexicon, stem)
  claim would_give(lexicon, stem, grammar)
    == ((any stem_line in stems_of(lexicon, stem) {
      has_row(lexicon, stem_line.table_name, grammar)
    })
      or any _, all in stacking {
        any next in all { next.grammar == grammar }
      })

  prove every earlier, all in stacking {
    (any next in all { next.grammar == grammar }) == any name: Text {
      takes(lexicon, stem, earlier, name) and has_row_after(lexicon, name, earlier, grammar)
    }
  } by {
    further_has_rows(lexicon, stem, earlier, all, grammar)
  }
}

spec fn has_row_after(lexicon: Lexicon, name: Str, earlier: Str, grammar: Str) -> Bool {
  any row in rows_named(lexicon.tables, name) { is_joined(earlier, row.grammar, grammar) }
}

proof fn further_has_rows(
  lexicon: Lexicon,
  stem: Str,
  earlier: Str,
  all: [Further],
  grammar: Text,
) {
  require are_further_of(all, lexicon, stem, earlier)
  claim (any next in all { next.grammar == grammar }) == any name: Text {
    takes(lexicon, stem, earlier, name) and has_row_after(lexicon, name, earlier, grammar)
  }

  prove every name: Text {
    has_row_after(lexicon, name, earlier, grammar) == any cell: Cell {
      cell.grammar == grammar and is_after(lexicon, name, earlier, cell)
    }
  } by {
    cells_have_rows_grammars(rows_named(lexicon.tables, name))
    prove every own in cells_of(rows_named(lexicon.tables, name)) {
      if is_joined(earlier, own.grammar, grammar) {
        is_after(lexicon, name, earlier, Cell { ..own, grammar })
      }
    }
  }
}

// ---- What's left out

// These are the endings that the earlier form takes, but for those that would make a missing form.
spec fn are_cells_after(cells: [Cell], lexicon: Lexicon, stem: Str, earlier: Str) -> Bool {
  every cell: Cell {
    cells.has(cell)
      == (not is_missing(lexicon, stem, cell.grammar) and takes_cell(lexicon, stem, earlier, cell))
  }
}

spec fn are_left_of(all: [Further], lexicon: Lexicon, stem: Str, earlier: Str) -> Bool {
  (every next in all { is_for_cell(next) })
    and are_cells_after(cells_in(all), lexicon, stem, earlier)
}

spec fn is_left_to_stack(stacking: Stacking, lexicon: Lexicon, stem: Str) -> Bool {
  has_each_earlier(stacking, lexicon, stem)
    and every earlier, all in stacking { are_left_of(all, lexicon, stem, earlier) }
}

proof fn missing_are_dropped(
  left: [Further],
  all: [Further],
  missing: Set<Text>,
  lexicon: Lexicon,
  stem: Str,
  earlier: Str,
) {
  require are_further_of(all, lexicon, stem, earlier), are_missing_of(missing, lexicon, stem)
  require identical(left, all.filter(next => not missing.has(next.grammar)))
  claim are_left_of(left, lexicon, stem, earlier)

  prove every cell: Cell {
    cells_in(left).has(cell) == (cells_in(all).has(cell) and not missing.has(cell.grammar))
  }
}

proof fn left_are_unstacked(
  left: [Form],
  forms: [Form],
  missing: Set<Text>,
  lexicon: Lexicon,
  stem: Str,
  grammars: Grammars,
) {
  all = unstacked(lexicon, stem)

  require spellings_in(forms, grammars) == all, are_missing_of(missing, lexicon, stem)
  require every form in left {
    forms.has(form) and not missing.has(spelling_of(form, grammars).grammar)
  }

  require every form in forms {
    left.has(form) or missing.has(spelling_of(form, grammars).grammar)
  }

  claim has_built(spellings_in(left, grammars), lexicon, stem, [])
  claim left.is_empty() == every spelling in all { is_missing(lexicon, stem, spelling.grammar) }

  prove every at, spelling in all {
    is_missing(lexicon, stem, spelling.grammar) or spellings_in(left, grammars).has(spelling)
  } by {
    prove spelling == spelling_of(forms[at], grammars)
  }

  prove every form in left {
    all.has(spelling_of(form, grammars))
      and not is_missing(lexicon, stem, spelling_of(form, grammars).grammar)
  }
}
