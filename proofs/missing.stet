part of compiler

// ---- What's refused

spec fn lists_no_missing(lexicon: Lexicon, stem: Str) -> Bool {
  every grammar: Text {
    if is_missing(lexicon, stem, grammar) { not is_listed(lexicon, stem, grammar) }
  }
}

spec fn would_give_all_missing(lexicon: Lexicon, stem: Str) -> Bool {
  every grammar: Text {
    if is_missing(lexicon, stem, grammar) { would_give(lexicon, stem, grammar) }
  }
}

spec fn keeps_a_form(lexicon: Lexicon, stem: Str) -> Bool {
  unstacked(lexicon, stem).is_empty()
    or any spelling in unstacked(lexicon, stem) { not is_missing(lexicon, stem, spelling.grammar) }
}

// The grammar is `start`, and then that of one of the named table's rows.
spec fn has_row(lexicon: Lexicon, name: Str, start: [u8], grammar: Str) -> Bool {
  any row in rows_named(lexicon.tables, name) { grammar.bytes == start + row.grammar.bytes }
}

spec fn has_row_after(lexicon: Lexicon, earlier: Str, names: Set<Text>, grammar: Str) -> Bool {
  any name in names { has_row(lexicon, name, earlier.bytes + [' '], grammar) }
}

proof fn rows_would_give(lexicon: Lexicon, stem: Str, taken: Taken, grammar: Text) {
  require is_taken_by(taken, lexicon, stem)
  claim would_give(lexicon, stem, grammar)
    == ((any entry in stems_of(lexicon, stem) { has_row(lexicon, entry.table_name, [], grammar) })
      or any earlier, names in taken { has_row_after(lexicon, earlier, names, grammar) })
}

// ---- What's left out

spec fn is_gap(missing: Set<Text>, earlier: Str, last: Str) -> Bool {
  any grammar in missing { is_joined(earlier, last, grammar) }
}

// These are those of a table's forms that aren't missing when they're stacked on the earlier
// grammar.
spec fn are_left_of(
  left: [Form],
  forms: [Form],
  earlier: Str,
  missing: Set<Text>,
  grammars: Grammars,
) -> Bool {
  (every form in left {
    forms.has(form) and not is_gap(missing, earlier, spelling_of(form, grammars).grammar)
  })
    and every form in forms {
      left.has(form) or is_gap(missing, earlier, spelling_of(form, grammars).grammar)
    }
}

proof fn left_are_unstacked(
  left: [Form],
  forms: [Form],
  missing: Set<Text>,
  lexicon: Lexicon,
  stem: Str,
  grammars: Grammars,
) {
  all = unstacked(lexicon, stem)

  require spellings_in(forms, grammars) == all, are_missing_of(missing, lexicon, stem)
  require every form in left {
    forms.has(form) and not missing.has(spelling_of(form, grammars).grammar)
  }

  require every form in forms {
    left.has(form) or missing.has(spelling_of(form, grammars).grammar)
  }

  claim has_built(spellings_in(left, grammars), lexicon, stem, [])
  claim left.is_empty() == every spelling in all { is_missing(lexicon, stem, spelling.grammar) }

  prove every at, spelling in all {
    is_missing(lexicon, stem, spelling.grammar) or spellings_in(left, grammars).has(spelling)
  } by {
    prove spelling == spelling_of(forms[at], grammars)
  }

  prove every form in left {
    all.has(spelling_of(form, grammars))
      and not is_missing(lexicon, stem, spelling_of(form, grammars).grammar)
  }
}
