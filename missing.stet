// Checks the lines that say a form doesn't exist, and leaves those forms out.

part of compiler

// Fails if another of the stem's lines is about a missing form.
fn refuse_listed_missing(stem: Str, entry: Entry, _lexicon: ProofOnly<Lexicon>) fails Problem {
  proved require is_entry_of(entry, _lexicon, stem)
  claim if succeeds {
    lists_no_missing(_lexicon, stem) and has_no_missing_link(_lexicon, stem)
  }

  claim if fails problem { has_missing_problem(_lexicon, stem, problem) }

  if entry.missing.is_empty() { return }
  named = entry.listed.map(listed => listed.1.grammar) + entry.after_forms.map(line => line.grammar)
  if named.first_where(grammar => entry.missing.has(grammar)) is some(grammar) {
    fail :listed_missing_form(stem, grammar)
  }
}

// Fails if no table would give one of the stem's missing forms.
fn refuse_unknown_missing(
  stem: Str,
  entry: Entry,
  taken: Taken,
  endings: Endings,
  grammars: Grammars,
  _lexicon: ProofOnly<Lexicon>,
) fails Problem {
  proved require is_entry_of(entry, _lexicon, stem) and is_taken_by(taken, _lexicon, stem)
  proved require has_endings(endings, taken) and are_endings_of(endings, _lexicon.tables, grammars)
  proved require every problem: Problem { not has_stem_problem(_lexicon, stem, problem) }
  claim if succeeds { would_give_all_missing(_lexicon, stem) }
  claim if fails problem { has_missing_problem(_lexicon, stem, problem) }

  if entry.missing.is_empty() { return }
  var given = Set<Text>()
  for at, listed in entry.stems {
    invariant every grammar: Text {
      given.has(grammar)
        == any done in entry.stems[..at] { has_row(_lexicon, done.table_name, [], grammar) }
    }

    prove not has_stem_problem(_lexicon, stem, :unknown_table(stem, listed.table_name))
    add_given("", listed.table_name, endings, grammars, edit given, proof_only(_lexicon))
  }

  spec first = given
  for earlier, names in taken {
    invariant every grammar: Text {
      given.has(grammar)
        == (first.has(grammar) or any done, tables in taken {
          not _rest.has(done) and has_row_after(_lexicon, done, tables, grammar)
        })
    }

    spec before = given
    for name in names {
      invariant every grammar: Text {
        given.has(grammar)
          == (before.has(grammar) or any done in names {
            not _rest.has(done) and has_row(_lexicon, done, earlier.bytes + [' '], grammar)
          })
      }

      add_given("{earlier} ", name, endings, grammars, edit given, proof_only(_lexicon))
    }
  }

  prove every grammar: Text { given.has(grammar) == would_give(_lexicon, stem, grammar) } by {
    rows_would_give(_lexicon, stem, taken, grammar)
  }

  for grammar in entry.missing {
    if not given.has(grammar) { fail :unknown_missing_form(stem, grammar) }
  }
}

// Adds the grammar of each of a table's rows, with `start` before it.
fn add_given(
  start: Str,
  name: Str,
  endings: Endings,
  grammars: Grammars,
  edit given: Set<Text>,
  _lexicon: ProofOnly<Lexicon>,
) {
  proved require endings.has(name) and are_endings_of(endings, _lexicon.tables, grammars)
  claim every grammar: Text {
    given.has(grammar) == ((old given).has(grammar) or has_row(_lexicon, name, start, grammar))
  }

  spec cells = cells_of(rows_named(_lexicon.tables, name))
  all = endings.get(name) else never
  for at, affixes in all {
    invariant every grammar: Text {
      given.has(grammar)
        == ((old given).has(grammar)
          or any cell in cells[..at] { grammar.bytes == start.bytes + cell.grammar.bytes })
    }

    given.add("{start}{grammars.name_of(affixes.grammar)}")
  }

  proof cells_have_rows_grammars(rows_named(_lexicon.tables, name))
}

// Drops the missing ones from a stem's forms, before any is stacked on them. A stem has to keep
// one.
fn drop_missing(
  stem: Str,
  edit forms: List<Form>,
  missing: Set<Text>,
  grammars: Grammars,
  _lexicon: ProofOnly<Lexicon>,
) fails Problem {
  proved require are_forms_for(forms, unstacked(_lexicon, stem), utf8_chars(stem), grammars)
  proved require are_missing_of(missing, _lexicon, stem)
  claim if succeeds {
    are_lined_up(forms, utf8_chars(stem), grammars)
      and has_built(spellings_in(forms, grammars), _lexicon, stem, [])
  }

  claim if succeeds { keeps_a_form(_lexicon, stem) }
  claim if fails problem { has_missing_problem(_lexicon, stem, problem) }

  if missing.is_empty() or forms.is_empty() { return }
  forms.retain(form => not missing.has(grammars.name_of(form.grammar)))
  proof left_are_unstacked(forms, old forms, missing, _lexicon, stem, grammars)
  if forms.is_empty() { fail :all_forms_missing(stem) }
}

// Drops the missing ones from the forms that a table stacks on the earlier grammar. They still have
// their rows' own grammars, since a stacked grammar only has a symbol if some stem has its form.
fn drop_missing_after(
  earlier: Str,
  edit forms: List<Form>,
  missing: Set<Text>,
  grammars: Grammars,
) {
  proved require every form in forms { grammars.has(form.grammar) }
  claim are_left_of(forms, old forms, earlier, missing, grammars)

  if missing.is_empty() { return }
  forms.retain(form => not missing.has(stacked_grammar(earlier, grammars.name_of(form.grammar))))
}
