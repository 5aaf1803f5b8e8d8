// Checks the lines that say a form doesn't exist, and leaves those forms out.

part of compiler

// Fails if another of the stem's lines is about a missing form.
fn refuse_listed_missing(stem: Str, entry: Entry, _lexicon: ProofOnly<Lexicon>) fails Problem {
  proved require is_entry_of(entry, _lexicon, stem)
  claim if succeeds {
    lists_no_missing(_lexicon, stem) and has_no_missing_link(_lexicon, stem)
  }

  claim if fails problem { has_missing_problem(_lexicon, stem, problem) }

  if entry.missing.is_empty() { return }
  named = entry.listed.map(listed => listed.1.grammar) + entry.after_forms.map(line => line.grammar)
  if named.first_where(grammar => entry.missing.has(grammar)) is some(grammar) {
    fail :listed_missing_form(stem, grammar)
  }
}

// Fails if no table would give one of the stem's missing forms.
fn refuse_unknown_missing(
  stem: Str,
  entry: Entry,
  stacking: Stacking,
  endings: Endings,
  grammars: Grammars,
  _lexicon: ProofOnly<Lexicon>,
) fails Problem {
  proved require is_entry_of(entry, _lexicon, stem) and is_stacking_of(stacking, _lexicon, stem)
  proved require (every stem_line in entry.stems { endings.has(stem_line.table_name) })
    and are_endings_of(endings, _lexicon.tables, grammars)
  claim if succeeds { would_give_all_missing(_lexicon, stem) }
  claim if fails problem { has_missing_problem(_lexicon, stem, problem) }

  if entry.missing.is_empty() { return }
  var given = Set<Text>()
  for at, stem_line in entry.stems {
    invariant every grammar: Text {
      given.has(grammar)
        == any done in entry.stems[..at] { has_row(_lexicon, done.table_name, grammar) }
    }

    all = endings.get(stem_line.table_name) else never
    names = all.map(affixes => copy grammars.name_of(affixes.grammar))
    proof cells_have_rows_grammars(rows_named(_lexicon.tables, stem_line.table_name))
    prove names
      == cells_of(rows_named(_lexicon.tables, stem_line.table_name)).map(cell => cell.grammar)
    given.extend(names)
  }

  spec first = given
  for _, all in stacking {
    invariant every grammar: Text {
      given.has(grammar)
        == (first.has(grammar) or any done, others in stacking {
          not _rest.has(done) and any next in others { next.grammar == grammar }
        })
    }

    spec before = given
    for at, next in all {
      invariant every grammar: Text {
        given.has(grammar)
          == (before.has(grammar) or any done in all[..at] { done.grammar == grammar })
      }

      given.add(next.grammar)
    }
  }

  prove every grammar: Text { given.has(grammar) == would_give(_lexicon, stem, grammar) } by {
    rows_would_give(_lexicon, stem, stacking, grammar)
  }

  for grammar in entry.missing {
    if not given.has(grammar) { fail :unknown_missing_form(stem, grammar) }
  }
}

// Drops the further endings that would make a missing form.
fn drop_missing_endings(
  edit stacking: Stacking,
  missing: Set<Text>,
  _lexicon: ProofOnly<Lexicon>,
  _stem: ProofOnly<Text>,
) {
  proved require is_stacking_of(stacking, _lexicon, _stem)
    and are_missing_of(missing, _lexicon, _stem)
  claim is_left_to_stack(stacking, _lexicon, _stem)

  if missing.is_empty() { return }
  for earlier, edit all in stacking {
    invariant has_each_earlier(stacking, _lexicon, _stem) and every grammar, others in stacking {
      if _rest.has(grammar) {
        are_further_of(others, _lexicon, _stem, grammar)
      } else {
        are_left_of(others, _lexicon, _stem, grammar)
      }
    }

    spec before = all
    all.retain(next => not missing.has(next.grammar))
    proof missing_are_dropped(all, before, missing, _lexicon, _stem, earlier)
  }
}

// Drops the missing ones from a stem's unstacked forms. A stem has to keep one.
fn drop_missing_forms(
  stem: Str,
  edit forms: List<Form>,
  missing: Set<Text>,
  grammars: Grammars,
  _lexicon: ProofOnly<Lexicon>,
) fails Problem {
  proved require are_forms_for(forms, unstacked(_lexicon, stem), utf8_chars(stem), grammars)
  proved require are_missing_of(missing, _lexicon, stem)
  claim if succeeds {
    are_lined_up(forms, utf8_chars(stem), grammars)
      and has_built(spellings_in(forms, grammars), _lexicon, stem, [])
  }

  claim if succeeds { keeps_a_form(_lexicon, stem) }
  claim if fails problem { has_missing_problem(_lexicon, stem, problem) }

  if missing.is_empty() or forms.is_empty() { return }
  forms.retain(form => not missing.has(grammars.name_of(form.grammar)))
  proof left_are_unstacked(forms, old forms, missing, _lexicon, stem, grammars)
  if forms.is_empty() { fail :all_forms_missing(stem) }
}
