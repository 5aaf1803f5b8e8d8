// Checks the lines that say a form doesn't exist, and leaves those forms out.

part of compiler

// Fails if another of the stem's lines is about a missing form.
fn refuse_listed_missing(stem: Str, entry: Entry) fails Problem {
  if entry.missing.is_empty() { return }
  named = entry.listed.map(listed => listed.1.grammar) + entry.after_forms.map(line => line.grammar)
  if named.first_where(grammar => entry.missing.has(grammar)) is some(grammar) {
    fail :listed_missing_form(stem, grammar)
  }
}

// Fails if no table would give one of the stem's missing forms.
fn refuse_unknown_missing(
  stem: Str,
  entry: Entry,
  taken: Taken,
  endings: Endings,
  grammars: Grammars,
) fails Problem {
  if entry.missing.is_empty() { return }
  var given = Set<Text>()
  for listed in entry.stems {
    add_given("", listed.table_name, endings, grammars, edit given)
  }

  for earlier, names in taken {
    for name in names { add_given("{earlier} ", name, endings, grammars, edit given) }
  }

  for grammar in entry.missing {
    if not given.has(grammar) { fail :unknown_missing_form(stem, grammar) }
  }
}

// Adds the grammar of each of a table's rows, with `start` before it.
fn add_given(start: Str, name: Str, endings: Endings, grammars: Grammars, edit given: Set<Text>) {
  proved require endings.has(name)

  all = endings.get(name) else never
  for affixes in all { given.add("{start}{grammars.name_of(affixes.grammar)}") }
}

// Drops the missing ones from a stem's forms, before any is stacked on them. A stem has to keep
// one.
fn drop_missing(stem: Str, edit forms: List<Form>, missing: Set<Text>, grammars: Grammars)
    fails Problem {
  proved require every form in forms { grammars.has(form.grammar) }

  if missing.is_empty() or forms.is_empty() { return }
  forms.retain(form => not missing.has(grammars.name_of(form.grammar)))
  if forms.is_empty() { fail :all_forms_missing(stem) }
}

// Drops the missing ones from the forms that a table stacks on the earlier grammar. They still have
// their rows' own grammars, since a stacked grammar only has a symbol if some stem has its form.
fn drop_missing_after(
  earlier: Str,
  edit forms: List<Form>,
  missing: Set<Text>,
  grammars: Grammars,
) {
  proved require every form in forms { grammars.has(form.grammar) }

  if missing.is_empty() { return }
  forms.retain(form => not missing.has(stacked_grammar(earlier, form.grammar, grammars)))
}
