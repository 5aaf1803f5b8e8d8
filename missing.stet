// Leaves out the forms that the speakers say don't exist.

part of compiler

// Drops the missing ones from a stem's forms, before any is stacked on them.
fn drop_missing(edit forms: List<Form>, missing: Set<Text>, grammars: Grammars) {
  proved require every form in forms { grammars.has(form.grammar) }

  if missing.is_empty() { return }
  forms.retain(form => not missing.has(grammars.name_of(form.grammar)))
}

// Drops the missing ones from the forms that a table stacks on the earlier grammar. They still have
// their rows' own grammars, since a stacked grammar only has a symbol if some stem has its form.
fn drop_missing_after(
  earlier: Str,
  edit forms: List<Form>,
  missing: Set<Text>,
  grammars: Grammars,
) {
  proved require every form in forms { grammars.has(form.grammar) }

  if missing.is_empty() { return }
  forms.retain(form => not missing.has(stacked_grammar(earlier, form.grammar, grammars)))
}
