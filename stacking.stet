// Builds stacked forms, by putting further endings on a stem's finished forms.

part of compiler

// Gives a symbol to the grammar of each of a stem's stacked forms.
fn add_stacked_grammars(taken: Taken, endings: Endings, edit grammars: Grammars) fails Problem {
  for earlier, names in taken {
    for name in names {
      all = endings.get(name) else never
      grammars.add_all(all.map(affixes => stacked_grammar(earlier, affixes.grammar, grammars)))
    }
  }
}

fn stacked_grammar(earlier: Str, last: Symbol, grammars: Grammars) -> Text {
  "{earlier} {grammars.name_of(last)}"
}

// Adds a stem's stacked forms to its other ones.
fn add_stacked(
  stem: Str,
  edit forms: List<Form>,
  taken: Taken,
  endings: Endings,
  grammars: Grammars,
  edit speller: Speller,
  _lexicon: ProofOnly<Lexicon>,
) fails Problem {
  if taken.is_empty() { return }

  var rivals = Map<Text, List<Form>>()
  add_rivals(forms, taken, grammars, edit rivals)

  // A stacked grammar is longer than the earlier one. So in this order, all of a grammar's rivals
  // are known by its turn, even if they come from different depths.
  for earlier in taken.keys().sorted_by(grammar => grammar.size) {
    found = rivals.get(earlier) else fail :unknown_earlier_form(stem, earlier)
    stacked = built_on(
      stem,
      earlier,
      found,
      taken[earlier],
      endings,
      grammars,
      edit speller,
      proof_only(_lexicon),
    )
    add_rivals(stacked, taken, grammars, edit rivals)
    forms.append(stacked)
  }
}

// Files a copy of each form that takes further endings, under its grammar.
fn add_rivals(forms: [Form], taken: Taken, grammars: Grammars, edit rivals: Map<Text, List<Form>>) {
  for form in forms {
    grammar = grammars.name_of(form.grammar)
    if taken.has(grammar) { rivals.get_or_insert(grammar, []).push(form) }
  }
}

// Chooses among the forms of one grammar, and puts these tables' endings on those that are kept.
fn built_on(
  stem: Str,
  earlier: Str,
  rivals: [Form],
  names: Set<Text>,
  endings: Endings,
  grammars: Grammars,
  edit speller: Speller,
  _lexicon: ProofOnly<Lexicon>,
) -> List<Form> fails Problem {
  choice = choose(rivals) catch clash { fail problem_of(clash, stem, earlier, rivals) }
  symbols = symbols_of(stem)
  var forms = List<Form>()
  for at in [choice.standard] + choice.variants {
    base = letters_on(rivals[at].path, symbols.size) else fail :too_large
    for name in names {
      spec cells = cells_of(rows_named(_lexicon.tables, name))
      all = endings.get(name) else never
      spec source = Source { lexicon: _lexicon, cells, grammars }
      more =
        table_forms(symbols, base, at != choice.standard, all, edit speller, proof_only(source))
      forms.append(relabeled(more, earlier, grammars))
    }
  }

  forms
}

// Puts the earlier grammar before that of each form's row.
fn relabeled(take forms: List<Form>, earlier: Str, grammars: Grammars) -> List<Form> {
  for edit form in forms {
    form.grammar = grammars.symbol_of(stacked_grammar(earlier, form.grammar, grammars)) else never
  }

  forms
}
