// Builds stacked forms, by putting further endings on a stem's finished forms.

part of compiler

// Gives a symbol to the grammar of each of a stem's stacked forms.
fn add_stacked_grammars(
  taken: Taken,
  missing: Set<Text>,
  endings: Endings,
  edit grammars: Grammars,
  _lexicon: ProofOnly<Lexicon>,
) fails Problem {
  proved require has_endings(endings, taken) and are_endings_of(endings, _lexicon.tables, grammars)
  claim (old grammars).names.is_prefix_of(grammars.names)
  claim if succeeds { knows_stacked(grammars, _lexicon, taken, missing) }
  claim if fails problem { problem == :too_large }

  for earlier, names in taken {
    invariant (old grammars).names.is_prefix_of(grammars.names)

    for name in names {
      invariant every done in names {
        _rest.has(done)
          or knows_after(grammars, earlier, cells_of(rows_named(_lexicon.tables, done)), missing)
      }

      spec cells = cells_of(rows_named(_lexicon.tables, name))
      proof growth_keeps_endings(endings, _lexicon, old grammars, grammars)
      all = endings.get(name) else never
      var stacked = all.map(affixes => stacked_grammar(earlier, grammars.name_of(affixes.grammar)))
      prove stacked.size == cells.size
        and every at, cell in cells { is_joined(earlier, cell.grammar, stacked[at]) }
      stacked.retain(grammar => not missing.has(grammar))
      grammars.add_all(stacked)
    }
  }
}

// Adds a stem's stacked forms to its other ones.
fn add_stacked(
  stem: Str,
  edit forms: List<Form>,
  taken: Taken,
  missing: Set<Text>,
  endings: Endings,
  grammars: Grammars,
  edit speller: Speller,
  _lexicon: ProofOnly<Lexicon>,
) fails Problem {
  proved require are_lined_up(forms, utf8_chars(stem), grammars)
    and has_built(spellings_in(forms, grammars), _lexicon, stem, [])
  proved require are_missing_of(missing, _lexicon, stem) and has_no_missing_link(_lexicon, stem)
  proved require is_taken_by(taken, _lexicon, stem)
    and knows_stacked(grammars, _lexicon, taken, missing)
  proved require has_endings(endings, taken) and are_endings_of(endings, _lexicon.tables, grammars)
  proved require is_speller_of(speller, _lexicon)
  proved require every problem: Problem { not has_line_problem(_lexicon, problem) }
  claim is_speller_of(speller, _lexicon)
  claim if succeeds { are_lined_up(forms, utf8_chars(stem), grammars) }
  claim if succeeds { are_all_of(spellings_in(forms, grammars), _lexicon, stem) }
  claim if succeeds { has_named_forms(_lexicon, stem) }
  claim if fails problem { problem == :too_large or has_problem(_lexicon, problem) }

  proof named_forms_are_taken(taken, _lexicon, stem)
  if taken.is_empty() {
    proof all_are_ready(spellings_in(forms, grammars), _lexicon, stem, [], taken)
    return
  }

  var rivals = Map<Text, List<Form>>()
  add_rivals(forms, taken, grammars, edit rivals, proof_only([]))

  // A stacked grammar is longer than the earlier one. So in this order, all of a grammar's rivals
  // are known by its turn, even if they come from different depths.
  order = shortest_first(taken)
  for at, earlier in order {
    invariant is_speller_of(speller, _lexicon) and are_lined_up(forms, utf8_chars(stem), grammars)
    invariant has_built(spellings_in(forms, grammars), _lexicon, stem, order[..at])
    invariant are_filed(rivals, forms, taken, grammars)
    invariant every done in order[..at] { has_standard(_lexicon, stem, done) }

    prove taken.has(earlier)
    prove has_shorter(order[..at], _lexicon, stem, earlier)
    proof grammar_is_ready(spellings_in(forms, grammars), _lexicon, stem, order[..at], earlier)
    proof filed_are_rivals(spellings_of(_lexicon, stem, earlier), forms, earlier, grammars)
    proof absent_form_is_named(_lexicon, stem, order[..at], earlier, taken)
    spec own = spellings_of(_lexicon, stem, earlier)
    prove if not rivals.has(earlier) { own.is_empty() } by {
      prove forms_for(forms, earlier, grammars).is_empty()
      if own.size > 0 {
        prove spellings_in(forms_for(forms, earlier, grammars), grammars).has(own[0])
      }
    }

    found = rivals.get(earlier) else fail :unknown_earlier_form(stem, earlier)
    names = taken.get(earlier) else never
    stacked = built_on(
      stem,
      earlier,
      found,
      names,
      missing,
      endings,
      grammars,
      edit speller,
      proof_only(_lexicon),
    )
    add_rivals(stacked, taken, grammars, edit rivals, proof_only(forms))
    proof spellings_add_up(forms, stacked, grammars)
    forms.append(stacked)
  }

  proof all_are_ready(spellings_in(forms, grammars), _lexicon, stem, order, taken)
}

fn shortest_first(taken: Taken) -> List<Text> {
  claim every grammar: Text { result.has(grammar) == taken.has(grammar) }
  claim every j in 0..result.size {
    every i in 0..j { result[i].size <= result[j].size }
  }

  var order = taken.keys()
  order.sort_by(grammar => grammar.size)
  order
}

// Files a copy of each form that takes further endings, under its grammar.
fn add_rivals(
  forms: [Form],
  taken: Taken,
  grammars: Grammars,
  edit rivals: Map<Text, List<Form>>,
  _filed: ProofOnly<List<Form>>,
) {
  proved require are_filed(rivals, _filed, taken, grammars)
    and every form in forms { grammars.has(form.grammar) }
  claim are_filed(rivals, _filed + forms, taken, grammars)

  for at, form in forms {
    invariant are_filed(rivals, _filed + forms[..at], taken, grammars)

    grammar = grammars.name_of(form.grammar)
    if taken.has(grammar) { rivals.get_or_insert(grammar, []).push(form) }
  }
}

// Chooses among the forms of one grammar, and puts these tables' endings on those that are kept.
fn built_on(
  stem: Str,
  earlier: Str,
  rivals: [Form],
  names: Set<Text>,
  missing: Set<Text>,
  endings: Endings,
  grammars: Grammars,
  edit speller: Speller,
  _lexicon: ProofOnly<Lexicon>,
) -> List<Form> fails Problem {
  spec own = spellings_of(_lexicon, stem, earlier)

  proved require rivals.size > 0 and are_lined_up(rivals, utf8_chars(stem), grammars)
  proved require every form in rivals { spelling_of(form, grammars).grammar == earlier }
  proved require is_part_of(own, spellings_in(rivals, grammars), earlier)
  proved require every name: Text { names.has(name) == takes(_lexicon, stem, earlier, name) }
  proved require (every name in names { endings.has(name) })
    and knows_tables_after(grammars, _lexicon, earlier, names, missing)
  proved require are_endings_of(endings, _lexicon.tables, grammars)
    and is_speller_of(speller, _lexicon)
  claim is_speller_of(speller, _lexicon)
  claim if succeeds {
    are_lined_up(result, utf8_chars(stem), grammars) and has_standard(_lexicon, stem, earlier)
  }

  claim if succeeds {
    every spelling: Spelling {
      spellings_in(result, grammars).has(spelling)
        == (not missing.has(spelling.grammar) and is_built_on(_lexicon, stem, earlier, spelling))
    }
  }

  claim if fails problem { problem == :too_large or has_problem(_lexicon, problem) }

  choice = choose(rivals) catch clash {
    problem = problem_of(clash, stem, earlier, rivals)
    prove has_form_problem(stem, spellings_in(rivals, grammars), problem)
    proof part_keeps_problem(stem, own, spellings_in(rivals, grammars), earlier, problem)
    prove has_grammar_problem(_lexicon, stem, earlier, problem)
    fail problem
  }

  proof chosen_are_bases(_lexicon, stem, earlier, rivals, choice, grammars)
  symbols = symbols_of(stem)
  standard = choice.standard
  kept = [standard] + choice.variants
  var forms = List<Form>()
  for done, at in kept {
    invariant is_speller_of(speller, _lexicon) and are_lined_up(forms, symbols, grammars)
    invariant every spelling: Spelling {
      spellings_in(forms, grammars).has(spelling)
        == (not missing.has(spelling.grammar) and any other in kept[..done] {
          form_makes(
            _lexicon,
            stem,
            earlier,
            utf8_chars(rivals[other].spelling),
            other != standard,
            spelling,
          )
        })
    }

    base = letters_on(rivals[at].path, symbols.size) else fail :too_large
    is_a_variant = at != standard
    more = with_tables(
      symbols,
      earlier,
      base,
      is_a_variant,
      names,
      missing,
      endings,
      grammars,
      edit speller,
      proof_only(_lexicon),
    )
    prove every spelling: Spelling {
      spellings_in(more, grammars).has(spelling)
        == (not missing.has(spelling.grammar)
          and form_makes(
            _lexicon,
            stem,
            earlier,
            utf8_chars(rivals[at].spelling),
            is_a_variant,
            spelling,
          ))
    }

    proof spellings_add_up(forms, more, grammars)
    forms.append(more)
  }

  forms
}

// Returns the forms that these tables make of `base`, which is a form for the earlier grammar.
fn with_tables(
  stem: [Symbol],
  earlier: Str,
  base: [Letter],
  is_a_variant: Bool,
  names: Set<Text>,
  missing: Set<Text>,
  endings: Endings,
  grammars: Grammars,
  edit speller: Speller,
  _lexicon: ProofOnly<Lexicon>,
) -> List<Form> fails Problem {
  proved require (every symbol in stem { is_letter(symbol) })
    and every letter in base { is_letter(letter.symbol) }
  proved require (every name in names { endings.has(name) })
    and knows_tables_after(grammars, _lexicon, earlier, names, missing)
  proved require are_endings_of(endings, _lexicon.tables, grammars)
    and is_speller_of(speller, _lexicon)
  claim is_speller_of(speller, _lexicon)
  claim if succeeds { are_lined_up(result, stem, grammars) }
  claim if succeeds {
    every spelling: Spelling {
      spellings_in(result, grammars).has(spelling)
        == (not missing.has(spelling.grammar) and any name in names {
          table_makes(_lexicon, name, earlier, symbols_in(base), is_a_variant, spelling)
        })
    }
  }

  claim if fails problem { problem == :too_large }

  var forms = List<Form>()
  for name in names {
    spec cells = cells_of(rows_named(_lexicon.tables, name))
    spec source = Source { lexicon: _lexicon, cells, grammars }
    all = endings.get(name) else never
    var own = table_forms(
      stem,
      [Base { letters: copy base, is_variant: is_a_variant }],
      all,
      edit speller,
      proof_only(source),
    )
    prove own.size == cells.size and every at, form in own {
      spelling_of(form, grammars)
        == table_spellings(_lexicon, cells, symbols_in(base), is_a_variant)[at]
    }

    spec whole = own
    drop_missing_after(earlier, edit own, missing, grammars)
    spec left = own
    more = relabeled(own, earlier, grammars)
    proof table_is_stacked(
      _lexicon,
      name,
      earlier,
      symbols_in(base),
      is_a_variant,
      missing,
      whole,
      left,
      more,
      grammars,
    )
    proof spellings_add_up(forms, more, grammars)
    forms.append(more)
  }

  forms
}

// Puts the earlier grammar before that of each form's row.
fn relabeled(take forms: List<Form>, earlier: Str, grammars: Grammars) -> List<Form> {
  proved require every form in forms {
    grammars.has(form.grammar) and any name in grammars.names {
      is_joined(earlier, spelling_of(form, grammars).grammar, name)
    }
  }

  claim result.size == old forms.size
    and every at, form in result { is_relabeled(form, (old forms)[at], earlier, grammars) }

  for at in 0..forms.size {
    grammar = stacked_grammar(earlier, grammars.name_of(forms[at].grammar))
    forms[at].grammar = grammars.symbol_of(grammar) else never
  }

  forms
}
