// Builds stacked forms, by putting further endings on a stem's finished forms.

part of compiler

// Adds a stem's stacked forms to its other ones.
fn add_stacked(
  stem: Str,
  edit forms: List<Form>,
  stacking: Stacking,
  grammars: Grammars,
  edit speller: Speller,
  _lexicon: ProofOnly<Lexicon>,
) fails Problem {
  proved require are_lined_up(forms, utf8_chars(stem), grammars)
    and has_built(spellings_in(forms, grammars), _lexicon, stem, [])
  proved require is_left_to_stack(stacking, _lexicon, stem) and has_no_missing_link(_lexicon, stem)
  proved require knows_stacked(grammars, stacking) and is_speller_of(speller, _lexicon)
  proved require every problem: Problem { not has_line_problem(_lexicon, problem) }
  claim is_speller_of(speller, _lexicon)
  claim if succeeds { are_lined_up(forms, utf8_chars(stem), grammars) }
  claim if succeeds { are_all_of(spellings_in(forms, grammars), _lexicon, stem) }
  claim if succeeds { has_named_forms(_lexicon, stem) }
  claim if fails problem { problem == :too_large or has_problem(_lexicon, problem) }

  proof named_forms_are_earlier(stacking, _lexicon, stem)
  if stacking.is_empty() {
    proof all_are_ready(spellings_in(forms, grammars), _lexicon, stem, [], stacking)
    return
  }

  symbols = symbols_of(stem)
  var rivals = Map<Text, List<Form>>()
  add_rivals(forms, stacking, grammars, edit rivals, proof_only([]))

  // A stacked grammar is longer than the earlier one. So in this order, all of a grammar's rivals
  // are known by its turn, even if they come from different depths.
  order = shortest_first(stacking)
  for at, earlier in order {
    invariant is_speller_of(speller, _lexicon) and are_lined_up(forms, utf8_chars(stem), grammars)
    invariant has_built(spellings_in(forms, grammars), _lexicon, stem, order[..at])
    invariant are_filed(rivals, forms, stacking, grammars)
    invariant every done in order[..at] { has_standard(_lexicon, stem, done) }

    prove stacking.has(earlier)
    prove has_shorter(order[..at], _lexicon, stem, earlier)
    proof grammar_is_ready(spellings_in(forms, grammars), _lexicon, stem, order[..at], earlier)
    proof filed_are_rivals(spellings_of(_lexicon, stem, earlier), forms, earlier, grammars)
    proof absent_form_is_named(_lexicon, stem, order[..at], earlier, stacking)
    spec own = spellings_of(_lexicon, stem, earlier)
    prove if not rivals.has(earlier) { own.is_empty() } by {
      prove forms_for(forms, earlier, grammars).is_empty()
      if own.size > 0 {
        prove spellings_in(forms_for(forms, earlier, grammars), grammars).has(own[0])
      }
    }

    found = rivals.get(earlier) else fail :unknown_earlier_form(stem, earlier)
    bases = bases_among(found, stem, earlier, proof_only(grammars), proof_only(_lexicon))
    all = stacking.get(earlier) else never
    spec source = Source { lexicon: _lexicon, cells: cells_in(all), grammars }
    stacked = table_forms(symbols, bases, as_table(all, grammars), edit speller, proof_only(source))
    proof further_is_built_on(_lexicon, stem, earlier, cells_in(all), bases)
    add_rivals(stacked, stacking, grammars, edit rivals, proof_only(forms))
    proof spellings_add_up(forms, stacked, grammars)
    forms.append(stacked)
  }

  proof all_are_ready(spellings_in(forms, grammars), _lexicon, stem, order, stacking)
}

fn shortest_first(stacking: Stacking) -> List<Text> {
  claim every grammar: Text { result.has(grammar) == stacking.has(grammar) }
  claim every j in 0..result.size {
    every i in 0..j { result[i].size <= result[j].size }
  }

  var order = stacking.keys()
  order.sort_by(grammar => grammar.size)
  order
}

// Files a copy of each form that takes further endings, under its grammar.
fn add_rivals(
  forms: [Form],
  stacking: Stacking,
  grammars: Grammars,
  edit rivals: Map<Text, List<Form>>,
  _filed: ProofOnly<List<Form>>,
) {
  proved require are_filed(rivals, _filed, stacking, grammars)
    and every form in forms { grammars.has(form.grammar) }
  claim are_filed(rivals, _filed + forms, stacking, grammars)

  for at, form in forms {
    invariant are_filed(rivals, _filed + forms[..at], stacking, grammars)

    grammar = grammars.name_of(form.grammar)
    if stacking.has(grammar) { rivals.get_or_insert(grammar, []).push(form) }
  }
}

// Chooses among the forms of one grammar, and returns the standard one and then its variants.
fn bases_among(
  rivals: [Form],
  stem: Str,
  earlier: Str,
  _grammars: ProofOnly<Grammars>,
  _lexicon: ProofOnly<Lexicon>,
) -> List<Base> fails Problem {
  spec own = spellings_of(_lexicon, stem, earlier)

  proved require rivals.size > 0 and are_lined_up(rivals, utf8_chars(stem), _grammars)
  proved require every form in rivals { spelling_of(form, _grammars).grammar == earlier }
  proved require is_part_of(own, spellings_in(rivals, _grammars), earlier)
  claim if succeeds {
    have_letters(result) and has_standard(_lexicon, stem, earlier)
  }

  claim if succeeds { are_bases_for(result, _lexicon, stem, earlier) }
  claim if fails problem { problem == :too_large or has_problem(_lexicon, problem) }

  choice = choose(rivals) catch clash {
    problem = problem_of(clash, stem, earlier, rivals)
    prove has_form_problem(stem, spellings_in(rivals, _grammars), problem)
    proof part_keeps_problem(stem, own, spellings_in(rivals, _grammars), earlier, problem)
    prove has_grammar_problem(_lexicon, stem, earlier, problem)
    fail problem
  }

  proof chosen_are_bases(_lexicon, stem, earlier, rivals, choice, _grammars)
  stem_size = stem.char_count()
  standard = choice.standard
  kept = [standard] + choice.variants
  var bases = List<Base>()
  for done, at in kept {
    invariant bases.size == done and have_letters(bases)
    invariant every i, base in bases {
      symbols_in(base.letters) == utf8_chars(rivals[kept[i]].spelling)
        and base.is_variant == (kept[i] != standard)
    }

    letters = letters_on(rivals[at].path, stem_size) else fail :too_large
    bases.push(Base { letters, is_variant: at != standard })
  }

  bases
}
