part of compiler

// ---- The grammars

proof fn taken_tables_exist(
  taken: Taken,
  lexicon: Lexicon,
  stem: Str,
  endings: Endings,
  grammars: Grammars,
) {
  require is_taken_by(taken, lexicon, stem), are_endings_of(endings, lexicon.tables, grammars)
  require every problem: Problem { not has_line_problem(lexicon, problem) }
  claim has_endings(endings, taken)

  prove every earlier, names in taken {
    every name in names { endings.has(name) }
  } by {
    prove has_link(taken, earlier, name)
    prove not has_line_problem(lexicon, :unknown_next_table(name))
  }
}

proof fn growth_keeps_endings(
  endings: Endings,
  lexicon: Lexicon,
  before: Grammars,
  grammars: Grammars,
) {
  require before.names.is_prefix_of(grammars.names), are_endings_of(endings, lexicon.tables, before)
  claim are_endings_of(endings, lexicon.tables, grammars)
}

proof fn growth_keeps_paths(paths: [List<Pair>], before: Grammars, grammars: Grammars) {
  require before.names.is_prefix_of(grammars.names), every path in paths { before.can_end(path) }
  claim every path in paths { grammars.can_end(path) }
  claim every pairing: Pairing {
    count_in(paths, grammars, pairing) == count_in(paths, before, pairing)
  } by {
    prove every path in paths {
      pairs_up(path, grammars, pairing) == pairs_up(path, before, pairing)
    } by {
      growth_keeps_path(path, before, grammars, pairing)
    }
  }
}

proof fn growth_keeps_path(path: [Pair], before: Grammars, grammars: Grammars, pairing: Pairing) {
  require before.names.is_prefix_of(grammars.names), before.can_end(path)
  claim pairs_up(path, grammars, pairing) == pairs_up(path, before, pairing)

  last = path[path.size - 1].analysis
  if before.symbol_of(pairing.reading.grammar) is some(symbol) {} else if grammars.symbol_of(
    pairing.reading.grammar
  ) is some(symbol) {
    prove last != symbol and last != symbol | variant_bit
  }
}

// ---- The spellings of one grammar, among those of others

spec fn grammar_in(problem: Problem) -> Text? {
  match problem {
    :empty_form(_, grammar)
      | :no_regular_form(_, grammar)
      | :two_standard_forms(_, grammar, _, _)
      | :variant_is_standard(_, grammar, _) => grammar
    else => none
  }
}

// The first list has just the second's spellings for this grammar.
spec fn is_part_of(part: [Spelling], whole: [Spelling], grammar: Str) -> Bool {
  agree_on(part, whole, grammar) and every spelling in part { spelling.grammar == grammar }
}

proof fn part_keeps_word(part: [Spelling], whole: [Spelling], grammar: Str, letters: [Int]) {
  require agree_on(part, whole, grammar)
  claim is_kept(part, grammar, letters, false) == is_kept(whole, grammar, letters, false)
  claim is_kept(part, grammar, letters, true) == is_kept(whole, grammar, letters, true)
}

proof fn part_keeps_problem(
  stem: Str,
  part: [Spelling],
  whole: [Spelling],
  grammar: Text,
  problem: Problem,
) {
  require is_part_of(part, whole, grammar)
  claim has_form_problem(stem, part, problem)
    == (grammar_in(problem) == grammar and has_form_problem(stem, whole, problem))
}

proof fn part_is_settled(part: [Spelling], whole: [Spelling], grammar: Text) {
  require is_part_of(part, whole, grammar), is_settled(whole)
  claim is_settled(part)
}

// ---- The spellings of one stem

// The list has the stem's unstacked spellings, and those that are built on these grammars, unless
// they're missing.
spec fn has_built(spellings: [Spelling], lexicon: Lexicon, stem: Str, done: [Text]) -> Bool {
  every spelling: Spelling {
    spellings.has(spelling)
      == (not is_missing(lexicon, stem, spelling.grammar)
        and (unstacked(lexicon, stem).has(spelling)
          or any earlier in done { is_built_on(lexicon, stem, earlier, spelling) }))
  }
}

// These include each shorter grammar whose form takes a table.
spec fn has_shorter(done: [Text], lexicon: Lexicon, stem: Str, grammar: Str) -> Bool {
  every earlier: Text {
    every name: Text {
      if earlier.size < grammar.size and takes(lexicon, stem, earlier, name) { done.has(earlier) }
    }
  }
}

proof fn grammar_is_ready(
  spellings: [Spelling],
  lexicon: Lexicon,
  stem: Str,
  done: [Text],
  grammar: Text,
) {
  require grammar.size <= Size.max_items()
  require has_built(spellings, lexicon, stem, done), has_shorter(done, lexicon, stem, grammar)
  claim is_part_of(spellings_of(lexicon, stem, grammar), spellings, grammar)

  prove every spelling: Spelling {
    spellings_of(lexicon, stem, grammar).has(spelling)
      == (spelling.grammar == grammar and spellings.has(spelling))
  } by {
    spelling_is_found(lexicon, stem, grammar, spelling)
    prove every earlier: Text {
      if spelling.grammar == grammar and is_built_on(lexicon, stem, earlier, spelling) {
        done.has(earlier)
      }
    }
  }
}

spec fn are_all_of(spellings: [Spelling], lexicon: Lexicon, stem: Str) -> Bool {
  every grammar: Text {
    is_part_of(spellings_of(lexicon, stem, grammar), spellings, grammar)
  }
}

proof fn all_are_ready(
  spellings: [Spelling],
  lexicon: Lexicon,
  stem: Str,
  done: [Text],
  stacking: Stacking,
) {
  require has_built(spellings, lexicon, stem, done), has_each_earlier(stacking, lexicon, stem)
  require every earlier: Text {
    if stacking.has(earlier) { done.has(earlier) }
  }

  claim are_all_of(spellings, lexicon, stem)

  prove every grammar: Text {
    is_part_of(spellings_of(lexicon, stem, grammar), spellings, grammar)
  } by {
    grammar_is_ready(spellings, lexicon, stem, done, grammar)
  }
}

spec fn has_named_forms(lexicon: Lexicon, stem: Str) -> Bool {
  every grammar: Text {
    if is_singled_out(lexicon, stem, grammar) {
      not spellings_of(lexicon, stem, grammar).is_empty()
    }
  }
}

proof fn named_forms_are_earlier(stacking: Stacking, lexicon: Lexicon, stem: Str) {
  require has_each_earlier(stacking, lexicon, stem), has_no_missing_link(lexicon, stem)
  claim every grammar: Text {
    if is_singled_out(lexicon, stem, grammar) { stacking.has(grammar) }
  }

  prove every line in lexicon.after_forms {
    if line.stem == stem { stacking.has(line.grammar) }
  } by {
    prove takes(lexicon, stem, line.grammar, line.next_table)
  }
}

// A form that takes a table by its row is given by that row, so only a line can name an absent one.
proof fn absent_form_is_named(
  lexicon: Lexicon,
  stem: Text,
  done: [Text],
  grammar: Text,
  stacking: Stacking,
) {
  require stem.size <= Size.max_items(), grammar.size <= Size.max_items()
  require has_each_earlier(stacking, lexicon, stem),
    stacking.has(grammar),
    has_shorter(done, lexicon, stem, grammar)
  require every earlier in done { has_standard(lexicon, stem, earlier) }
  require every problem: Problem { not has_line_problem(lexicon, problem) }
  claim if spellings_of(lexicon, stem, grammar).is_empty() {
    has_problem(lexicon, :unknown_earlier_form(stem, grammar))
  }

  prove any name: Text { takes(lexicon, stem, grammar, name) }

  prove every line in lexicon.after_rows {
    any row in rows_named(lexicon.tables, line.table_name) { row.grammar == line.grammar }
  } by {
    prove not has_line_problem(lexicon, :unknown_earlier_table(line.table_name))
    prove not has_line_problem(lexicon, :unknown_earlier_row(line.table_name, line.grammar))
  }

  if spellings_of(lexicon, stem, grammar).is_empty() {
    prove every stem_line in stems_of(lexicon, stem) {
      every row in rows_named(lexicon.tables, stem_line.table_name) { row.grammar != grammar }
    } by {
      row_is_given(lexicon, stem_line, row)
    }

    prove every line in lexicon.after_rows {
      every earlier: Text {
        not (is_joined(earlier, line.grammar, grammar)
          and takes(lexicon, stem, earlier, line.table_name))
      }
    } by {
      if is_joined(earlier, line.grammar, grammar)
          and takes(lexicon, stem, earlier, line.table_name) {
        rivals = spellings_of(lexicon, stem, earlier)
        if rivals.first_where(it => is_kept(rivals, earlier, it.letters, false)) is some(base)
            and rows_named(lexicon.tables, line.table_name)
                .first_where(it => it.grammar == line.grammar)
              is some(row) {
          stacked_row_is_given(lexicon, stem, earlier, base, line.table_name, row, grammar)
        }
      }
    }
  }
}

spec fn has_standard(lexicon: Lexicon, stem: Str, grammar: Str) -> Bool {
  rivals = spellings_of(lexicon, stem, grammar)
  any spelling in rivals { is_kept(rivals, grammar, spelling.letters, false) }
}

spec fn forms_for(forms: [Form], grammar: Str, grammars: Grammars) -> [Form] {
  forms.filter(form => spelling_of(form, grammars).grammar == grammar)
}

// Each grammar that takes a table has its forms filed, if it has any.
spec fn are_filed(
  rivals: Map<Text, List<Form>>,
  forms: [Form],
  stacking: Stacking,
  grammars: Grammars,
) -> Bool {
  (every _, found in rivals { not found.is_empty() }) and every grammar: Text {
    if stacking.has(grammar) {
      (rivals.get(grammar) else []) == forms_for(forms, grammar, grammars)
    }
  }
}

proof fn filed_are_rivals(part: [Spelling], forms: [Form], grammar: Str, grammars: Grammars) {
  require is_part_of(part, spellings_in(forms, grammars), grammar)
  claim is_part_of(part, spellings_in(forms_for(forms, grammar, grammars), grammars), grammar)

  own = forms_for(forms, grammar, grammars)

  prove every spelling in part { spellings_in(own, grammars).has(spelling) } by {
    prove any form in forms { spelling_of(form, grammars) == spelling }
  }
}

spec fn are_lined_up(forms: [Form], stem: [Int], grammars: Grammars) -> Bool {
  every form in forms { is_lined_up(form, stem, grammars) }
}

proof fn spellings_add_up(a: [Form], b: [Form], grammars: Grammars) {
  claim every spelling: Spelling {
    spellings_in(a + b, grammars).has(spelling)
      == (spellings_in(a, grammars).has(spelling) or spellings_in(b, grammars).has(spelling))
  }
}

// What's built on the forms that were chosen is all that's built on their grammar.
proof fn chosen_are_bases(
  lexicon: Lexicon,
  stem: Str,
  earlier: Text,
  rivals: [Form],
  choice: Choice,
  grammars: Grammars,
) {
  own = spellings_of(lexicon, stem, earlier)
  kept = [choice.standard] + choice.variants

  require is_choice_of(choice, rivals), is_part_of(own, spellings_in(rivals, grammars), earlier)
  require every form in rivals { spelling_of(form, grammars).grammar == earlier }

  claim has_standard(lexicon, stem, earlier)
  claim every spelling: Spelling {
    is_built_on(lexicon, stem, earlier, spelling) == any at in kept {
      form_makes(
        lexicon,
        stem,
        earlier,
        utf8_chars(rivals[at].spelling),
        at != choice.standard,
        spelling,
      )
    }
  }

  all = spellings_in(rivals, grammars)
  prove standard_origin(all, earlier) == rivals[choice.standard].origin
  prove every form in rivals {
    is_kept(own, earlier, utf8_chars(form.spelling), false)
        == (form.spelling == rivals[choice.standard].spelling)
      and is_kept(own, earlier, utf8_chars(form.spelling), true)
        == any at in choice.variants { rivals[at].spelling == form.spelling }
  } by {
    word_is_kept(rivals, choice, grammars, earlier, form.spelling)
    part_keeps_word(own, all, earlier, utf8_chars(form.spelling))
  }

  prove every base in own {
    if is_accepted(own, earlier, base.letters) {
      any at in kept { utf8_chars(rivals[at].spelling) == base.letters }
    }
  } by {
    prove any form in rivals { utf8_chars(form.spelling) == base.letters }
  }
}

// What's built on these bases is all that's built on the earlier grammar.
spec fn are_bases_for(bases: [Base], lexicon: Lexicon, stem: Str, earlier: Str) -> Bool {
  every spelling: Spelling {
    is_built_on(lexicon, stem, earlier, spelling) == any base in bases {
      form_makes(lexicon, stem, earlier, symbols_in(base.letters), base.is_variant, spelling)
    }
  }
}

proof fn further_is_built_on(
  lexicon: Lexicon,
  stem: Str,
  earlier: Str,
  cells: [Cell],
  bases: [Base],
) {
  require are_cells_after(cells, lexicon, stem, earlier),
    are_bases_for(bases, lexicon, stem, earlier)
  claim every spelling: Spelling {
    spellings_on(lexicon, cells, bases).has(spelling)
      == (not is_missing(lexicon, stem, spelling.grammar)
        and is_built_on(lexicon, stem, earlier, spelling))
  } by {
    prove every base in bases {
      table_spellings(lexicon, cells, symbols_in(base.letters), base.is_variant).has(spelling)
        == (not is_missing(lexicon, stem, spelling.grammar)
          and form_makes(
            lexicon,
            stem,
            earlier,
            symbols_in(base.letters),
            base.is_variant,
            spelling,
          ))
    } by {
      further_makes(
        lexicon,
        stem,
        earlier,
        cells,
        symbols_in(base.letters),
        base.is_variant,
        spelling,
      )
    }
  }
}

proof fn further_makes(
  lexicon: Lexicon,
  stem: Str,
  earlier: Str,
  cells: [Cell],
  base: [Int],
  is_a_variant: Bool,
  spelling: Spelling,
) {
  require are_cells_after(cells, lexicon, stem, earlier)
  claim table_spellings(lexicon, cells, base, is_a_variant).has(spelling)
    == (not is_missing(lexicon, stem, spelling.grammar)
      and form_makes(lexicon, stem, earlier, base, is_a_variant, spelling))

  prove every name: Text {
    every own in cells_of(rows_named(lexicon.tables, name)) {
      if takes(lexicon, stem, earlier, name)
          and not is_missing(lexicon, stem, spelling.grammar)
          and is_made_by(lexicon, earlier, base, is_a_variant, own, spelling) {
        table_spellings(lexicon, cells, base, is_a_variant).has(spelling)
      }
    }
  } by {
    if takes(lexicon, stem, earlier, name)
        and not is_missing(lexicon, stem, spelling.grammar)
        and is_made_by(lexicon, earlier, base, is_a_variant, own, spelling) {
      prove cells.has(Cell { ..own, grammar: spelling.grammar })
    }
  }
}

// ---- The paths of one stem

proof fn problem_is_the_lexicons(spellings: [Spelling], lexicon: Lexicon, stem: Text) {
  require stem.size <= Size.max_items()
  require are_all_of(spellings, lexicon, stem)
  claim every problem: Problem {
    if has_form_problem(stem, spellings, problem) { has_problem(lexicon, problem) }
  } by {
    if grammar_in(problem) is some(grammar) {
      part_keeps_problem(stem, spellings_of(lexicon, stem, grammar), spellings, grammar, problem)
    }
  }
}

proof fn paths_are_the_lexicons(
  paths: [List<Pair>],
  spellings: [Spelling],
  lexicon: Lexicon,
  stem: Text,
  grammars: Grammars,
) {
  require are_all_of(spellings, lexicon, stem), has_named_forms(lexicon, stem)
  require are_paths_for(paths, stem, spellings, grammars), are_sound(stem, spellings)
  claim every pairing: Pairing {
    count_in(paths, grammars, pairing)
      == Int(pairing.reading.stem == stem and has_pairing(lexicon, pairing))
  } by {
    grammar = pairing.reading.grammar
    part_keeps_word(
      spellings_of(lexicon, stem, grammar),
      spellings,
      grammar,
      utf8_chars(pairing.word),
    )
  }

  claim every grammar: Text { is_settled(spellings_of(lexicon, stem, grammar)) } by {
    part_is_settled(spellings_of(lexicon, stem, grammar), spellings, grammar)
  }

  claim every grammar: Text {
    every problem: Problem { not has_grammar_problem(lexicon, stem, grammar, problem) }
  } by {
    part_keeps_problem(stem, spellings_of(lexicon, stem, grammar), spellings, grammar, problem)
  }
}

spec fn is_absent(lexicon: Lexicon, stem: Str) -> Bool {
  is_sound_stem(lexicon, stem)
    and every grammar: Text { spellings_of(lexicon, stem, grammar).is_empty() }
}

proof fn stem_is_absent(lexicon: Lexicon, stem: Text) {
  require is_entry_of(Entry {}, lexicon, stem)
  claim is_absent(lexicon, stem)

  prove every grammar: Text { spellings_of(lexicon, stem, grammar).is_empty() } by {
    nothing_is_stacked(lexicon, stem, grammar)
  }
}

proof fn nothing_is_stacked(lexicon: Lexicon, stem: Text, grammar: Text) {
  require grammar.size <= Size.max_items()
  require unstacked(lexicon, stem).is_empty()
  decreases grammar.size
  claim spellings_of(lexicon, stem, grammar).is_empty()

  if spellings_of(lexicon, stem, grammar).first() is some(spelling) {
    spelling_is_found(lexicon, stem, grammar, spelling)
    prove every earlier: Text { not is_built_on(lexicon, stem, earlier, spelling) } by {
      if is_built_on(lexicon, stem, earlier, spelling) {
        nothing_is_stacked(lexicon, stem, earlier)
      }
    }
  }
}
