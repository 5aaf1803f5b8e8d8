part of compiler

spec fn pairs_up(path: [Pair], grammars: Grammars, pairing: Pairing) -> Bool {
  grammars.end_of(pairing.reading) is some(end)
    and spells(
      path,
      utf8_chars(pairing.reading.stem) + [end],
      utf8_chars(pairing.word) + [word_end],
    )
}

spec fn count_in(paths: [List<Pair>], grammars: Grammars, pairing: Pairing) -> Int {
  paths.count(path => pairs_up(path, grammars, pairing))
}

spec fn spellings_in(forms: [Form], grammars: Grammars) -> [Spelling] {
  forms.map(form => spelling_of(form, grammars))
}

spec fn stem_has(stem: Str, spellings: [Spelling], pairing: Pairing) -> Bool {
  reading = pairing.reading
  reading.stem == stem
    and is_kept(spellings, reading.grammar, utf8_chars(pairing.word), reading.is_variant)
}

// There's one path for each of the stem's spellings that's kept, and no other.
spec fn are_paths_for(
  paths: [List<Pair>],
  stem: Str,
  spellings: [Spelling],
  grammars: Grammars,
) -> Bool {
  is_settled(spellings) and every pairing: Pairing {
    count_in(paths, grammars, pairing) == Int(stem_has(stem, spellings, pairing))
  }
}

// ---- The forms of one grammar

spec fn ended(form: Form, is_a_variant: Bool) -> [Pair] {
  form.path + [
    Pair {
      analysis: if is_a_variant { form.grammar | variant_bit } else { form.grammar },
      written: word_end,
    },
  ]
}

spec fn chosen(rivals: [Form], standard: Size, variants: [Size]) -> [List<Pair>] {
  require standard < rivals.size, every at in variants { at < rivals.size }

  [ended(rivals[standard], false)] + variants.map(at => ended(rivals[at], true))
}

spec fn is_for(form: Form, stem: Str, grammars: Grammars, pairing: Pairing) -> Bool {
  pairing.word == form.spelling
    and pairing.reading.stem == stem
    and pairing.reading.grammar == spelling_of(form, grammars).grammar
}

proof fn path_of_form(
  form: Form,
  is_a_variant: Bool,
  stem: Str,
  grammars: Grammars,
  pairing: Pairing,
) {
  require is_lined_up(form, utf8_chars(stem), grammars)
  claim pairs_up(ended(form, is_a_variant), grammars, pairing)
    == (is_for(form, stem, grammars, pairing) and pairing.reading.is_variant == is_a_variant)

  path = ended(form, is_a_variant)
  last = path[path.size - 1].analysis
  prove analysis_side(path) == utf8_chars(stem) + [last]
    and written_side(path) == utf8_chars(form.spelling) + [word_end]
  ended_texts_agree(form.spelling, word_end, pairing.word, word_end)
  if grammars.end_of(pairing.reading) is some(end) {
    ended_texts_agree(stem, last, pairing.reading.stem, end)
  }
}

proof fn ended_texts_agree(a: Str, a_end: Int, b: Str, b_end: Int) {
  (left, right) = (utf8_chars(a) + [a_end], utf8_chars(b) + [b_end])
  claim (left == right) == (a == b and a_end == b_end)
}

proof fn variants_are_counted(
  rivals: [Form],
  variants: [Size],
  stem: Str,
  grammars: Grammars,
  pairing: Pairing,
) {
  require every at in variants {
    at < rivals.size and is_lined_up(rivals[at], utf8_chars(stem), grammars)
  }

  require every j in 0..variants.size {
    every i in 0..j { rivals[variants[i]].spelling != rivals[variants[j]].spelling }
  }

  decreases variants.size
  claim count_in(variants.map(at => ended(rivals[at], true)), grammars, pairing) == Int(
    pairing.reading.is_variant
      and any at in variants { is_for(rivals[at], stem, grammars, pairing) }
  )

  if variants.last() is some(last) {
    path_of_form(rivals[last], true, stem, grammars, pairing)
    variants_are_counted(rivals, variants[..variants.size - 1], stem, grammars, pairing)
  }
}

proof fn rivals_give(rivals: [Form], grammars: Grammars, name: Str, origin: Origin, word: Str) {
  claim gives(spellings_in(rivals, grammars), name, origin, utf8_chars(word))
    == any form in rivals {
      spelling_of(form, grammars).grammar == name
        and form.origin == origin
        and form.spelling == word
    }

  prove every form in rivals {
    (utf8_chars(form.spelling) == utf8_chars(word)) == (form.spelling == word)
  } by {
    utf8_back(form.spelling, word)
  }
}

// What `choose` claims of its choice.
spec fn is_choice_of(choice: Choice, forms: [Form]) -> Bool {
  choice.standard < forms.size
    and (every at in choice.variants { at < forms.size and is_variant(forms[at], forms) })
    and is_standard(forms[choice.standard], forms)
    and has_no_repeats(choice, forms)
    and every form in forms {
      (if is_standard(form, forms) { form.spelling == forms[choice.standard].spelling })
        and (if form.origin == :listed_variant { form.spelling != forms[choice.standard].spelling })
        and if is_variant(form, forms) { keeps(choice, forms, form.spelling) }
    }
}

proof fn choice_is_kept(stem: Str, rivals: [Form], choice: Choice, grammars: Grammars) {
  require is_choice_of(choice, rivals)
  require every form in rivals {
    form.grammar == rivals[0].grammar and is_lined_up(form, utf8_chars(stem), grammars)
  }

  claim are_paths_for(
    chosen(rivals, choice.standard, choice.variants),
    stem,
    spellings_in(rivals, grammars),
    grammars,
  )

  (spellings, standard) = (spellings_in(rivals, grammars), rivals[choice.standard])
  name = grammars.names[standard.grammar - first_grammar]
  prove every spelling in spellings { spelling.grammar == name }
  prove standard_origin(spellings, name) == standard.origin
  prove every form in rivals {
    if form.origin == :listed_variant { utf8_chars(form.spelling) != utf8_chars(standard.spelling) }
  } by {
    utf8_back(form.spelling, standard.spelling)
  }

  prove is_only_standard(spellings, name, utf8_chars(standard.spelling))
  prove every pairing: Pairing {
    count_in(chosen(rivals, choice.standard, choice.variants), grammars, pairing)
      == Int(stem_has(stem, spellings, pairing))
  } by {
    path_of_form(standard, false, stem, grammars, pairing)
    variants_are_counted(rivals, choice.variants, stem, grammars, pairing)
    if pairing.reading.grammar == name {
      word_is_kept(rivals, choice, grammars, name, pairing.word)
    }
  }
}

proof fn word_is_kept(rivals: [Form], choice: Choice, grammars: Grammars, name: Str, word: Str) {
  spellings = spellings_in(rivals, grammars)

  require is_choice_of(choice, rivals),
    every form in rivals { spelling_of(form, grammars).grammar == name }
  require standard_origin(spellings, name) == rivals[choice.standard].origin

  claim is_kept(spellings, name, utf8_chars(word), false)
    == (word == rivals[choice.standard].spelling)
  claim is_kept(spellings, name, utf8_chars(word), true)
    == any at in choice.variants { rivals[at].spelling == word }

  rivals_give(rivals, grammars, name, rivals[choice.standard].origin, word)
}

// ---- The forms of one stem

// The two lists have the same spellings for this grammar.
spec fn agree_on(a: [Spelling], b: [Spelling], grammar: Str) -> Bool {
  (every spelling in a {
    if spelling.grammar == grammar { b.has(spelling) }
  })
    and every spelling in b {
      if spelling.grammar == grammar { a.has(spelling) }
    }
}

proof fn stays_settled(part: [Spelling], whole: [Spelling], grammar: Text) {
  require is_settled(part),
    agree_on(part, whole, grammar),
    any spelling in part { spelling.grammar == grammar }
  claim any form: Text { is_only_standard(whole, grammar, utf8_chars(form)) }
}

proof fn grammar_added(
  paths: [List<Pair>],
  more: [List<Pair>],
  stem: Str,
  forms: [Form],
  rivals: [Form],
  grammars: Grammars,
) {
  (a, b) = (spellings_in(forms, grammars), spellings_in(rivals, grammars))

  require are_paths_for(paths, stem, a, grammars), are_paths_for(more, stem, b, grammars)
  require every form in forms {
    every rival in rivals {
      grammars.has(form.grammar) and grammars.has(rival.grammar) and form.grammar != rival.grammar
    }
  }

  claim are_paths_for(paths + more, stem, spellings_in(forms + rivals, grammars), grammars)

  prove spellings_in(forms + rivals, grammars) == a + b
  prove every x in a {
    every y in b { x.grammar != y.grammar }
  }

  prove every x in a {
    any form: Text { is_only_standard(a + b, x.grammar, utf8_chars(form)) }
  } by {
    stays_settled(a, a + b, x.grammar)
  }

  prove every y in b {
    any form: Text { is_only_standard(a + b, y.grammar, utf8_chars(form)) }
  } by {
    stays_settled(b, a + b, y.grammar)
  }
}

proof fn order_is_ignored(
  paths: [List<Pair>],
  stem: Str,
  sorted: [Form],
  forms: [Form],
  grammars: Grammars,
) {
  (a, b) = (spellings_in(sorted, grammars), spellings_in(forms, grammars))

  require is_permutation(sorted, forms), are_paths_for(paths, stem, a, grammars)

  claim are_paths_for(paths, stem, b, grammars)

  prove (every x in a { b.has(x) }) and every y in b { a.has(y) }
  prove every y in b {
    any form: Text { is_only_standard(b, y.grammar, utf8_chars(form)) }
  } by {
    stays_settled(a, b, y.grammar)
  }

  prove every pairing: Pairing { stem_has(stem, a, pairing) == stem_has(stem, b, pairing) }
}

// ---- What's refused

spec fn are_sound(stem: Str, spellings: [Spelling]) -> Bool {
  every problem: Problem { not has_form_problem(stem, spellings, problem) }
}

// The stem has none of the mistakes that can be found without spelling a form.
spec fn has_sound_lines(lexicon: Lexicon, stem: Str) -> Bool {
  (every problem: Problem { not has_stem_problem(lexicon, stem, problem) })
    and lists_no_missing(lexicon, stem)
    and has_no_missing_link(lexicon, stem)
    and would_give_all_missing(lexicon, stem)
}

spec fn is_sound_stem(lexicon: Lexicon, stem: Str) -> Bool {
  (every problem: Problem { not has_stem_problem(lexicon, stem, problem) })
    and (every problem: Problem { not has_missing_problem(lexicon, stem, problem) })
    and every grammar: Text {
      is_settled(spellings_of(lexicon, stem, grammar))
        and every problem: Problem { not has_grammar_problem(lexicon, stem, grammar, problem) }
    }
}

proof fn empty_form_is_the_only_problem(
  stem: Str,
  rivals: [Form],
  choice: Choice,
  grammars: Grammars,
  name: Str,
) {
  spellings = spellings_in(rivals, grammars)

  require is_choice_of(choice, rivals), any form in rivals { form.origin == :regular }
  require every form in rivals { spelling_of(form, grammars).grammar == name }

  claim every problem: Problem {
    has_form_problem(stem, spellings, problem)
      == (problem is :empty_form(of, grammar)
        and of == stem
        and grammar == name
        and keeps(choice, rivals, ""))
  } by {
    word_is_kept(rivals, choice, grammars, name, "")
    if problem is :variant_is_standard(_, _, form) {
      rivals_give(rivals, grammars, name, :listed_variant, form)
    }
  }
}

proof fn problems_add_up(stem: Str, forms: [Form], others: [Form], grammars: Grammars) {
  (a, b) = (spellings_in(forms, grammars), spellings_in(others, grammars))

  require every form in forms {
    every other in others {
      grammars.has(form.grammar) and grammars.has(other.grammar) and form.grammar != other.grammar
    }
  }

  claim every problem: Problem {
    has_form_problem(stem, spellings_in(forms + others, grammars), problem)
      == (has_form_problem(stem, a, problem) or has_form_problem(stem, b, problem))
  }

  prove spellings_in(forms + others, grammars) == a + b
  prove every x in a {
    every y in b { x.grammar != y.grammar }
  }
}

proof fn sorting_keeps_problems(stem: Str, sorted: [Form], forms: [Form], grammars: Grammars) {
  (a, b) = (spellings_in(sorted, grammars), spellings_in(forms, grammars))

  require is_permutation(sorted, forms)

  claim every problem: Problem {
    has_form_problem(stem, a, problem) == has_form_problem(stem, b, problem)
  } by {
    prove (every x in a { b.has(x) }) and every y in b { a.has(y) }
  }
}

// The forms from `start` to `end` are all those of one grammar.
proof fn problems_of_run(
  stem: Str,
  forms: [Form],
  sorted: [Form],
  start: Int,
  end: Int,
  grammars: Grammars,
) {
  require 0 <= start < end <= sorted.size, is_permutation(sorted, forms)
  require every at, form in sorted {
    grammars.has(form.grammar) and (form.grammar == sorted[start].grammar) == (start <= at < end)
  }

  require every form in sorted[..start] {
    every other in sorted[end..] { form.grammar != other.grammar }
  }

  claim every problem: Problem {
    if has_form_problem(stem, spellings_in(sorted[start..end], grammars), problem) {
      has_form_problem(stem, spellings_in(forms, grammars), problem)
    }
  }

  claim if are_sound(stem, spellings_in(sorted[..start], grammars))
      and are_sound(stem, spellings_in(sorted[start..end], grammars)) {
    are_sound(stem, spellings_in(sorted[..end], grammars))
  }

  problems_add_up(stem, sorted[..start], sorted[start..end], grammars)
  problems_add_up(stem, sorted[..end], sorted[end..], grammars)
  sorting_keeps_problems(stem, sorted, forms, grammars)
}
