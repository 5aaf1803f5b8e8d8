// Spells out every form of a lexicon, a stem at a time, and minimizes them into a graph.

import ./builder { Builder }
import ./changes { Speller }
import ./choice {
  Choice, Clash, Form, Origin, choose, has_clash, has_no_repeats, is_standard, is_variant, keeps,
}
import ./endings { Endings, are_endings_of, endings_of }
import ./entries {
  Entry, are_missing_of, check_stem, entries_of, entry_in, is_entry_of, knows_entry,
}
import ./followers {
  Followers, Taken, are_followers_of, check_names, followers_of, has_link, has_no_missing_link,
  is_taken_by, tables_taken,
}
import ./further {
  Further, Stacking, are_further_of, as_table, cells_in, has_each_earlier, has_endings, is_after,
  is_for_cell, is_stacking_of, stacking_of, takes_cell,
}
import ./grammars { Grammars }
import ./graph { Arc, Graph }
import ./inflect {
  Base, Source, are_forms_for, have_letters, is_lined_up, is_speller_of, spelling_of, spellings_on,
  table_forms, unstacked_forms,
}
import ./lexicon { Lexicon, Problem }
import ./loops { ends_within, refuse_loops }
import ./meaning {
  Cell, Pairing, Spelling, cells_have_rows_grammars, cells_of, form_makes, gives, has_pairing,
  is_accepted, is_built_on, is_joined, is_kept, is_made_by, is_missing, is_only_standard,
  is_settled, is_singled_out, row_is_given, rows_named, spelling_is_found, spellings_of,
  stacked_row_is_given, standard_origin, stems_of, table_spellings, takes, unstacked,
}
import ./order { add_stem_grammars, knows_stacked, unstacked_grammars }
import ./pairs {
  Pair, Symbol, analysis_side, first_grammar, letters_on, symbols_in, symbols_of, variant_bit,
  word_end, written_side,
}
import ./problems {
  has_form_problem, has_grammar_problem, has_line_problem, has_missing_problem, has_problem,
  has_stem_problem, is_listed, would_give,
}
import ./smallest { graph_is_smallest, is_smallest }
import ./ways { path_count, paths_are_counted, spells }

must not panic

part missing, stacking, proofs/compiler, proofs/missing, proofs/stacking

pub data Compiled { graph: Graph, grammars: Grammars, form_count: Int }

// How many paths of a graph pair this word with this reading.
pub spec fn pairing_count(states: [List<Arc>], grammars: Grammars, pairing: Pairing) -> Int {
  claim result >= 0

  end = grammars.end_of(pairing.reading) else return 0
  path_count(
    states,
    utf8_chars(pairing.reading.stem) + [end],
    utf8_chars(pairing.word) + [word_end],
  )
}

pub fn compile(lexicon: Lexicon) -> Compiled fails Problem {
  claim if succeeds {
    every path: List<Pair> {
      if result.graph.has(path) { result.grammars.can_end(path) }
    }
  }

  claim if succeeds {
    every pairing: Pairing {
      pairing_count(result.graph.states, result.grammars, pairing)
        == Int(has_pairing(lexicon, pairing))
    }
  }

  claim if succeeds {
    every stem: Text {
      every grammar: Text { is_settled(spellings_of(lexicon, stem, grammar)) }
    }
  }

  claim if succeeds { is_smallest(result.graph.states) }
  claim if fails problem { problem == :too_large or has_problem(lexicon, problem) }
  claim if succeeds {
    every problem: Problem { not has_problem(lexicon, problem) }
  }

  var speller = Speller.new(lexicon.groups, lexicon.changes)
  entries = entries_of(lexicon)
  var grammars = unstacked_grammars(lexicon.tables, entries)
  endings = endings_of(lexicon.tables, grammars)
  check_names(lexicon)
  refuse_loops(lexicon.after_rows)
  followers = followers_of(lexicon.after_rows)

  prove every other: Text { entries.has(other) or is_absent(lexicon, other) } by {
    if not entries.has(other) { stem_is_absent(lexicon, other) }
  }

  var builder = Builder.new(), form_count = 0
  spec var added = List<List<Pair>>()
  for stem, entry in entries {
    invariant every path: List<Pair> { builder.has(path) == added.has(path) }
    invariant every path in added { path.size <= Size.max_items() }
    invariant every pairing: Pairing {
      count_in(added, grammars, pairing)
        == Int(not _rest.has(pairing.reading.stem) and has_pairing(lexicon, pairing))
    }

    invariant every other: Text { _rest.has(other) or is_sound_stem(lexicon, other) }
    invariant every path in added { grammars.can_end(path) }
    invariant are_endings_of(endings, lexicon.tables, grammars) and is_speller_of(speller, lexicon)

    prove entry == entry_in(entries, stem)
    stacking = checked_stacking(stem, entry, followers, endings, grammars, lexicon)
    spec before = grammars
    add_stem_grammars(edit grammars, stacking, entry)
    proof growth_keeps_endings(endings, lexicon, before, grammars)
    proof growth_keeps_paths(added, before, grammars)
    paths = paths_of(stem, entry, stacking, endings, grammars, edit speller, proof_only(lexicon))
    form_count = form_count.checked_add(paths.size) else fail :too_large
    spec added += paths
    builder.add(paths) catch _ { fail :too_large }
  }

  graph = builder.finish() catch _ { fail :too_large }
  prove every pairing: Pairing {
    pairing_count(graph.states, grammars, pairing) == Int(has_pairing(lexicon, pairing))
  } by {
    if grammars.end_of(pairing.reading) is some(end) {
      prove count_in(added, grammars, pairing) <= 1
      paths_are_counted(
        graph.states,
        added,
        utf8_chars(pairing.reading.stem) + [end],
        utf8_chars(pairing.word) + [word_end],
      )
    }
  }

  proof graph_is_smallest(graph.states)
  Compiled { graph, grammars, form_count }
}

// Checks a stem's lines, as far as that takes no spelling, and returns what's stacked on its forms.
fn checked_stacking(
  stem: Str,
  entry: Entry,
  followers: Followers,
  endings: Endings,
  grammars: Grammars,
  lexicon: Lexicon,
) -> Stacking fails Problem {
  from endings

  spec lines = lexicon.after_rows

  proved require is_entry_of(entry, lexicon, stem)
    and are_endings_of(endings, lexicon.tables, grammars)
  proved require are_followers_of(followers, lines)
    and every name: Text { ends_within(lines, name, lines.size) }
  proved require every problem: Problem { not has_line_problem(lexicon, problem) }
  claim if succeeds {
    is_left_to_stack(result, lexicon, stem) and has_sound_lines(lexicon, stem)
  }

  claim if succeeds {
    every stem_line in entry.stems { endings.has(stem_line.table_name) }
  }

  claim if fails problem { has_problem(lexicon, problem) }

  refuse_listed_missing(stem, entry, proof_only(lexicon))
  check_stem(stem, entry, endings, proof_only(grammars), proof_only(lexicon))
  taken = tables_taken(entry, followers, lexicon, proof_only(stem))
  proof taken_tables_exist(taken, lexicon, stem, endings, grammars)
  var stacking = stacking_of(taken, endings, grammars, proof_only(lexicon), proof_only(stem))
  refuse_unknown_missing(stem, entry, stacking, endings, grammars, proof_only(lexicon))
  drop_missing_endings(edit stacking, entry.missing, proof_only(lexicon), proof_only(stem))
  stacking
}

// Returns a whole path for each word and reading that the lexicon gives one stem.
fn paths_of(
  stem: Str,
  entry: Entry,
  stacking: Stacking,
  endings: Endings,
  grammars: Grammars,
  edit speller: Speller,
  _lexicon: ProofOnly<Lexicon>,
) -> List<List<Pair>> fails Problem {
  proved require is_entry_of(entry, _lexicon, stem) and knows_entry(grammars, entry)
  proved require is_left_to_stack(stacking, _lexicon, stem) and knows_stacked(grammars, stacking)
  proved require (every stem_line in entry.stems { endings.has(stem_line.table_name) })
    and are_endings_of(endings, _lexicon.tables, grammars)
  proved require is_speller_of(speller, _lexicon) and has_sound_lines(_lexicon, stem)
  proved require every problem: Problem { not has_line_problem(_lexicon, problem) }
  claim is_speller_of(speller, _lexicon)
  claim if succeeds {
    is_sound_stem(_lexicon, stem) and every path in result { grammars.can_end(path) }
  }

  claim if succeeds {
    every pairing: Pairing {
      count_in(result, grammars, pairing)
        == Int(pairing.reading.stem == stem and has_pairing(_lexicon, pairing))
    }
  }

  claim if fails problem { problem == :too_large or has_problem(_lexicon, problem) }

  var forms = unstacked_forms(stem, entry, endings, grammars, edit speller, proof_only(_lexicon))
  drop_missing_forms(stem, edit forms, entry.missing, grammars, proof_only(_lexicon))
  add_stacked(stem, edit forms, stacking, grammars, edit speller, proof_only(_lexicon))
  spec spellings = spellings_in(forms, grammars)
  proof problem_is_the_lexicons(spellings, _lexicon, stem)
  paths = chosen_paths(stem, forms, grammars)
  proof paths_are_the_lexicons(paths, spellings, _lexicon, stem, grammars)
  paths
}

// Returns a whole path for each of a stem's forms that belongs in the graph.
fn chosen_paths(stem: Str, take forms: List<Form>, grammars: Grammars) -> List<List<Pair>>
    fails Problem {
  proved require every form in forms { is_lined_up(form, utf8_chars(stem), grammars) }
  claim if succeeds {
    every path in result { grammars.can_end(path) }
  }

  claim if succeeds {
    are_paths_for(result, stem, spellings_in(old forms, grammars), grammars)
  }

  claim if fails problem {
    has_form_problem(stem, spellings_in(old forms, grammars), problem)
  }

  claim if succeeds { are_sound(stem, spellings_in(old forms, grammars)) }

  forms.sort_by(form => form.grammar)
  spec sorted = forms

  var paths = List<List<Pair>>(), start = 0
  while start < forms.size {
    invariant 0 <= start <= forms.size
      and forms.size == sorted.size
      and every at in start..forms.size { forms[at] == sorted[at] }
    invariant start == 0 or start == forms.size or sorted[start - 1].grammar < sorted[start].grammar
    invariant are_sound(stem, spellings_in(sorted[..start], grammars))
    decreases forms.size - start

    grammar = forms[start].grammar
    end = start
      + (forms[start..].find_where(form => form.grammar != grammar) else forms.size - start)
    spec before = paths
    proof problems_of_run(stem, old forms, sorted, start, end, grammars)
    add_chosen(stem, edit forms[start..end], grammars, edit paths)
    proof grammar_added(
      before,
      paths[before.size..],
      stem,
      sorted[..start],
      sorted[start..end],
      grammars,
    )
    start = end
  }

  proof sorting_keeps_problems(stem, sorted, old forms, grammars)
  proof order_is_ignored(paths, stem, sorted, old forms, grammars)
  paths
}

// Chooses among the forms of one grammar, and moves the paths of those that are kept.
fn add_chosen(stem: Str, edit rivals: [Form], grammars: Grammars, edit paths: List<List<Pair>>)
    fails Problem {
  proved require rivals.size > 0 and every form in rivals {
    form.grammar == rivals[0].grammar and is_lined_up(form, utf8_chars(stem), grammars)
  }

  proved require every path in paths { grammars.can_end(path) }
  claim if succeeds {
    every path in paths { grammars.can_end(path) }
  }

  claim if succeeds {
    (old paths).is_prefix_of(paths)
      and are_paths_for(paths[old paths.size..], stem, spellings_in(old rivals, grammars), grammars)
  }

  claim if fails problem {
    has_form_problem(stem, spellings_in(old rivals, grammars), problem)
  }

  claim if succeeds { are_sound(stem, spellings_in(old rivals, grammars)) }

  grammar = rivals[0].grammar
  name = grammars.name_of(grammar)
  choice = choose(rivals) catch clash { fail problem_of(clash, stem, name, rivals) }
  proof empty_form_is_the_only_problem(stem, rivals, choice, grammars, name)
  prove choice.standard < rivals.size
    and every at in choice.variants { at < rivals.size and at != choice.standard }
  paths.push(whole_path(edit rivals[choice.standard], grammar) else fail :empty_form(stem, name))
  for done, at in choice.variants {
    invariant paths == old paths + chosen(old rivals, choice.standard, choice.variants[..done])
    invariant every later in done..choice.variants.size {
      rivals[choice.variants[later]] == (old rivals)[choice.variants[later]]
    }

    invariant every earlier in choice.variants[..done] { (old rivals)[earlier].spelling != "" }

    paths.push(whole_path(edit rivals[at], grammar | variant_bit) else fail :empty_form(stem, name))
  }

  proof choice_is_kept(stem, old rivals, choice, grammars)
}

// Takes the form's path, and ends it with this symbol. It returns none if the form has no letters.
fn whole_path(edit form: Form, last: Symbol) -> List<Pair>? {
  claim (result is none) == (old form.spelling == "")
  claim if result is some(path) {
    path == old form.path + [Pair { analysis: last, written: word_end }]
  }

  if form.spelling.is_empty() { return none }
  form.path.push(Pair { analysis: last, written: word_end })
  form.path.take()
}

fn problem_of(clash: Clash, stem: Str, grammar: Str, forms: [Form]) -> Problem {
  proved require has_clash(forms, clash)

  match clash {
    :nothing_regular => :no_regular_form(stem, grammar)
    :two_standard_forms(first, second) =>
      :two_standard_forms(stem, grammar, forms[first].spelling, forms[second].spelling)
    :variant_is_standard(at) => :variant_is_standard(stem, grammar, forms[at].spelling)
  }
}
