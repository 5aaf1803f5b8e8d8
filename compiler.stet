// Spells out every form of a lexicon, a stem at a time, and minimizes them into a graph.

import ./builder { Builder }
import ./changes { Speller }
import ./choice { Clash, Form, choose }
import ./gather { endings_of, entries_of, entry_in, forms_of, grammars_of, is_lined_up }
import ./grammars { Grammars }
import ./graph { Graph }
import ./lexicon { Lexicon, Problem }
import ./pairs { Pair, Symbol, variant_bit, word_end }

must not panic

pub data Compiled { graph: Graph, grammars: Grammars, form_count: Int }

pub fn compile(lexicon: Lexicon) -> Compiled fails Problem {
  claim if succeeds {
    every path: List<Pair> {
      if result.graph.has(path) { result.grammars.can_end(path) }
    }
  }

  var speller = Speller.new(lexicon.groups, lexicon.changes)
  entries = entries_of(lexicon)
  grammars = grammars_of(lexicon.tables, entries)
  endings = endings_of(lexicon.tables, grammars)

  var builder = Builder.new(), form_count = 0
  for stem, entry in entries {
    invariant every path: List<Pair> {
      if builder.has(path) { grammars.can_end(path) }
    }

    prove entry == entry_in(entries, stem)
    forms = forms_of(stem, entry, endings, grammars, edit speller, proof_only(lexicon))
    paths = chosen_paths(stem, forms, grammars)
    form_count = form_count.checked_add(paths.size) else fail :too_large
    builder.add(paths) catch _ { fail :too_large }
  }

  graph = builder.finish() catch _ { fail :too_large }
  Compiled { graph, grammars, form_count }
}

// Returns a whole path for each of a stem's forms that belongs in the graph.
fn chosen_paths(stem: Str, take forms: List<Form>, grammars: Grammars) -> List<List<Pair>>
    fails Problem {
  proved require every form in forms { is_lined_up(form, utf8_chars(stem), grammars) }
  claim if succeeds {
    every path in result { grammars.can_end(path) }
  }

  forms.sort_by(form => form.grammar)
  spec sorted = forms

  var paths = List<List<Pair>>(), start = 0
  while start < forms.size {
    invariant 0 <= start <= forms.size
      and forms.size == sorted.size
      and every at in start..forms.size { forms[at] == sorted[at] }
    invariant every path in paths { grammars.can_end(path) }
    decreases forms.size - start

    grammar = forms[start].grammar
    end = start
      + (forms[start..].find_where(form => form.grammar != grammar) else forms.size - start)
    prove forms[start..end] == sorted[start..end]
    add_chosen(stem, edit forms[start..end], grammars, edit paths)
    start = end
  }

  paths
}

// Chooses among the forms of one grammar, and moves the paths of those that are kept.
fn add_chosen(stem: Str, edit rivals: [Form], grammars: Grammars, edit paths: List<List<Pair>>)
    fails Problem {
  proved require rivals.size > 0 and every form in rivals {
    form.grammar == rivals[0].grammar and is_lined_up(form, utf8_chars(stem), grammars)
  }

  proved require every path in paths { grammars.can_end(path) }
  claim if succeeds {
    every path in paths { grammars.can_end(path) }
  }

  grammar = rivals[0].grammar
  name = grammars.name_of(grammar)
  choice = choose(rivals) catch clash { fail problem_of(clash, stem, name, rivals) }
  prove choice.standard < rivals.size
    and every at in choice.variants { at < rivals.size and at != choice.standard }
  paths.push(whole_path(edit rivals[choice.standard], grammar) else fail :empty_form(stem, name))
  for done, at in choice.variants {
    invariant every path in paths { grammars.can_end(path) }
    invariant rivals.size == old rivals.size
    invariant every later in done..choice.variants.size {
      rivals[choice.variants[later]] == (old rivals)[choice.variants[later]]
    }

    paths.push(whole_path(edit rivals[at], grammar | variant_bit) else fail :empty_form(stem, name))
  }
}

// Takes the form's path, and ends it with this symbol. It returns none if the form has no letters.
fn whole_path(edit form: Form, last: Symbol) -> List<Pair>? {
  claim if result is some(path) {
    path == old form.path + [Pair { analysis: last, written: word_end }]
  }

  if form.spelling.is_empty() { return none }
  form.path.push(Pair { analysis: last, written: word_end })
  form.path.take()
}

fn problem_of(clash: Clash, stem: Str, grammar: Str, forms: [Form]) -> Problem {
  proved require if clash is :two_standard_forms(first, second) {
    first < forms.size and second < forms.size
  }

  proved require if clash is :variant_is_standard(at) { at < forms.size }

  match clash {
    :nothing_regular => :no_regular_form(stem, grammar)
    :two_standard_forms(first, second) =>
      :two_standard_forms(stem, grammar, forms[first].spelling, forms[second].spelling)
    :variant_is_standard(at) => :variant_is_standard(stem, grammar, forms[at].spelling)
  }
}
