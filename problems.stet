// Says when a lexicon really has each Problem. None of these functions is compiled.

import ./lexicon { AfterRow, Change, Group, Lexicon, Piece, Problem, Stem, Table }
import ./meaning {
  Spelling, gives, is_joined, is_kept, is_missing, listed_of, is_singled_out, rows_named,
  spellings_of, stems_of, takes, unstacked,
}

// `too_large` is left out, since it depends on how the graph is built.
pub spec fn has_problem(lexicon: Lexicon, problem: Problem) -> Bool {
  has_spelling_problem(lexicon.groups, lexicon.changes, problem)
    or has_table_problem(lexicon.tables, problem)
    or has_line_problem(lexicon, problem)
    or (problem is :table_loop(names) and is_loop(lexicon.after_rows, names))
    or any stem: Text {
      has_stem_problem(lexicon, stem, problem)
        or has_missing_problem(lexicon, stem, problem)
        or any grammar: Text { has_grammar_problem(lexicon, stem, grammar, problem) }
    }
}

pub spec fn has_grammar_problem(
  lexicon: Lexicon,
  stem: Str,
  grammar: Str,
  problem: Problem,
) -> Bool {
  spellings = spellings_of(lexicon, stem, grammar)
  has_form_problem(stem, spellings, problem)
    or (problem is :unknown_earlier_form(of, named)
      and of == stem
      and named == grammar
      and is_singled_out(lexicon, stem, grammar)
      and spellings.is_empty())
}

pub spec fn has_table_problem(tables: [Table], problem: Problem) -> Bool {
  problem is :repeated_table(name) and any j in 0..tables.size {
    any i in 0..j { tables[i].name == name and tables[j].name == name }
  }
}

pub spec fn has_stem_problem(lexicon: Lexicon, stem: Str, problem: Problem) -> Bool {
  (any stem_line in stems_of(lexicon, stem) {
    has_stem_line_problem(lexicon.tables, stem_line, problem)
  })
    or (stem == ""
      and any listed in listed_of(lexicon, stem) { problem == :empty_stem(listed.1.form) })
}

pub spec fn has_stem_line_problem(tables: [Table], stem_line: Stem, problem: Problem) -> Bool {
  match problem {
    :unknown_table(stem, name) => stem_line.text == stem
      and stem_line.table_name == name
      and every each_table in tables { each_table.name != name }
    :empty_table(stem, name) => stem_line.text == stem
      and stem_line.table_name == name
      and rows_named(tables, name).is_empty()
      and any each_table in tables { each_table.name == name }
    :empty_stem(name) =>
      stem_line.table_name == name and (stem_line.text == "" or stem_line.variants.has(""))
    else => false
  }
}

pub spec fn has_form_problem(stem: Str, spellings: [Spelling], problem: Problem) -> Bool {
  match problem {
    :empty_form(of, grammar) => of == stem
      and (is_kept(spellings, grammar, [], false) or is_kept(spellings, grammar, [], true))
    :no_regular_form(of, grammar) => of == stem
      and (any spelling in spellings { spelling.grammar == grammar })
      and not any spelling in spellings {
        spelling.grammar == grammar and spelling.origin == :regular
      }
    :two_standard_forms(of, grammar, first, second) => of == stem
      and first != second
      and is_kept(spellings, grammar, utf8_chars(first), false)
      and is_kept(spellings, grammar, utf8_chars(second), false)
    :variant_is_standard(of, grammar, form) => of == stem
      and is_kept(spellings, grammar, utf8_chars(form), false)
      and gives(spellings, grammar, :listed_variant, utf8_chars(form))
    else => false
  }
}

pub spec fn has_spelling_problem(groups: [Group], changes: [Change], problem: Problem) -> Bool {
  match problem {
    :repeated_group(name) => groups.count(group => group.name == name) > 1
    :empty_member(name) => any group in groups { group.name == name and group.members.has("") }
    else => any at, change in changes { has_change_problem(groups, change, at + 1, problem) }
  }
}

pub spec fn has_change_problem(
  groups: [Group],
  change: Change,
  number: Int,
  problem: Problem,
) -> Bool {
  searched = change.left + change.from + change.right
  match problem {
    :unknown_group(at, name) => at == number and is_unknown(groups, searched + change.to, name)
    :unclear_copy(at, name) => at == number
      and change.to.has(:group(name))
      and searched.count(piece => piece == :group(name)) != 1
    :misplaced_edge(at) => at == number and has_misplaced_edge(change)
    else => false
  }
}

pub spec fn is_unknown(groups: [Group], pieces: [Piece], name: Text) -> Bool {
  pieces.has(:group(name)) and every group in groups { group.name != name }
}

pub spec fn has_misplaced_edge(change: Change) -> Bool {
  change.from.has(:edge)
    or change.to.has(:edge)
    or (any at in 1..change.left.size { change.left[at] is :edge })
    or any at in 0..change.right.size - 1 { change.right[at] is :edge }
}

pub spec fn has_line_problem(lexicon: Lexicon, problem: Problem) -> Bool {
  tables = lexicon.tables
  match problem {
    :unknown_next_table(name) => is_next_table(lexicon, name) and not has_table(tables, name)
    :empty_next_table(name) => is_next_table(lexicon, name)
      and has_table(tables, name)
      and rows_named(tables, name).is_empty()
    :unknown_earlier_table(name) => not has_table(tables, name)
      and any line in lexicon.after_rows { line.table_name == name }
    :unknown_earlier_row(name, grammar) => has_table(tables, name)
      and (any line in lexicon.after_rows { line.table_name == name and line.grammar == grammar })
      and every row in rows_named(tables, name) { row.grammar != grammar }
    else => false
  }
}

pub spec fn has_table(tables: [Table], name: Str) -> Bool {
  any each_table in tables { each_table.name == name }
}

pub spec fn is_next_table(lexicon: Lexicon, name: Str) -> Bool {
  (any line in lexicon.after_rows { line.next_table == name })
    or any line in lexicon.after_forms { line.next_table == name }
}

pub spec fn leads_to(lines: [AfterRow], from: Str, to: Str) -> Bool {
  any line in lines { line.table_name == from and line.next_table == to }
}

pub spec fn is_loop(lines: [AfterRow], names: [Text]) -> Bool {
  names.size > 0
    and (every at in 1..names.size { leads_to(lines, names[at - 1], names[at]) })
    and leads_to(lines, names[names.size - 1], names[0])
}

pub spec fn has_missing_problem(lexicon: Lexicon, stem: Str, problem: Problem) -> Bool {
  match problem {
    :unknown_missing_form(of, grammar) =>
      of == stem and is_missing(lexicon, stem, grammar) and not would_give(lexicon, stem, grammar)
    :listed_missing_form(of, grammar) =>
      of == stem and is_missing(lexicon, stem, grammar) and is_listed(lexicon, stem, grammar)
    :all_forms_missing(of) => of == stem
      and not unstacked(lexicon, stem).is_empty()
      and every spelling in unstacked(lexicon, stem) { is_missing(lexicon, stem, spelling.grammar) }
    else => false
  }
}

// Whether a table gives the stem this form, if it isn't missing. A missing form takes no tables, so
// none gives what would be stacked on it.
pub spec fn would_give(lexicon: Lexicon, stem: Str, grammar: Str) -> Bool {
  (any stem_line in stems_of(lexicon, stem) {
    any row in rows_named(lexicon.tables, stem_line.table_name) { row.grammar == grammar }
  })
    or any earlier: Text {
      any name: Text {
        takes(lexicon, stem, earlier, name) and any row in rows_named(lexicon.tables, name) {
          is_joined(earlier, row.grammar, grammar)
        }
      }
    }
}

pub spec fn is_listed(lexicon: Lexicon, stem: Str, grammar: Str) -> Bool {
  is_singled_out(lexicon, stem, grammar)
    or any listed in listed_of(lexicon, stem) { listed.1.grammar == grammar }
}
