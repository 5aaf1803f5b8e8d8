part of followers

spec fn are_row_grammars(rows: RowGrammars, tables: [Table]) -> Bool {
  (every name: Text { rows.has(name) == has_table(tables, name) })
    and every name, grammars in rows { are_grammars_of(grammars, rows_named(tables, name)) }
}

spec fn are_grammars_of(grammars: Set<Text>, rows: [Row]) -> Bool {
  grammars.is_empty() == rows.is_empty() and every grammar: Text {
    grammars.has(grammar) == any row in rows { row.grammar == grammar }
  }
}

spec fn is_true(lexicon: Lexicon, stem: Str, link: Link) -> Bool {
  takes(lexicon, stem, link.grammar, link.next_table)
}

// The form takes no tables from its rows.
spec fn is_set_apart(lexicon: Lexicon, stem: Str, grammar: Str) -> Bool {
  is_singled_out(lexicon, stem, grammar) or is_missing(lexicon, stem, grammar)
}

// The grammar is a row's own, or that of the form which the row stacks on an earlier one.
spec fn is_whole_grammar(earlier: Str?, last: Str, grammar: Str) -> Bool {
  if earlier is some(first) { is_joined(first, last, grammar) } else { grammar == last }
}

// The link is one that this table's rows make, on the stem or on an earlier form.
spec fn is_from(lexicon: Lexicon, stem: Str, earlier: Str?, name: Str, link: Link) -> Bool {
  not is_set_apart(lexicon, stem, link.grammar) and any line in lexicon.after_rows {
    line.table_name == name
      and line.next_table == link.next_table
      and is_whole_grammar(earlier, line.grammar, link.grammar)
  }
}

// The link doesn't depend on another.
spec fn is_first(lexicon: Lexicon, stem: Str, link: Link) -> Bool {
  (any line in after_forms_of(lexicon, stem) {
    line.grammar == link.grammar and line.next_table == link.next_table
  })
    or any stem_line in stems_of(lexicon, stem) {
      is_from(lexicon, stem, none, stem_line.table_name, link)
    }
}

spec fn follows(lexicon: Lexicon, stem: Str, earlier: Link, link: Link) -> Bool {
  is_from(lexicon, stem, earlier.grammar, earlier.next_table, link)
}

spec fn is_in(taken: Taken, link: Link) -> Bool { has_link(taken, link.grammar, link.next_table) }

// What has been taken is true. All that follows from it has been taken too, or is waiting.
spec fn is_closed(lexicon: Lexicon, stem: Str, taken: Taken, waiting: [Link]) -> Bool {
  (every link: Link {
    if is_in(taken, link) or waiting.has(link) { is_true(lexicon, stem, link) }
  })
    and (every link: Link {
      if is_first(lexicon, stem, link) { is_in(taken, link) or waiting.has(link) }
    })
    and every earlier: Link {
      every link: Link {
        if is_in(taken, earlier) and follows(lexicon, stem, earlier, link) {
          is_in(taken, link) or waiting.has(link)
        }
      }
    }
}

proof fn first_links_are_true(lexicon: Lexicon, stem: Str) {
  require has_no_missing_link(lexicon, stem)
  claim every link: Link {
    if is_first(lexicon, stem, link) { is_true(lexicon, stem, link) }
  }
}

proof fn later_links_are_true(lexicon: Lexicon, stem: Str, earlier: Link) {
  require is_true(lexicon, stem, earlier)
  claim every link: Link {
    if follows(lexicon, stem, earlier, link) { is_true(lexicon, stem, link) }
  }
}

proof fn true_links_are_taken(lexicon: Lexicon, stem: Str, taken: Taken, waiting: [Link]) {
  require is_closed(lexicon, stem, taken, waiting), waiting.is_empty()
  claim every grammar: Text {
    every name: Text {
      has_link(taken, grammar, name) == takes(lexicon, stem, grammar, name)
    }
  } by {
    true_link_is_taken(lexicon, stem, taken, grammar, name)
  }
}

proof fn true_link_is_taken(lexicon: Lexicon, stem: Str, taken: Taken, grammar: Text, name: Text) {
  require is_closed(lexicon, stem, taken, [])
  require grammar.size <= Size.max_items(), name.size <= Size.max_items()
  decreases grammar.size
  claim has_link(taken, grammar, name) == takes(lexicon, stem, grammar, name)

  link = Link { grammar, next_table: name }
  prove every line in lexicon.after_rows {
    every earlier: Text {
      if line.next_table == name
          and not is_set_apart(lexicon, stem, grammar)
          and is_joined(earlier, line.grammar, grammar)
          and takes(lexicon, stem, earlier, line.table_name) {
        is_in(taken, link)
      }
    }
  } by {
    true_link_is_taken(lexicon, stem, taken, earlier, line.table_name)
  }
}
