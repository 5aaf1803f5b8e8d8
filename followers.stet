// Checks the lines that let endings follow other endings, and finds the tables that each form
// takes.

import ./entries { Entry, is_entry_of }
import ./grammars { stacked_grammar }
import ./lexicon { AfterRow, Lexicon, Problem, Row, Table }
import ./loops { ends_within }
import ./meaning {
  after_forms_of, is_joined, is_missing, is_singled_out, rows_named, stems_of, takes,
}
import ./problems { has_line_problem, has_table, has_table_problem }

must not panic

part proofs/followers

// Fails if a line names a table or a row that isn't there.
pub fn check_names(lexicon: Lexicon) fails Problem {
  proved require every problem: Problem { not has_table_problem(lexicon.tables, problem) }
  claim if fails problem { has_line_problem(lexicon, problem) }
  claim if succeeds {
    every problem: Problem { not has_line_problem(lexicon, problem) }
  }

  if lexicon.after_rows.is_empty() and lexicon.after_forms.is_empty() { return }

  rows = row_grammars(lexicon.tables)
  for line in lexicon.after_rows {
    check_next_table(line.next_table, rows)
    grammars = rows.get(line.table_name) else fail :unknown_earlier_table(line.table_name)
    if not grammars.has(line.grammar) { fail :unknown_earlier_row(line.table_name, line.grammar) }
  }

  for line in lexicon.after_forms { check_next_table(line.next_table, rows) }
}

// The grammars of each table's rows, by its name.
type RowGrammars = Map<Text, Set<Text>>

fn row_grammars(tables: [Table]) -> RowGrammars {
  proved require every problem: Problem { not has_table_problem(tables, problem) }
  claim are_row_grammars(result, tables)

  var rows = Map<Text, Set<Text>>()
  for source in tables {
    invariant every name, grammars in rows { are_grammars_of(grammars, rows_named(tables, name)) }

    prove not has_table_problem(tables, :repeated_table(source.name))
    rows[source.name] = Set.of(source.rows.map(row => row.grammar))
  }

  rows
}

fn check_next_table(name: Str, rows: RowGrammars) fails Problem {
  grammars = rows.get(name) else fail :unknown_next_table(name)
  if grammars.is_empty() { fail :empty_next_table(name) }
}

// The @after-rows lines about each table's rows. A line that's repeated is there once.
pub type Followers = Map<Text, Set<AfterRow>>

pub spec fn are_followers_of(followers: Followers, lines: [AfterRow]) -> Bool {
  (every line in lines {
    followers.get(line.table_name) is some(own) and own.has(line)
  })
    and every name, own in followers {
      every line in own { line.table_name == name and lines.has(line) }
    }
}

pub fn followers_of(lines: [AfterRow]) -> Followers {
  claim are_followers_of(result, lines)

  var followers = Map<Text, Set<AfterRow>>()
  for at, line in lines {
    invariant are_followers_of(followers, lines[..at])

    followers.get_or_insert(line.table_name, Set()).add(line)
  }

  followers
}

// The tables whose endings a stem's forms take, by grammar. A form that takes none is left out.
pub type Taken = Map<Text, Set<Text>>

pub spec fn has_link(taken: Taken, grammar: Str, name: Str) -> Bool {
  taken.get(grammar) is some(names) and names.has(name)
}

pub spec fn is_taken_by(taken: Taken, lexicon: Lexicon, stem: Str) -> Bool {
  (every _, names in taken {
    any name: Text { names.has(name) }
  })
    and every grammar: Text {
      every name: Text {
        has_link(taken, grammar, name) == takes(lexicon, stem, grammar, name)
      }
    }
}

// None of the stem's @after-forms lines is about a missing form.
pub spec fn has_no_missing_link(lexicon: Lexicon, stem: Str) -> Bool {
  every line in lexicon.after_forms {
    if line.stem == stem { not is_missing(lexicon, stem, line.grammar) }
  }
}

// The form that has this grammar takes this table's endings.
data Link { grammar: Text, next_table: Text }

// This doesn't depend on how any form is spelled. Each pass follows the links one table further.
pub fn tables_taken(
  entry: Entry,
  followers: Followers,
  lexicon: Lexicon,
  _stem: ProofOnly<Text>,
) -> Taken {
  spec lines = lexicon.after_rows

  proved require is_entry_of(entry, lexicon, _stem) and are_followers_of(followers, lines)
  proved require every name: Text { ends_within(lines, name, lines.size) }
  proved require _stem.size <= Size.max_items() and has_no_missing_link(lexicon, _stem)
  claim is_taken_by(result, lexicon, _stem)

  set_apart = Set.of(entry.after_forms.map(line => line.grammar)).union(entry.missing)
  prove every grammar: Text {
    set_apart.has(grammar) == is_set_apart(lexicon, _stem, grammar)
  }

  var links =
    entry.after_forms.map(line => Link { grammar: line.grammar, next_table: line.next_table })
  for at, stem_line in entry.stems {
    invariant every link: Link {
      links.has(link)
        == ((any line in entry.after_forms {
          line.grammar == link.grammar and line.next_table == link.next_table
        })
          or any done in entry.stems[..at] { is_from(lexicon, _stem, none, done.table_name, link) })
    }

    links.append(
      links_from(
        none,
        stem_line.table_name,
        followers,
        set_apart,
        proof_only(lexicon),
        proof_only(_stem),
      )
    )
  }

  prove every link: Link { links.has(link) == is_first(lexicon, _stem, link) }
  proof first_links_are_true(lexicon, _stem)
  var taken = Map<Text, Set<Text>>()

  // Since the lines have no loop, no chain of them uses one twice.
  for pass in 0..lexicon.after_rows.size + 1 {
    invariant is_closed(lexicon, _stem, taken, links)
    invariant every _, names in taken {
      any name: Text { names.has(name) }
    }

    invariant every link in links {
      pass <= lines.size and ends_within(lines, link.next_table, lines.size - pass)
    }

    if links.is_empty() { break }
    var later = List<Link>()
    for at, link in links {
      invariant is_closed(lexicon, _stem, taken, links[at..] + later)
      invariant every _, names in taken {
        any name: Text { names.has(name) }
      }

      invariant every next in later {
        pass < lines.size and ends_within(lines, next.next_table, lines.size - pass - 1)
      }

      prove is_true(lexicon, _stem, link)
      proof later_links_are_true(lexicon, _stem, link)
      prove pass <= lines.size and ends_within(lines, link.next_table, lines.size - pass)
      prove every next: Link {
        if follows(lexicon, _stem, link, next) {
          pass < lines.size and ends_within(lines, next.next_table, lines.size - pass - 1)
        }
      }

      if taken.get_or_insert(link.grammar, Set()).add(link.next_table) {
        more = links_from(
          link.grammar,
          link.next_table,
          followers,
          set_apart,
          proof_only(lexicon),
          proof_only(_stem),
        )
        prove every next: Link { more.has(next) == follows(lexicon, _stem, link, next) }
        prove every next in more {
          pass < lines.size and ends_within(lines, next.next_table, lines.size - pass - 1)
        } by {
          prove follows(lexicon, _stem, link, next)
        }

        later.append(more)
      }
    }

    links = later
  }

  prove if links.size > 0 { links.has(links[0]) }
  proof true_links_are_taken(lexicon, _stem, taken, links)
  taken
}

// Returns the links of the forms that a table gives the stem, or stacks on an earlier form. One
// that's missing, or has @after-forms lines, gets none from its row.
fn links_from(
  earlier: Str?,
  name: Str,
  followers: Followers,
  set_apart: Set<Text>,
  _lexicon: ProofOnly<Lexicon>,
  _stem: ProofOnly<Text>,
) -> List<Link> {
  proved require are_followers_of(followers, _lexicon.after_rows)
  proved require every grammar: Text {
    set_apart.has(grammar) == is_set_apart(_lexicon, _stem, grammar)
  }

  claim every link: Link {
    result.has(link) == is_from(_lexicon, _stem, earlier, name, link)
  }

  lines = followers.get(name) else return []
  var links = List<Link>()
  for line in lines {
    invariant every link: Link {
      links.has(link)
        == (not set_apart.has(link.grammar) and any done in lines {
          not _rest.has(done)
            and done.next_table == link.next_table
            and is_whole_grammar(earlier, done.grammar, link.grammar)
        })
    }

    grammar = if earlier is some(first) {
      stacked_grammar(first, line.grammar)
    } else {
      copy line.grammar
    }

    if not set_apart.has(grammar) { links.push(Link { grammar, next_table: line.next_table }) }
  }

  links
}
