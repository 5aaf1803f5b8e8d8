// Checks the lines that let endings follow other endings, and finds the tables that each form
// takes.

import ./gather { Entry }
import ./lexicon { AfterRow, Lexicon, Problem, Table }

must not panic

// Fails if a line names a table or a row that isn't there.
pub fn check_names(lexicon: Lexicon) fails Problem {
  if lexicon.after_rows.is_empty() and lexicon.after_forms.is_empty() { return }

  rows = row_grammars(lexicon.tables)
  for line in lexicon.after_rows {
    check_next_table(line.next_table, rows)
    grammars = rows.get(line.table_name) else fail :unknown_earlier_table(line.table_name)
    if not grammars.has(line.grammar) { fail :unknown_earlier_row(line.table_name, line.grammar) }
  }

  for line in lexicon.after_forms { check_next_table(line.next_table, rows) }
}

// The grammars of each table's rows, by its name.
type RowGrammars = Map<Text, Set<Text>>

fn row_grammars(tables: [Table]) -> RowGrammars {
  var rows = Map<Text, Set<Text>>()
  for source in tables {
    rows[source.name] = Set.of(source.rows.map(row => row.grammar))
  }

  rows
}

fn check_next_table(name: Str, rows: RowGrammars) fails Problem {
  grammars = rows.get(name) else fail :unknown_next_table(name)
  if grammars.is_empty() { fail :empty_next_table(name) }
}

// The @after-rows lines about each table's rows. A line that's repeated is there once.
pub type Followers = Map<Text, Set<AfterRow>>

pub fn followers_of(lines: [AfterRow]) -> Followers {
  var followers = Map<Text, Set<AfterRow>>()
  for line in lines { followers.get_or_insert(line.table_name, Set()).add(line) }
  followers
}

// The tables whose endings a stem's forms take, by grammar. A form that takes none is left out.
pub type Taken = Map<Text, Set<Text>>

// The form that has this grammar takes this table's endings.
data Link { grammar: Text, next_table: Text }

// This doesn't depend on how any form is spelled. Each pass follows the links one table further.
pub fn tables_taken(entry: Entry, followers: Followers) -> Taken {
  singled_out = Set.of(entry.after_forms.map(line => line.grammar))
  var links =
    entry.after_forms.map(line => Link { grammar: line.grammar, next_table: line.next_table })
  for stem in entry.stems {
    links.append(links_from("", stem.table_name, followers, singled_out))
  }

  var taken = Map<Text, Set<Text>>()
  while not links.is_empty() {
    var later = List<Link>()
    for link in links {
      if taken.get_or_insert(link.grammar, Set()).add(link.next_table) {
        later.append(links_from("{link.grammar} ", link.next_table, followers, singled_out))
      }
    }

    links = later
  }

  taken
}

// Returns the links of the forms that a table gives, whose grammars all begin with `start`. A form
// that has @after-forms lines gets none from its row.
fn links_from(start: Str, name: Str, followers: Followers, singled_out: Set<Text>) -> List<Link> {
  lines = followers.get(name) else return []
  var links = List<Link>()
  for line in lines {
    grammar = "{start}{line.grammar}"
    if not singled_out.has(grammar) { links.push(Link { grammar, next_table: line.next_table }) }
  }

  links
}
