// Checks the lines that let endings follow other endings.

import ./lexicon { Lexicon, Problem, Table }

must not panic

// Fails if a line names a table or a row that isn't there.
pub fn check_names(lexicon: Lexicon) fails Problem {
  if lexicon.after_rows.is_empty() and lexicon.after_forms.is_empty() { return }

  rows = row_grammars(lexicon.tables)
  for line in lexicon.after_rows {
    check_next_table(line.next_table, rows)
    grammars = rows.get(line.table_name) else fail :unknown_earlier_table(line.table_name)
    if not grammars.has(line.grammar) { fail :unknown_earlier_row(line.table_name, line.grammar) }
  }

  for line in lexicon.after_forms { check_next_table(line.next_table, rows) }
}

// The grammars of each table's rows, by its name.
type RowGrammars = Map<Text, Set<Text>>

fn row_grammars(tables: [Table]) -> RowGrammars {
  var rows = Map<Text, Set<Text>>()
  for source in tables {
    rows[source.name] = Set.of(source.rows.map(row => row.grammar))
  }

  rows
}

fn check_next_table(name: Str, rows: RowGrammars) fails Problem {
  grammars = rows.get(name) else fail :unknown_next_table(name)
  if grammars.is_empty() { fail :empty_next_table(name) }
}
