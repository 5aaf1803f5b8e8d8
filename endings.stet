// Turns each table's endings into symbols, once for all the stems that take them.

import ./changes { is_letter_or_join }
import ./grammars { Grammars }
import ./lexicon { Ending, Problem, Row, Table }
import ./meaning { Cell, cells_of, cells_of_row, prefix_of, rows_named, suffix_of }
import ./pairs { Symbol, first_grammar, symbols_of }
import ./problems { has_table_problem }
import ./spelling { join }

must not panic

// One ending of a table, as symbols. A prefix or a suffix that isn't empty includes its join.
pub data Affixes { grammar: Symbol, prefix: List<Symbol>, suffix: List<Symbol>, is_variant: Bool }

pub type Endings = Map<Text, List<Affixes>>

pub spec fn are_endings_of(endings: Endings, tables: [Table], grammars: Grammars) -> Bool {
  (every each_table in tables { endings.has(each_table.name) }) and every name, all in endings {
    (any each_table in tables { each_table.name == name })
      and are_affixes_for(all, cells_of(rows_named(tables, name)), grammars)
  }
}

pub spec fn knows_tables(grammars: Grammars, tables: [Table]) -> Bool {
  every each_table in tables {
    every row in each_table.rows { grammars.names.has(row.grammar) }
  }
}

// Returns each table's endings, by its name.
pub fn endings_of(tables: [Table], grammars: Grammars) -> Endings fails Problem {
  proved require knows_tables(grammars, tables)
  claim if succeeds { are_endings_of(result, tables, grammars) }
  claim if fails problem { has_table_problem(tables, problem) }
  claim if succeeds {
    every problem: Problem { not has_table_problem(tables, problem) }
  }

  var endings = Map<Text, List<Affixes>>()
  for at, source in tables {
    invariant every done in tables[..at] { endings.has(done.name) }
    invariant every name, _ in endings {
      any done in 0..at { tables[done].name == name }
    }

    if endings.has(source.name) { fail :repeated_table(source.name) }
    endings[source.name] = affixes_of_rows(source.rows, grammars)
  }

  endings
}

fn affixes_of_rows(rows: [Row], grammars: Grammars) -> List<Affixes> {
  proved require every row in rows { grammars.names.has(row.grammar) }
  claim are_affixes_for(result, cells_of(rows), grammars)

  var all = List<Affixes>()
  for row in rows {
    spec before = all
    grammar = grammars.symbol_of(row.grammar) else never
    all.push(affixes_of(row.ending, grammar, is_variant: false))
    for done, ending in row.variants {
      invariant before.is_prefix_of(all) and all.size == before.size + done + 1
      invariant every i in 0..done + 1 {
        is_affixes_for(all[before.size + i], cells_of_row(row)[i], grammars)
      }

      all.push(affixes_of(ending, grammar, is_variant: true))
    }
  }

  all
}

fn affixes_of(ending: Ending, grammar: Symbol, is_variant: Bool) -> Affixes {
  claim result.grammar == grammar
    and result.is_variant == is_variant
    and has_letters_of(result, ending)

  var prefix = symbols_of(ending.prefix), suffix = symbols_of(ending.suffix)
  if not ending.prefix.is_empty() { prefix.push(join) }
  if not ending.suffix.is_empty() { suffix.insert(0, join) }
  Affixes { grammar, prefix, suffix, is_variant }
}

pub spec fn has_letters_of(affixes: Affixes, ending: Ending) -> Bool {
  affixes.prefix == prefix_of(ending)
    and affixes.suffix == suffix_of(ending)
    and (every symbol in affixes.prefix { is_letter_or_join(symbol) })
    and every symbol in affixes.suffix { is_letter_or_join(symbol) }
}

spec fn is_affixes_for(affixes: Affixes, cell: Cell, grammars: Grammars) -> Bool {
  grammars.has(affixes.grammar)
    and grammars.names[affixes.grammar - first_grammar] == cell.grammar
    and affixes.is_variant == cell.is_variant
    and has_letters_of(affixes, cell.ending)
}

pub spec fn are_affixes_for(all: [Affixes], cells: [Cell], grammars: Grammars) -> Bool {
  all.size == cells.size
    and every at, affixes in all { is_affixes_for(affixes, cells[at], grammars) }
}
