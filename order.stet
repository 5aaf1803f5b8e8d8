// Decides the order of the grammars, by giving them their symbols:
//
// 1. Those of the tables' rows, as they're written.
// 2. Those of the extra forms, a stem at a time.
// 3. Those of the stacked forms, a stem at a time.
//
// A grammar keeps the first place that it gets. That's the order of `Dictionary.grammars`, and the
// one in which a stem's finished forms are searched for a mistake.

import ./endings { knows_tables }
import ./entries { Entry, knows_entry }
import ./further { Stacking }
import ./grammars { Grammars }
import ./lexicon { Problem, Table }

must not panic

// Returns the grammars of the tables and of the extra forms.
pub fn unstacked_grammars(tables: [Table], entries: Map<Text, Entry>) -> Grammars fails Problem {
  claim if succeeds { knows_tables(result, tables) }
  claim if fails problem { problem == :too_large }

  var grammars = Grammars.new()
  for at, each_table in tables {
    invariant knows_tables(grammars, tables[..at])

    grammars.add_all(each_table.rows.map(row => row.grammar))
  }

  for _, entry in entries {
    extras = entry.listed.filter(listed => listed.0 == :regular)
    grammars.add_all(extras.map(extra => extra.1.grammar))
  }

  grammars
}

// Adds any others that one stem needs.
pub fn add_stem_grammars(edit grammars: Grammars, stacking: Stacking, entry: Entry) fails Problem {
  claim (old grammars).names.is_prefix_of(grammars.names)
  claim if succeeds {
    knows_stacked(grammars, stacking) and knows_entry(grammars, entry)
  }

  claim if fails problem { problem == :too_large }

  for _, all in stacking {
    for next in all { grammars.add(next.grammar) }
  }

  // Every regular form's grammar has its place by now, so an irregular form or a variant can't move
  // one. A grammar that's still new has no regular form, and the lexicon will be refused.
  grammars.add_all(entry.listed.map(listed => listed.1.grammar))
}

pub spec fn knows_stacked(grammars: Grammars, stacking: Stacking) -> Bool {
  every _, all in stacking {
    every next in all { grammars.names.has(next.grammar) }
  }
}
