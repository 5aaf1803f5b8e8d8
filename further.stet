// Works out which further endings a stem's forms take, and the grammars that those give. None of
// that depends on how a form is spelled.

import ./endings { Affixes, Endings, are_affixes_for, are_endings_of, has_letters_of }
import ./followers { Taken, has_link, is_taken_by }
import ./grammars { Grammars, stacked_grammar }
import ./lexicon { Lexicon }
import ./meaning { Cell, cells_of, is_joined, rows_named, takes }

must not panic

part proofs/further

// A table's ending, as one form takes it. The grammar is that of the stacked form which it makes.
pub data Further { grammar: Text, affixes: read Affixes, cell: ProofOnly<Cell> }

// Each of a stem's forms that takes a table has its further endings here, under its grammar.
pub type Stacking = Map<Text, List<Further>>

pub spec fn is_stacking_of(stacking: Stacking, lexicon: Lexicon, stem: Str) -> Bool {
  has_each_earlier(stacking, lexicon, stem)
    and every earlier, all in stacking { are_further_of(all, lexicon, stem, earlier) }
}

// The endings that would make a missing form are still there.
pub fn stacking_of(
  taken: Taken,
  endings: Endings,
  grammars: Grammars,
  _lexicon: ProofOnly<Lexicon>,
  _stem: ProofOnly<Text>,
) -> Stacking {
  from endings

  proved require is_taken_by(taken, _lexicon, _stem) and has_endings(endings, taken)
  proved require are_endings_of(endings, _lexicon.tables, grammars)
  claim is_stacking_of(result, _lexicon, _stem)

  var stacking = Map<Text, List<Further>>()
  for earlier, names in taken {
    invariant every grammar: Text {
      stacking.has(grammar) == (taken.has(grammar) and not _rest.has(grammar))
    }

    invariant every done, all in stacking { are_further_of(all, _lexicon, _stem, done) }

    prove every name: Text { names.has(name) == takes(_lexicon, _stem, earlier, name) } by {
      prove has_link(taken, earlier, name) == names.has(name)
    }

    stacking[earlier] = further_of(earlier, names, endings, grammars, proof_only(_lexicon))
  }

  proof taken_has_each_earlier(taken, _lexicon, _stem)
  stacking
}

// Returns the endings of the named tables, as the form with the earlier grammar takes them.
fn further_of(
  earlier: Str,
  names: Set<Text>,
  endings: Endings,
  grammars: Grammars,
  _lexicon: ProofOnly<Lexicon>,
) -> List<Further> {
  from endings

  proved require (every name in names { endings.has(name) })
    and are_endings_of(endings, _lexicon.tables, grammars)
  claim every next in result { is_for_cell(next) }
  claim every cell: Cell {
    cells_in(result).has(cell) == any name in names { is_after(_lexicon, name, earlier, cell) }
  }

  var all = List<Further>()
  for name in names {
    invariant every next in all { is_for_cell(next) }
    invariant every cell: Cell {
      cells_in(all).has(cell) == any done in names {
        not _rest.has(done) and is_after(_lexicon, done, earlier, cell)
      }
    }

    spec before = cells_in(all)
    spec cells = cells_of(rows_named(_lexicon.tables, name))
    for at, affixes in endings.get(name) else never {
      invariant every next in all { is_for_cell(next) }
      invariant every cell: Cell {
        cells_in(all).has(cell)
          == (before.has(cell) or any own in cells[..at] { is_stacked_cell(earlier, own, cell) })
      }

      grammar = stacked_grammar(earlier, grammars.name_of(affixes.grammar))
      all.push(Further { cell: proof_only(Cell { ..cells[at], grammar }), grammar, affixes })
    }
  }

  all
}

// Returns the endings as a table of their own, once their grammars have symbols.
pub fn as_table(all: [Further], grammars: Grammars) -> List<Affixes> {
  proved require every next in all { is_for_cell(next) and grammars.names.has(next.grammar) }
  claim are_affixes_for(result, cells_in(all), grammars)

  all.map(next => Affixes { ..next.affixes, grammar: grammars.symbol_of(next.grammar) else never })
}
