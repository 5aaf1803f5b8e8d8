part of further

pub spec fn has_endings(endings: Endings, taken: Taken) -> Bool {
  every _, names in taken {
    every name in names { endings.has(name) }
  }
}

pub spec fn has_each_earlier(stacking: Stacking, lexicon: Lexicon, stem: Str) -> Bool {
  every earlier: Text {
    stacking.has(earlier) == any name: Text { takes(lexicon, stem, earlier, name) }
  }
}

proof fn taken_has_each_earlier(taken: Taken, lexicon: Lexicon, stem: Str) {
  require is_taken_by(taken, lexicon, stem)
  claim every earlier: Text {
    taken.has(earlier) == any name: Text { takes(lexicon, stem, earlier, name) }
  }
}

pub spec fn cells_in(all: [Further]) -> [Cell] { all.map(next => next.cell) }

pub spec fn is_for_cell(next: Further) -> Bool {
  next.grammar == next.cell.grammar
    and next.affixes.is_variant == next.cell.is_variant
    and has_letters_of(next.affixes, next.cell.ending)
}

// The second cell is the first, with the earlier grammar before its own.
pub spec fn is_stacked_cell(earlier: Str, own: Cell, cell: Cell) -> Bool {
  is_joined(earlier, own.grammar, cell.grammar)
    and cell.ending == own.ending
    and cell.is_variant == own.is_variant
}

pub spec fn is_after(lexicon: Lexicon, name: Str, earlier: Str, cell: Cell) -> Bool {
  any own in cells_of(rows_named(lexicon.tables, name)) { is_stacked_cell(earlier, own, cell) }
}

pub spec fn takes_cell(lexicon: Lexicon, stem: Str, earlier: Str, cell: Cell) -> Bool {
  any name: Text {
    takes(lexicon, stem, earlier, name) and is_after(lexicon, name, earlier, cell)
  }
}

pub spec fn are_further_of(all: [Further], lexicon: Lexicon, stem: Str, earlier: Str) -> Bool {
  (every next in all { is_for_cell(next) }) and every cell: Cell {
    cells_in(all).has(cell) == takes_cell(lexicon, stem, earlier, cell)
  }
}
