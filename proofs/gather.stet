part of gather

// What a table's endings were made from.
pub spec data Source { lexicon: Lexicon, cells: List<Cell>, grammars: Grammars }

spec fn has_gained(before: Entry, entry: Entry, listed: [(Origin, Listed)]) -> Bool {
  entry.stems == before.stems
    and entry.listed == before.listed + listed
    and entry.after_forms == before.after_forms
    and entry.missing.is_empty() == before.missing.is_empty()
}

spec fn has_letters_of(affixes: Affixes, ending: Ending) -> Bool {
  affixes.prefix == prefix_of(ending)
    and affixes.suffix == suffix_of(ending)
    and (every symbol in affixes.prefix { is_letter_or_join(symbol) })
    and every symbol in affixes.suffix { is_letter_or_join(symbol) }
}

spec fn is_affixes_for(affixes: Affixes, cell: Cell, grammars: Grammars) -> Bool {
  grammars.has(affixes.grammar)
    and grammars.names[affixes.grammar - first_grammar] == cell.grammar
    and affixes.is_variant == cell.is_variant
    and has_letters_of(affixes, cell.ending)
}

spec fn are_affixes_for(all: [Affixes], cells: [Cell], grammars: Grammars) -> Bool {
  all.size == cells.size
    and every at, affixes in all { is_affixes_for(affixes, cells[at], grammars) }
}
