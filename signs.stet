// Says when a lexicon has none of the signs `,`, `~`, `+` and `#` among its letters. None of these
// functions is compiled.

import ./lexicon { Change, Ending, Group, Lexicon, Listed, Piece, Row, Stem }
import ./meaning {
  Cell, Pairing, Spelling, built_is_taken, is_built_on, spelling_is_found, spellings_of, prefix_of,
  suffix_of, has_pairing, unstacked, stem_spellings, regular_letters, rows_named, cells_of,
  table_spellings, stems_of, listed_of,
}
import ./spelling {
  Match, Pattern, Step, ahead, all_changed, behind, changed, final_spelling, match_at, pattern_for,
  replacement, steps_for, unmatched,
}

part proofs/signs

pub spec fn is_clean(text: Str) -> Bool {
  not text.has(',') and not text.has('~') and not text.has('+') and not text.has('#')
}

// Names and grammars are left out, since they're no part of a word.
pub spec fn is_clean_lexicon(lexicon: Lexicon) -> Bool {
  (every each_table in lexicon.tables {
    every row in each_table.rows { is_clean_row(row) }
  })
    and (every stem in lexicon.stems { is_clean_stem(stem) })
    and (every group in lexicon.groups { is_clean_group(group) })
    and (every change in lexicon.changes { is_clean_change(change) })
    and (every listed in lexicon.extras { is_clean_listed(listed) })
    and (every listed in lexicon.irregulars { is_clean_listed(listed) })
    and every listed in lexicon.variants { is_clean_listed(listed) }
}

pub spec fn is_clean_row(row: Row) -> Bool {
  is_clean_ending(row.ending) and every ending in row.variants { is_clean_ending(ending) }
}

pub spec fn is_clean_ending(ending: Ending) -> Bool {
  is_clean(ending.prefix) and is_clean(ending.suffix)
}

pub spec fn is_clean_stem(stem: Stem) -> Bool {
  is_clean(stem.text) and every variant in stem.variants { is_clean(variant) }
}

pub spec fn is_clean_listed(listed: Listed) -> Bool {
  is_clean(listed.stem) and is_clean(listed.form)
}

pub spec fn is_clean_group(group: Group) -> Bool {
  every member in group.members {
    is_clean(member) and not member.has('[') and not member.has(']')
  }
}

pub spec fn is_clean_change(change: Change) -> Bool {
  are_clean(change.from)
    and are_clean(change.to)
    and are_clean(change.left)
    and are_clean(change.right)
}

pub spec fn are_clean(pieces: [Piece]) -> Bool {
  every piece in pieces {
    if piece is :letters(text) { is_clean(text) }
  }
}
