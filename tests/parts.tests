// Takes a lexicon apart, into the texts that `parse` has rules for.

import wordforms { Lexicon, Piece }

// Returns the stems, forms and variants that are written out in full.
pub fn whole_words(lexicon: Lexicon) -> List<Text> {
  listed = lexicon.extras + lexicon.irregulars + lexicon.variants
  lexicon.stems.flat_map(stem => [stem.text] + stem.variants)
    + listed.map(it => it.stem)
    + listed.map(it => it.form)
    + lexicon.after_forms.map(line => line.stem)
    + lexicon.missing.map(line => line.stem)
}

// Returns all that a lexicon's words are put together from.
pub fn word_parts(lexicon: Lexicon) -> List<Text> {
  rows = lexicon.tables.flat_map(each_table => each_table.rows)
  endings = rows.flat_map(row => [row.ending] + row.variants)
  endings.map(ending => ending.prefix + ending.suffix) + whole_words(lexicon)
}

pub fn members(lexicon: Lexicon) -> List<Text> { lexicon.groups.flat_map(group => group.members) }

pub fn pieces(lexicon: Lexicon) -> List<Piece> {
  lexicon.changes.flat_map(change => change.from + change.to + change.left + change.right)
}

pub fn change_letters(lexicon: Lexicon) -> List<Text> {
  pieces(lexicon).map(piece => if piece is :letters(text) { copy text } else { "" })
}

// Returns every text whose letters can get into a word, or decide whether a change is made.
pub fn spelled_parts(lexicon: Lexicon) -> List<Text> {
  word_parts(lexicon) + members(lexicon) + change_letters(lexicon)
}

// Whether `parse` has to refuse this language, though it may be filled in from code.
pub fn has_slip(lexicon: Lexicon) -> Bool {
  letters = spelled_parts(lexicon).join("")
  (letters.contains("'") and letters.contains("’"))
    or whole_words(lexicon).any(word => word.replace("-", "") == "")
}
