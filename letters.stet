// Says what a written lexicon's letters may be. Whatever can get into a word, or decide whether a
// change is made, is read through `Letters`. Names, grammars and comments aren't, and so may hold
// anything.

part of notation

// Where some letters stand. A word is a stem, a form or a variant that's written out in full.
type Place = word | ending | member | change

// What speakers write that would be taken for letters. Of several, the first here is named.
type Slip =
  // A ~ for the stem or for the join.
  | tilde
  // A spreadsheet puts these between its columns.
  | tab
  // A list with commas would be one word.
  | comma
  // A + where an ending joins its stem, or a # before a comment.
  | change_sign
  // One group's name among another's members.
  | bracket
  // A dash where there's no such form, or a line of them as a divider.
  | only_dashes

fn Slip.is_in(self, text: Str) -> Bool {
  match self {
    :tilde => text.has('~')
    :tab => text.has('\t')
    :comma => text.has(',')
    :change_sign => text.has('+') or text.has('#')
    :bracket => text.has('[') or text.has(']')
    :only_dashes => not text.is_empty() and text.chars.all(letter => letter is '-' | '–' | '—')
  }
}

// A change has read its own signs before its letters get here, and an ending needs its ~.
table mistake_of(slip: Slip, place: Place) -> Mistake? {
  :tilde                   | :word              => :not_in_full
  :tilde                   | :member or :change => :tilde_in_change
  :tab                     | :word or :ending   => :tab_in_word
  :comma                   | _                  => :comma
  :change_sign             | :word or :ending   => :sign_in_word
  :change_sign or :bracket | :member            => :sign_in_group
  :only_dashes             | :word              => :only_dashes
  _                        | _                  => none
}

// The kinds of apostrophe that have been letters so far. Phones type curly ones, which don't match
// straight ones.
type Letters { has_straight: Bool = false, has_curly: Bool = false }

// Returns the text, unless it has a slip.
fn Letters.read(edit self, text: Str, place: Place) -> Text fails Mistake {
  @check(text, place)
  text
}

fn Letters.check(edit self, text: Str, place: Place) fails Mistake {
  claim if succeeds {
    every slip: Slip { mistake_of(slip, place) is none or not slip.is_in(text) }
  }

  for slip in Slip.all {
    if mistake_of(slip, place) is some(mistake) and slip.is_in(text) { fail mistake }
  }

  for letter in text.chars {
    if letter == '\'' { @has_straight = true }
    if letter is '’' | '‘' { @has_curly = true }
  }
}

// Returns a row's standard ending, and then its variants. A dash in place of a variant stands for a
// whole form, and is named before any other slip in the row.
fn Letters.read_endings(edit self, standard: Str, variants: [Str]) -> (Ending, List<Ending>)
    fails Mistake {
  claim if succeeds {
    is_clean_ending(result.0) and every ending in result.1 { is_clean_ending(ending) }
  }

  if variants.any(variant => Slip.only_dashes.is_in(variant)) { fail :only_dashes }
  (@read_ending(standard), variants.map(variant => @read_ending(variant)))
}

fn Letters.read_ending(edit self, cell: Str) -> Ending fails Mistake {
  claim if succeeds { is_clean_ending(result) }

  @check(cell, :ending)
  [prefix, suffix] = cell.split('~').list() else fail :bad_ending
  Ending { prefix, suffix }
}

// This is asked after each line, so that any other mistake on that line is named first.
fn Letters.refuse_mixed_apostrophes(self) fails Mistake {
  if @has_straight and @has_curly { fail :apostrophes }
}
