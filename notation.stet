// Reads a lexicon from the text that speakers write, which README.md describes.

import unicode
import ./lexicon {
  AfterForm, AfterRow, Change, Ending, Group, Lexicon, Listed, Missing, Piece, Row, Stem, Table,
}
import ./signs {
  are_clean, is_clean_change, is_clean_ending, is_clean_group, is_clean_lexicon, is_clean_listed,
  is_clean_row, is_clean_stem,
}

must not panic

part letters

pub table Mistake | advice: Str {
  no_heading      | "a heading, such as @table NAME, has to come first"
  unknown_heading | "the headings are @table NAME, @stems NAME, @groups, @changes, @extras, @irregulars, @variants, @missing, @after-rows NAME and @after-forms NAME"
  bad_row         | "write this as: grammar | ending | any variants"
  bad_ending      | "an ending needs exactly one ~, where the stem goes"
  bad_stem        | "write this as: stem | any variants"
  bad_listed      | "write this as: stem | grammar | form | any variants"
  not_in_full     | "write this word in full, since ~ only stands for the stem in a table"
  tab_in_word     | "a word can't have a tab in it, so put | between cells or // before a comment"
  bad_group       | "write this as: name | members with spaces between them"
  bad_change      | "write this as: from | to, or as: from | to | left_right"
  bad_brackets    | "a group's name needs a [ before it and a ] after it"
  comma           | "a comma isn't a letter, so put spaces between a group's members, | between a word's variants, and each stem on its own line"
  tilde_in_change | "a change or a group's members can't have a ~, and + is where the stem meets its ending"
  bad_after_row   | "write this as: table | grammar"
  bad_after_form  | "write this as: stem | grammar"
  bad_missing     | "write this as: stem | grammar"
  bare_heading    | "if this is a heading, put an @ before it, and if it's a stem, put a | after it"
  apostrophes     | "the lexicon has both a straight ' and a curly ’ or ‘ as letters, so use one kind throughout"
  sign_in_word    | "only a change has + and #, so write a word or an ending without them, and // starts a comment"
  sign_in_group   | "only a change has +, #, [ and ], so write out a group's members as letters, and // starts a comment"
  only_dashes     | "a dash isn't a word, so list a form that doesn't exist under @missing, and leave out a variant if there's none"
}

// Lines are numbered from 1.
pub data BadLine { line: Int, mistake: Mistake }

pub BadLine is Shown {
  fn text(self) -> Text { "line {@line}: {@mistake.advice}" }
}

type Section =
  | rows(Text)
  | stems(Text)
  | groups
  | changes
  | extras
  | irregulars
  | variants
  | after_rows(Text)
  | after_forms(Text)
  | missing

pub fn parse(text: Str) -> Lexicon fails BadLine {
  claim if succeeds { is_clean_lexicon(result) }

  var lexicon = Lexicon {}, section: Section? = none, letters = Letters {}
  plain = without_layout_marks(text).replace("\r\n", "\n")
  for index, whole_line in unicode.split_where(plain, is_line_end) {
    line = unicode.trim(whole_line.cut_text("//").0)
    if line.is_empty() { continue }
    read_line(line, edit section, edit letters, edit lexicon) catch mistake {
      fail BadLine { line: index + 1, mistake }
    }
  }

  lexicon
}

// Editors and chat apps add these, and speakers can't see them. Joiners and variation selectors
// aren't among them, since some languages spell with those.
fn without_layout_marks(text: Str) -> Text {
  var kept = ""
  for character in text.chars {
    match character {
      // A byte order mark, and the marks that say where a line may be broken.
      '\u{feff}' | '\u{ad}' | '\u{200b}' | '\u{2060}' => {}
      // The marks that set a direction.
      '\u{61c}' | '\u{200e}' | '\u{200f}' | '\u{202a}'..='\u{202e}' | '\u{2066}'..='\u{2069}' => {}
      else => kept.push_char(character)
    }
  }

  kept
}

// These are Unicode's mandatory line breaks. Word processors and some Mac programs use the rarer
// ones.
fn is_line_end(character: Char) -> Bool {
  character is '\n' | '\r' | '\u{b}' | '\u{c}' | '\u{85}' | '\u{2028}' | '\u{2029}'
}

fn read_line(line: Str, edit section: Section?, edit letters: Letters, edit lexicon: Lexicon)
    fails Mistake {
  require if section is some(:rows(_)) { not lexicon.tables.is_empty() }
  claim if succeeds and is_clean_lexicon(old lexicon) { is_clean_lexicon(lexicon) }

  if line.strip_prefix("@") is some(heading) {
    section = section_of(heading) else fail :unknown_heading
    if section is some(:rows(name)) { lexicon.tables.push(Table { name, rows: [] }) }
    return
  }

  cells = line.split('|').map(cell => unicode.trim(cell))
  current = section else fail :no_heading
  match current {
    :rows(_) => lexicon.tables[lexicon.tables.size - 1].rows.push(row_of(cells, edit letters))
    :stems(table_name) => {
      // Under any other heading, a line with no bar is refused anyway.
      if cells.size == 1 and section_of(line) is not none { fail :bare_heading }
      lexicon.stems.push(stem_of(cells, table_name, edit letters))
    }
    :groups => lexicon.groups.push(group_of(cells, edit letters))
    :changes => lexicon.changes.push(change_of(cells, edit letters))
    :extras => lexicon.extras.push(listed_of(cells, edit lexicon.variants, edit letters))
    :irregulars => lexicon.irregulars.push(listed_of(cells, edit lexicon.variants, edit letters))
    :variants => {
      first = listed_of(cells, edit lexicon.variants, edit letters)
      lexicon.variants.push(first)
    }
    :after_rows(next_table) => lexicon.after_rows.push(after_row_of(cells, next_table))
    :after_forms(next_table) =>
      lexicon.after_forms.push(after_form_of(cells, next_table, edit letters))
    :missing => lexicon.missing.push(missing_of(cells, edit letters))
  }

  letters.refuse_mixed_apostrophes()
}

// The heading doesn't include its `@`.
fn section_of(heading: Str) -> Section? {
  match unicode.words(heading) {
    ["table", name] => :rows(name)
    ["stems", name] => :stems(name)
    ["groups"] => :groups
    ["changes"] => :changes
    ["extras"] => :extras
    ["irregulars"] => :irregulars
    ["variants"] => :variants
    ["after-rows", name] => :after_rows(name)
    ["after-forms", name] => :after_forms(name)
    ["missing"] => :missing
    else => none
  }
}

fn row_of(cells: [Str], edit letters: Letters) -> Row fails Mistake {
  claim if succeeds { is_clean_row(result) }

  [grammar, standard, ..] = cells else fail :bad_row
  if grammar.is_empty() { fail :bad_row }
  (ending, variants) = letters.read_endings(standard, filled(cells[2..]))
  Row { grammar, ending, variants }
}

fn stem_of(cells: [Str], table_name: Str, edit letters: Letters) -> Stem fails Mistake {
  require not cells.is_empty()
  claim if succeeds { is_clean_stem(result) }

  text = cells[0]
  if text.is_empty() { fail :bad_stem }
  Stem {
    text: letters.read(text, :word),
    table_name,
    variants: filled(cells[1..]).map(variant => letters.read(variant, :word)),
  }
}

// Returns the line's first form, and adds any others to `variants`.
fn listed_of(cells: [Str], edit variants: List<Listed>, edit letters: Letters) -> Listed
    fails Mistake {
  claim if succeeds {
    is_clean_listed(result)
      and every listed in variants { (old variants).has(listed) or is_clean_listed(listed) }
  }

  [stem, grammar, form, ..] = cells else fail :bad_listed
  if stem.is_empty() or grammar.is_empty() or form.is_empty() { fail :bad_listed }
  for other in filled(cells[3..]) {
    variants.push(Listed { stem, grammar, form: letters.read(other, :word) })
  }

  Listed { stem: letters.read(stem, :word), grammar, form: letters.read(form, :word) }
}

fn after_row_of(cells: [Str], next_table: Str) -> AfterRow fails Mistake {
  [table_name, grammar] = cells else fail :bad_after_row
  if table_name.is_empty() or grammar.is_empty() { fail :bad_after_row }
  AfterRow { table_name, grammar, next_table }
}

fn after_form_of(cells: [Str], next_table: Str, edit letters: Letters) -> AfterForm fails Mistake {
  [stem, grammar] = cells else fail :bad_after_form
  if stem.is_empty() or grammar.is_empty() { fail :bad_after_form }
  AfterForm { stem: letters.read(stem, :word), grammar, next_table }
}

fn missing_of(cells: [Str], edit letters: Letters) -> Missing fails Mistake {
  [stem, grammar] = cells else fail :bad_missing
  if stem.is_empty() or grammar.is_empty() { fail :bad_missing }
  Missing { stem: letters.read(stem, :word), grammar }
}

// A table that was pasted from a spreadsheet has empty cells where a word has no variants.
fn filled(cells: [Str]) -> List<Str> { cells.filter(cell => not cell.is_empty()) }

fn group_of(cells: [Str], edit letters: Letters) -> Group fails Mistake {
  claim if succeeds { is_clean_group(result) }

  [name, members] = cells else fail :bad_group
  if name.is_empty() or members.is_empty() { fail :bad_group }
  Group { name, members: unicode.words(members).map(member => letters.read(member, :member)) }
}

fn change_of(cells: [Str], edit letters: Letters) -> Change fails Mistake {
  claim if succeeds { is_clean_change(result) }

  if not (2 <= cells.size <= 3) { fail :bad_change }
  [from] = sides_of(cells[0], edit letters) else fail :bad_change
  [to] = sides_of(cells[1], edit letters) else fail :bad_change
  [left, right] = sides_of(filled(cells[2..]).first() else "_", edit letters) else fail :bad_change
  Change { from, to, left, right }
}

// Returns the pieces on each side of any `_` that isn't in a group's name. Spaces are skipped, or
// else "l + t" would be accepted and never match.
fn sides_of(pattern: Str, edit letters: Letters) -> List<List<Piece>> fails Mistake {
  claim if succeeds {
    every side in result { are_clean(side) }
  }

  var sides = List<List<Piece>>(), pieces = List<Piece>(), open_name: Text? = none
  for character in pattern.chars {
    if edit open_name is some(name) {
      if character != ']' {
        name.push_char(character)
        continue
      }

      pieces.push(:group(unicode.trim(name)))
      open_name = none
      continue
    }

    match character {
      '[' => open_name = ""
      ']' => fail :bad_brackets
      '_' => sides.push(pieces.take())
      '+' => pieces.push(:join)
      '#' => pieces.push(:edge)
      else => if not character.is_space() {
        pieces.push(:letters(letters.read("{character}", :change)))
      }
    }
  }

  if open_name is not none { fail :bad_brackets }
  sides.push(pieces)
  sides
}
