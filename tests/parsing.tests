// Checks `parse` on made-up languages, by putting marks and slips anywhere in their text.

import random { Rng }
import unicode
import wordforms { BadLine, Lexicon, Stem }
import ./made_up { small, wide }
import ./parts { change_letters, has_slip, members, pieces, spelled_parts, whole_words, word_parts }
import ./writing

// A byte order mark, the marks that say where a line may be broken, and those that set a direction.
fn unseen_marks() -> List<Char> {
  ranges = unicode.property_ranges("Bidi_Control") else panic("Unicode has that property")
  var marks = "\u{feff}\u{ad}\u{200b}\u{2060}".char_list()
  for range in ranges.chunks(2) {
    for code in range[0]..=range[1] { marks.push(Char(u32(code))) }
  }

  marks
}

test "marks that the speakers can't see make no difference, wherever they are" (seed: u64) {
  var rng = random.new(seed), marked = ""
  lexicon = wide(edit rng).language(edit rng)
  text = writing.text_of(lexicon, edit rng)
  marks = unseen_marks()
  for character in text.chars {
    while rng.chance(0.2) { marked.push_char(marks[rng.below(marks.size)]) }
    marked.push_char(character)
  }

  parsed = wordforms.parse(text) catch bad {
    expect has_slip(lexicon)
    expect wordforms.parse(marked) fails BadLine { line: bad.line, mistake: bad.mistake }
    return
  }

  expect wordforms.parse(marked) == parsed
}

test "no word gets a tab or a line break, wherever one is put in the text" (seed: u64) {
  var rng = random.new(seed)
  characters = writing.text_of(small.language(edit rng), edit rng).char_list()
  breaks = writing.line_ends + ["\t"]
  for _ in 0..20 {
    var text = ""
    at = rng.below(characters.size)
    added = if rng.chance(0.5) { "\t" } else { breaks[rng.below(breaks.size)] }
    for done, character in characters {
      if done == at { text.add(added) }
      text.push_char(character)
    }

    lexicon = wordforms.parse(text) catch _ { continue }
    expect word_parts(lexicon).all(part => not breaks.any(it => part.contains(it)))
  }
}

fn last_line_number(text: Str) -> Int {
  1 + text.replace("\r\n", "\n").char_list().count(it => writing.line_ends.has("{it}"))
}

// A Z is in no made-up language, and so shows what any letter would be part of in that place.
// `refusing` returns the parts that can't have the sign, and `giving_meaning` those in which it's
// neither a letter nor a mistake.
fn expect_no_letter(
  sign: Str,
  edit rng: Rng,
  refusing: fn(Lexicon) -> List<Text>,
  giving_meaning: fn(Lexicon) -> List<Text>,
) {
  lexicon = each(
    small.language(edit rng),
    small.stacked_language(edit rng),
    small.language_with_missing_forms(edit rng),
  )
  text = writing.text_of(lexicon, edit rng)
  for _ in 0..50 {
    before = text.first_bytes(rng.below(text.size + 1))
    after = text[before.size..]
    with_letter = wordforms.parse("{before}Z{after}") catch _ { continue }
    if giving_meaning(with_letter).any(part => part.has('Z')) { continue }
    if refusing(with_letter).any(part => part.has('Z')) {
      line = last_line_number(before)
      expect wordforms.parse("{before}{sign}{after}") fails BadLine { line, .. }
    } else {
      expect "{wordforms.parse("{before}{sign}{after}")}" == "{with_letter}".replace("Z", sign)
    }
  }
}

test "a comma is refused wherever it would be a letter, and nowhere else" (seed: u64) {
  var rng = random.new(seed)
  expect_no_letter(",", edit rng, spelled_parts, _ => [])
}

test "a stray ~ is refused wherever it would be a letter, and nowhere else" (seed: u64) {
  var rng = random.new(seed)
  expect_no_letter("~", edit rng, spelled_parts, _ => [])
}

test "a + or a # is refused in a word or a group's members, and nowhere else" (seed: u64) {
  var rng = random.new(seed)
  expect_no_letter(each("+", "#"), edit rng, it => word_parts(it) + members(it), change_letters)
}

test "outside a change, a bracket is refused just in a group's members" (seed: u64) {
  var rng = random.new(seed)
  expect_no_letter(each("[", "]"), edit rng, members, it => pieces(it).map(piece => "{piece}"))
}

// These are in no made-up language either.
const stand_ins: List<Text> = ["J", "Q", "Y", "Z"]

// Puts an apostrophe of any kind at each of four places.
fn expect_one_kind_of_apostrophe(written: Str, edit rng: Rng) {
  var text = copy written
  for stand_in in stand_ins {
    text.insert(text.first_bytes(rng.below(text.size + 1)).size, stand_in)
  }

  with_letters = wordforms.parse(text) catch _ { return }
  parts = spelled_parts(with_letters)
  var slipped = copy text, expected = "{with_letters}"
  var straight_lines = List<Int>(), curly_lines = List<Int>()
  for stand_in in stand_ins {
    apostrophe = ["'", "'", "’", "‘"][rng.below(4)]
    slipped = slipped.replace(stand_in, apostrophe)
    expected = expected.replace(stand_in, apostrophe)
    if not parts.any(part => part.contains(stand_in)) { continue }
    line = last_line_number(text.cut_text(stand_in).0)
    if apostrophe == "'" { straight_lines.push(line) } else { curly_lines.push(line) }
  }

  if straight_lines.min() is some(straight) and curly_lines.min() is some(curly) {
    expect wordforms.parse(slipped) fails BadLine { line: max(straight, curly), .. }
  } else {
    expect "{wordforms.parse(slipped)}" == expected
  }
}

test "apostrophes are refused just once both kinds have been letters" (seed: u64) {
  var rng = random.new(seed)
  text = writing.text_of(small.language_with_missing_forms(edit rng), edit rng)
  for _ in 0..200 { expect_one_kind_of_apostrophe(text, edit rng) }
}

// The dashes take the place of up to 12 bytes, which may be a whole word or a part of anything.
test "dashes are refused where they're a whole word, and are letters anywhere else" (seed: u64) {
  var rng = random.new(seed)
  text = writing.text_of(small.language_with_missing_forms(edit rng), edit rng)
  for _ in 0..300 {
    start = rng.below(text.size + 1)
    before = text.first_bytes(start)
    after = text[text.first_bytes(start + rng.below(13)).size..]
    dashes = List.filled_by(rng.between(1, 3), _ => ["-", "–", "—"][rng.below(3)]).join("")
    with_letter = wordforms.parse("{before}Z{after}") catch _ { continue }
    slipped = "{before}{dashes}{after}"
    if whole_words(with_letter).any(word => word.replace("-", "") == "Z") {
      expect wordforms.parse(slipped) fails BadLine { line: last_line_number(before), .. }
    } else if change_letters(with_letter).has("Z") {
      expect change_letters(wordforms.parse(slipped)).join("").contains(dashes)
    } else {
      expect "{wordforms.parse(slipped)}" == "{with_letter}".replace("Z", dashes)
    }
  }
}

fn written_lines(edit rng: Rng) -> List<Text> {
  var text =
    writing.text_of(small.language_with_missing_forms(edit rng), edit rng).replace("\r\n", "\n")
  for end in writing.line_ends { text = text.replace(end, "\n") }
  text.lines().map(line => copy line.trim())
}

test "any heading that loses its @ is refused, whatever heading is above it" (seed: u64) {
  var rng = random.new(seed)
  lines = written_lines(edit rng)
  for at, line in lines {
    var slipped = copy lines
    slipped[at] = line.strip_prefix("@") else continue
    expect wordforms.parse(slipped.join("\n")) fails BadLine { line: at + 1, .. }
  }
}

fn is_read(text: Str) -> Bool {
  _ = wordforms.parse(text) catch _ { return false }
  true
}

test "a stem is refused just if it could be a heading, and never with a bar after it" {
  first = each(
    "table stems groups changes extras irregulars variants missing".words().list()
      + ["after-rows", "after-forms", "after", "stem", "Missing"]
  )
  stem = first + each("", "s", " a", "  a", "\u{a0}a", " a b")
  expect is_read("@stems t\n{stem}") == not is_read("@{stem}")
  expect wordforms.parse("@stems t\n{stem} |").stems == [Stem { text: stem, table_name: "t" }]
}
