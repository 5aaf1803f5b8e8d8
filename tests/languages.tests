// Checks the rules in NOTES.md on made-up languages.

import random { Rng }
import unicode
import wordforms { BadLine, Lexicon, Listed, Piece, Reading, Stem }
import ./made_up { Scale, small, wide }
import ./plain
import ./writing

fn all_words(longest: Int) -> List<Text> {
  var words: List<Text> = [""]
  for _ in 0..longest {
    words = [""] + words.flat_map(start => small.alphabet.map(letter => start + letter))
  }

  words
}

// Compiles `given`, and returns whether it was accepted. It's asked about all of the lexicon's own
// words and stems, and about these others.
fn expect_same_as_plain(lexicon: Lexicon, given: Lexicon, scale: Scale, others: [Text]) -> Bool {
  entries = plain.entries_of(lexicon) else {
    expect wordforms.compile(given) fails _
    return false
  }

  dictionary = wordforms.compile(given)
  expect dictionary.form_count == entries.size
  for asked in others + entries.map(entry => entry.word) {
    readings = entries.filter(entry => entry.word == asked).map(entry => entry.reading)
    expect dictionary.analyze(asked)
      == readings.sorted_by(it => (it.is_variant, it.stem, it.grammar))
  }

  rows = lexicon.tables.flat_map(each_table => each_table.rows)
  grammars =
    Set.of(rows.map(row => row.grammar) + entries.map(entry => entry.reading.grammar)).keys()
  expect dictionary.grammars.sorted() == grammars.sorted()

  // The tables' grammars come first, and those of the extra forms next. That leaves stacked ones.
  of_rows = Set.of(rows.map(row => row.grammar))
  unstacked = of_rows.union(Set.of(lexicon.extras.map(extra => extra.grammar)))
  expect dictionary.grammars[..of_rows.size] == of_rows.keys()
  expect Set.of(dictionary.grammars[..unstacked.size]) == unstacked

  asked_grammars = Set.of(scale.grammars + grammars)
  for stem in Set.of(others + entries.map(entry => entry.reading.stem)) {
    own = entries.filter(entry => entry.reading.stem == stem)
    for grammar in asked_grammars {
      standard = own.first_where(entry => entry.reading == Reading { stem, grammar })
      expect dictionary.generate(stem, grammar) == standard?.word
    }
  }

  true
}

fn expect_small_language(edit rng: Rng) -> Bool {
  lexicon = small.language(edit rng)
  expect_same_as_plain(lexicon, lexicon, small, all_words(4))
}

test "a made-up language has the same words as in the plain version" (seed: u64) {
  var rng = random.new(seed)
  _ = expect_small_language(edit rng)
}

test "so do a thousand fixed ones, and most of those are accepted" {
  set_time_limit(120s)
  var rng = random.new(1), accepted = 0
  for _ in 0..1000 { accepted += Int(expect_small_language(edit rng)) }
  expect 500 < accepted < 1000
}

test "so does one with a table that has lost its rows" (seed: u64) {
  var rng = random.new(seed), lexicon = small.language(edit rng)
  lexicon.tables[rng.below(lexicon.tables.size)].rows.clear()
  _ = expect_same_as_plain(lexicon, lexicon, small, all_words(4))
}

// Whether `parse` has to refuse this language, though it may be filled in from code.
fn has_slip(lexicon: Lexicon) -> Bool {
  letters = spelled_parts(lexicon).join("")
  (letters.contains("'") and letters.contains("’"))
    or whole_words(lexicon).any(word => word.replace("-", "") == "")
}

// A language that has a slip is filled in from code instead.
fn read_back(lexicon: Lexicon, edit rng: Rng) -> Lexicon {
  text = writing.text_of(lexicon, edit rng)
  if not has_slip(lexicon) { return wordforms.parse(text) }
  expect wordforms.parse(text) fails _
  lexicon
}

// The plain version is given the lexicon as it was made up, and so doesn't rely on `parse`.
fn expect_written_language(scale: Scale, edit rng: Rng) -> Bool {
  lexicon = scale.language(edit rng)
  parsed = read_back(lexicon, edit rng)
  others = List.filled_by(40, _ => scale.word(edit rng, 0, 4))
  expect_same_as_plain(lexicon, parsed, scale, others)
}

test "a language has the same words once it's been written as text and parsed" (seed: u64) {
  var rng = random.new(seed)
  _ = expect_written_language(small, edit rng)
}

test "so do three hundred fixed ones" {
  set_time_limit(120s)
  var rng = random.new(3), accepted = 0
  for _ in 0..300 { accepted += Int(expect_written_language(small, edit rng)) }
  expect 150 < accepted < 300
}

test "so do a hundred that have many letters and grammars" {
  set_time_limit(120s)
  var rng = random.new(4), accepted = 0
  for _ in 0..100 {
    accepted += Int(expect_written_language(wide(edit rng), edit rng))
  }

  expect 50 < accepted < 100
}

fn expect_stacked_language(edit rng: Rng) -> Bool {
  lexicon = small.stacked_language(edit rng)
  parsed = wordforms.parse(writing.text_of(lexicon, edit rng))
  expect_same_as_plain(lexicon, parsed, small, all_words(3))
}

test "so does one whose endings follow each other" (seed: u64) {
  var rng = random.new(seed)
  _ = expect_stacked_language(edit rng)
}

test "so do a thousand fixed ones like that" {
  set_time_limit(120s)
  var rng = random.new(6), accepted = 0
  for _ in 0..1000 { accepted += Int(expect_stacked_language(edit rng)) }
  expect 500 < accepted < 1000
}

fn expect_language_with_gaps(edit rng: Rng) -> Bool {
  lexicon = small.language_with_gaps(edit rng)
  parsed = wordforms.parse(writing.text_of(lexicon, edit rng))

  // What would be a word without those lines is asked about too.
  without_gaps = plain.entries_of(Lexicon { ..lexicon, missing: [] }) else []
  expect_same_as_plain(lexicon, parsed, small, all_words(3) + without_gaps.map(entry => entry.word))
}

test "so does one with missing forms" (seed: u64) {
  var rng = random.new(seed)
  _ = expect_language_with_gaps(edit rng)
}

test "so does one whose changes make its words very long" {
  var rng = random.new(16515361897210172386)
  _ = expect_language_with_gaps(edit rng)
}

test "so do a thousand fixed ones with missing forms" {
  set_time_limit(120s)
  var rng = random.new(7), accepted = 0
  for _ in 0..1000 { accepted += Int(expect_language_with_gaps(edit rng)) }
  expect 400 < accepted < 1000
}

test "listing any form as irregular, or giving it a variant, leaves the grammars in order" (
  seed: u64,
) {
  var rng = random.new(seed)
  var lexicon = each(small.stacked_language(edit rng), small.language_with_gaps(edit rng))

  // No row has either grammar, though the first may be a stacked one too.
  for grammar in ["one one", "extra"] {
    lexicon.extras.push(Listed { stem: "Z", grammar, form: "Z" })
  }

  _ = expect_same_as_plain(lexicon, lexicon, small, [])
  entries = plain.entries_of(lexicon) else return
  grammars = wordforms.compile(lexicon).grammars
  for (stem, grammar) in Set.of(entries.map(it => (it.reading.stem, it.reading.grammar))) {
    line: List<Listed> = [Listed { stem, grammar, form: "Z" }]
    others = lexicon.irregulars.filter(it => it.stem != stem or it.grammar != grammar)
    for listed in [
      Lexicon { ..lexicon, irregulars: line + others },
      Lexicon { ..lexicon, variants: line + lexicon.variants },
    ] {
      // What's stacked on the new spelling may clash with another form.
      dictionary = wordforms.compile(listed) catch _ {
        expect plain.entries_of(listed) is none
        continue
      }

      expect dictionary.grammars == grammars
    }
  }
}

// A byte order mark, the marks that say where a line may be broken, and those that set a direction.
fn unseen_marks() -> List<Char> {
  ranges = unicode.property_ranges("Bidi_Control") else panic("Unicode has that property")
  var marks = "\u{feff}\u{ad}\u{200b}\u{2060}".char_list()
  for range in ranges.chunks(2) {
    for code in range[0]..=range[1] { marks.push(Char(u32(code))) }
  }

  marks
}

test "marks that the speakers can't see make no difference, wherever they are" (seed: u64) {
  var rng = random.new(seed), marked = ""
  lexicon = wide(edit rng).language(edit rng)
  text = writing.text_of(lexicon, edit rng)
  marks = unseen_marks()
  for character in text.chars {
    while rng.chance(0.2) { marked.push_char(marks[rng.below(marks.size)]) }
    marked.push_char(character)
  }

  parsed = wordforms.parse(text) catch bad {
    expect has_slip(lexicon)
    expect wordforms.parse(marked) fails BadLine { line: bad.line, mistake: bad.mistake }
    return
  }

  expect wordforms.parse(marked) == parsed
}

// Returns the stems, forms and variants that are written out in full.
fn whole_words(lexicon: Lexicon) -> List<Text> {
  listed = lexicon.extras + lexicon.irregulars + lexicon.variants
  lexicon.stems.flat_map(stem => [stem.text] + stem.variants)
    + listed.map(it => it.stem)
    + listed.map(it => it.form)
    + lexicon.after_forms.map(line => line.stem)
    + lexicon.missing.map(line => line.stem)
}

// Returns all that a lexicon's words are put together from.
fn word_parts(lexicon: Lexicon) -> List<Text> {
  rows = lexicon.tables.flat_map(each_table => each_table.rows)
  endings = rows.flat_map(row => [row.ending] + row.variants)
  endings.map(ending => ending.prefix + ending.suffix) + whole_words(lexicon)
}

test "no word gets a tab or a line break, wherever one is put in the text" (seed: u64) {
  var rng = random.new(seed)
  characters = writing.text_of(small.language(edit rng), edit rng).char_list()
  breaks = writing.line_ends + ["\t"]
  for _ in 0..20 {
    var text = ""
    at = rng.below(characters.size)
    added = if rng.chance(0.5) { "\t" } else { breaks[rng.below(breaks.size)] }
    for done, character in characters {
      if done == at { text.add(added) }
      text.push_char(character)
    }

    lexicon = wordforms.parse(text) catch _ { continue }
    expect word_parts(lexicon).all(part => not breaks.any(it => part.contains(it)))
  }
}

fn members(lexicon: Lexicon) -> List<Text> { lexicon.groups.flat_map(group => group.members) }

fn pieces(lexicon: Lexicon) -> List<Piece> {
  lexicon.changes.flat_map(change => change.from + change.to + change.left + change.right)
}

fn change_letters(lexicon: Lexicon) -> List<Text> {
  pieces(lexicon).map(piece => if piece is :letters(text) { copy text } else { "" })
}

// Returns every text whose letters can get into a word, or decide whether a change is made.
fn spelled_parts(lexicon: Lexicon) -> List<Text> {
  word_parts(lexicon) + members(lexicon) + change_letters(lexicon)
}

fn last_line_number(text: Str) -> Int {
  1 + text.replace("\r\n", "\n").char_list().count(it => writing.line_ends.has("{it}"))
}

// A Z is in no made-up language, and so shows what any letter would be part of in that place.
// `refusing` returns the parts that can't have the sign, and `giving_meaning` those in which it's
// neither a letter nor a mistake.
fn expect_no_letter(
  sign: Str,
  edit rng: Rng,
  refusing: fn(Lexicon) -> List<Text>,
  giving_meaning: fn(Lexicon) -> List<Text>,
) {
  lexicon = each(
    small.language(edit rng),
    small.stacked_language(edit rng),
    small.language_with_gaps(edit rng),
  )
  text = writing.text_of(lexicon, edit rng)
  for _ in 0..50 {
    before = text.first_bytes(rng.below(text.size + 1))
    after = text[before.size..]
    with_letter = wordforms.parse("{before}Z{after}") catch _ { continue }
    if giving_meaning(with_letter).any(part => part.has('Z')) { continue }
    if refusing(with_letter).any(part => part.has('Z')) {
      line = last_line_number(before)
      expect wordforms.parse("{before}{sign}{after}") fails BadLine { line, .. }
    } else {
      expect "{wordforms.parse("{before}{sign}{after}")}" == "{with_letter}".replace("Z", sign)
    }
  }
}

test "a comma is refused wherever it would be a letter, and nowhere else" (seed: u64) {
  var rng = random.new(seed)
  expect_no_letter(",", edit rng, spelled_parts, _ => [])
}

test "so is a stray ~" (seed: u64) {
  var rng = random.new(seed)
  expect_no_letter("~", edit rng, spelled_parts, _ => [])
}

test "a + or a # is refused in a word or a group's members, and nowhere else" (seed: u64) {
  var rng = random.new(seed)
  expect_no_letter(each("+", "#"), edit rng, it => word_parts(it) + members(it), change_letters)
}

test "outside a change, a bracket is refused just in a group's members" (seed: u64) {
  var rng = random.new(seed)
  expect_no_letter(each("[", "]"), edit rng, members, it => pieces(it).map(piece => "{piece}"))
}

// These are in no made-up language either.
const stand_ins: List<Text> = ["J", "Q", "Y", "Z"]

// Puts an apostrophe of any kind at each of four places.
fn expect_one_kind_of_apostrophe(written: Str, edit rng: Rng) {
  var text = copy written
  for stand_in in stand_ins {
    text.insert(text.first_bytes(rng.below(text.size + 1)).size, stand_in)
  }

  with_letters = wordforms.parse(text) catch _ { return }
  parts = spelled_parts(with_letters)
  var slipped = copy text, expected = "{with_letters}"
  var straight_lines = List<Int>(), curly_lines = List<Int>()
  for stand_in in stand_ins {
    apostrophe = ["'", "'", "’", "‘"][rng.below(4)]
    slipped = slipped.replace(stand_in, apostrophe)
    expected = expected.replace(stand_in, apostrophe)
    if not parts.any(part => part.contains(stand_in)) { continue }
    line = last_line_number(text.cut_text(stand_in).0)
    if apostrophe == "'" { straight_lines.push(line) } else { curly_lines.push(line) }
  }

  if straight_lines.min() is some(straight) and curly_lines.min() is some(curly) {
    expect wordforms.parse(slipped) fails BadLine { line: max(straight, curly), .. }
  } else {
    expect "{wordforms.parse(slipped)}" == expected
  }
}

test "apostrophes are refused just once both kinds have been letters" (seed: u64) {
  var rng = random.new(seed)
  text = writing.text_of(small.language_with_gaps(edit rng), edit rng)
  for _ in 0..200 { expect_one_kind_of_apostrophe(text, edit rng) }
}

// The dashes take the place of up to 12 bytes, which may be a whole word or a part of anything.
test "dashes are refused where they're a whole word, and are letters anywhere else" (seed: u64) {
  var rng = random.new(seed)
  text = writing.text_of(small.language_with_gaps(edit rng), edit rng)
  for _ in 0..300 {
    start = rng.below(text.size + 1)
    before = text.first_bytes(start)
    after = text[text.first_bytes(start + rng.below(13)).size..]
    dashes = List.filled_by(rng.between(1, 3), _ => ["-", "–", "—"][rng.below(3)]).join("")
    with_letter = wordforms.parse("{before}Z{after}") catch _ { continue }
    slipped = "{before}{dashes}{after}"
    if whole_words(with_letter).any(word => word.replace("-", "") == "Z") {
      expect wordforms.parse(slipped) fails BadLine { line: last_line_number(before), .. }
    } else if change_letters(with_letter).has("Z") {
      expect change_letters(wordforms.parse(slipped)).join("").contains(dashes)
    } else {
      expect "{wordforms.parse(slipped)}" == "{with_letter}".replace("Z", dashes)
    }
  }
}

fn written_lines(edit rng: Rng) -> List<Text> {
  var text = writing.text_of(small.language_with_gaps(edit rng), edit rng).replace("\r\n", "\n")
  for end in writing.line_ends { text = text.replace(end, "\n") }
  text.lines().map(line => copy line.trim())
}

test "any heading that loses its @ is refused, whatever heading is above it" (seed: u64) {
  var rng = random.new(seed)
  lines = written_lines(edit rng)
  for at, line in lines {
    var slipped = copy lines
    slipped[at] = line.strip_prefix("@") else continue
    expect wordforms.parse(slipped.join("\n")) fails BadLine { line: at + 1, .. }
  }
}

fn is_read(text: Str) -> Bool {
  _ = wordforms.parse(text) catch _ { return false }
  true
}

test "a stem is refused just if it could be a heading, and never with a bar after it" {
  first = each(
    "table stems groups changes extras irregulars variants missing".words().list()
      + ["after-rows", "after-forms", "after", "stem", "Missing"]
  )
  stem = first + each("", "s", " a", "  a", "\u{a0}a", " a b")
  expect is_read("@stems t\n{stem}") == not is_read("@{stem}")
  expect wordforms.parse("@stems t\n{stem} |").stems == [Stem { text: stem, table_name: "t" }]
}

// This one doesn't rely on the plain version.
test "what's produced is analyzed back, and is never a variant" (seed: u64) {
  var rng = random.new(seed)
  lexicon = small.language(edit rng)
  dictionary = wordforms.compile(lexicon) catch _ { return }
  for stem in all_words(3) {
    for grammar in small.grammars {
      form = dictionary.generate(stem, grammar) else continue
      readings = dictionary.analyze(form)
      expect readings.filter(it => it.stem == stem and it.grammar == grammar)
        == [Reading { stem, grammar }]
      expect not lexicon.variants.has(Listed { stem, grammar, form })
    }
  }

  for irregular in lexicon.irregulars {
    expect dictionary.generate(irregular.stem, irregular.grammar) == irregular.form
  }
}
