// Compares the dictionaries of made-up languages with the plain version's.

import random { Rng }
import wordforms { Lexicon, Listed, Reading }
import ./made_up { Scale, small, wide }
import ./parts { has_slip }
import ./plain
import ./writing

fn all_words(longest: Int) -> List<Text> {
  var words: List<Text> = [""]
  for _ in 0..longest {
    words = [""] + words.flat_map(start => small.alphabet.map(letter => start + letter))
  }

  words
}

// Compiles `given`, and returns whether it was accepted. It's asked about all of the lexicon's own
// words and stems, and about these others.
fn expect_same_as_plain(lexicon: Lexicon, given: Lexicon, scale: Scale, others: [Text]) -> Bool {
  entries = plain.entries_of(lexicon) else {
    expect wordforms.compile(given) fails _
    return false
  }

  dictionary = wordforms.compile(given)
  expect dictionary.form_count == entries.size
  for asked in others + entries.map(entry => entry.word) {
    readings = entries.filter(entry => entry.word == asked).map(entry => entry.reading)
    expect dictionary.analyze(asked)
      == readings.sorted_by(it => (it.is_variant, it.stem, it.grammar))
  }

  rows = lexicon.tables.flat_map(each_table => each_table.rows)
  grammars =
    Set.of(rows.map(row => row.grammar) + entries.map(entry => entry.reading.grammar)).keys()
  expect dictionary.grammars.sorted() == grammars.sorted()

  // The tables' grammars come first, and those of the extra forms next. That leaves stacked ones.
  of_rows = Set.of(rows.map(row => row.grammar))
  unstacked = of_rows.union(Set.of(lexicon.extras.map(extra => extra.grammar)))
  expect dictionary.grammars[..of_rows.size] == of_rows.keys()
  expect Set.of(dictionary.grammars[..unstacked.size]) == unstacked

  asked_grammars = Set.of(scale.grammars + grammars)
  for stem in Set.of(others + entries.map(entry => entry.reading.stem)) {
    own = entries.filter(entry => entry.reading.stem == stem)
    for grammar in asked_grammars {
      standard = own.first_where(entry => entry.reading == Reading { stem, grammar })
      expect dictionary.generate(stem, grammar) == standard?.word
    }
  }

  true
}

fn expect_small_language(edit rng: Rng) -> Bool {
  lexicon = small.language(edit rng)
  expect_same_as_plain(lexicon, lexicon, small, all_words(4))
}

test "a made-up language has the same words as in the plain version" (seed: u64) {
  var rng = random.new(seed)
  _ = expect_small_language(edit rng)
}

test "so do a thousand fixed ones, and most of those are accepted" {
  set_time_limit(120s)
  var rng = random.new(1), accepted = 0
  for _ in 0..1000 { accepted += Int(expect_small_language(edit rng)) }
  expect 500 < accepted < 1000
}

test "so does one with a table that has lost its rows" (seed: u64) {
  var rng = random.new(seed), lexicon = small.language(edit rng)
  lexicon.tables[rng.below(lexicon.tables.size)].rows.clear()
  _ = expect_same_as_plain(lexicon, lexicon, small, all_words(4))
}

// A language that has a slip is filled in from code instead.
fn read_back(lexicon: Lexicon, edit rng: Rng) -> Lexicon {
  text = writing.text_of(lexicon, edit rng)
  if not has_slip(lexicon) { return wordforms.parse(text) }
  expect wordforms.parse(text) fails _
  lexicon
}

// The plain version is given the lexicon as it was made up, and so doesn't rely on `parse`.
fn expect_written_language(scale: Scale, edit rng: Rng) -> Bool {
  lexicon = scale.language(edit rng)
  parsed = read_back(lexicon, edit rng)
  others = List.filled_by(40, _ => scale.word(edit rng, 0, 4))
  expect_same_as_plain(lexicon, parsed, scale, others)
}

test "a language has the same words once it's been written as text and parsed" (seed: u64) {
  var rng = random.new(seed)
  _ = expect_written_language(small, edit rng)
}

test "so do three hundred fixed ones" {
  set_time_limit(120s)
  var rng = random.new(3), accepted = 0
  for _ in 0..300 { accepted += Int(expect_written_language(small, edit rng)) }
  expect 150 < accepted < 300
}

test "so do a hundred that have many letters and grammars" {
  set_time_limit(120s)
  var rng = random.new(4), accepted = 0
  for _ in 0..100 {
    accepted += Int(expect_written_language(wide(edit rng), edit rng))
  }

  expect 50 < accepted < 100
}

fn expect_stacked_language(edit rng: Rng) -> Bool {
  lexicon = small.stacked_language(edit rng)
  parsed = wordforms.parse(writing.text_of(lexicon, edit rng))
  expect_same_as_plain(lexicon, parsed, small, all_words(3))
}

test "so does one whose endings follow each other" (seed: u64) {
  var rng = random.new(seed)
  _ = expect_stacked_language(edit rng)
}

test "so do a thousand fixed ones like that" {
  set_time_limit(120s)
  var rng = random.new(6), accepted = 0
  for _ in 0..1000 { accepted += Int(expect_stacked_language(edit rng)) }
  expect 500 < accepted < 1000
}

fn expect_language_with_gaps(edit rng: Rng) -> Bool {
  lexicon = small.language_with_gaps(edit rng)
  parsed = wordforms.parse(writing.text_of(lexicon, edit rng))

  // What would be a word without those lines is asked about too.
  without_gaps = plain.entries_of(Lexicon { ..lexicon, missing: [] }) else []
  expect_same_as_plain(lexicon, parsed, small, all_words(3) + without_gaps.map(entry => entry.word))
}

test "so does one with missing forms" (seed: u64) {
  var rng = random.new(seed)
  _ = expect_language_with_gaps(edit rng)
}

test "so does one whose changes make its words very long" {
  var rng = random.new(16515361897210172386)
  _ = expect_language_with_gaps(edit rng)
}

test "so do a thousand fixed ones with missing forms" {
  set_time_limit(120s)
  var rng = random.new(7), accepted = 0
  for _ in 0..1000 { accepted += Int(expect_language_with_gaps(edit rng)) }
  expect 400 < accepted < 1000
}

test "listing any form as irregular, or giving it a variant, leaves the grammars in order" (
  seed: u64,
) {
  var rng = random.new(seed)
  var lexicon = each(small.stacked_language(edit rng), small.language_with_gaps(edit rng))

  // No row has either grammar, though the first may be a stacked one too.
  for grammar in ["one one", "extra"] {
    lexicon.extras.push(Listed { stem: "Z", grammar, form: "Z" })
  }

  _ = expect_same_as_plain(lexicon, lexicon, small, [])
  entries = plain.entries_of(lexicon) else return
  grammars = wordforms.compile(lexicon).grammars
  for (stem, grammar) in Set.of(entries.map(it => (it.reading.stem, it.reading.grammar))) {
    line: List<Listed> = [Listed { stem, grammar, form: "Z" }]
    others = lexicon.irregulars.filter(it => it.stem != stem or it.grammar != grammar)
    for listed in [
      Lexicon { ..lexicon, irregulars: line + others },
      Lexicon { ..lexicon, variants: line + lexicon.variants },
    ] {
      // What's stacked on the new spelling may clash with another form.
      dictionary = wordforms.compile(listed) catch _ {
        expect plain.entries_of(listed) is none
        continue
      }

      expect dictionary.grammars == grammars
    }
  }
}

// This one doesn't rely on the plain version.
test "what's produced is analyzed back, and is never a variant" (seed: u64) {
  var rng = random.new(seed)
  lexicon = small.language(edit rng)
  dictionary = wordforms.compile(lexicon) catch _ { return }
  for stem in all_words(3) {
    for grammar in small.grammars {
      form = dictionary.generate(stem, grammar) else continue
      readings = dictionary.analyze(form)
      expect readings.filter(it => it.stem == stem and it.grammar == grammar)
        == [Reading { stem, grammar }]
      expect not lexicon.variants.has(Listed { stem, grammar, form })
    }
  }

  for irregular in lexicon.irregulars {
    expect dictionary.generate(irregular.stem, irregular.grammar) == irregular.form
  }
}
