// Compares the dictionaries of made-up languages with the plain version's.

import random { Rng }
import wordforms { Lexicon, Listed, Reading }
import ./made_up { Scale, small, wide }
import ./parts { has_slip }
import ./plain
import ./writing

fn all_words(longest: Int) -> List<Text> {
  var words: List<Text> = [""]
  for _ in 0..longest {
    words = [""] + words.flat_map(start => small.alphabet.map(letter => start + letter))
  }

  words
}

// Compiles `given`, and returns whether it was accepted. It's asked about all of the lexicon's own
// words and stems, and about these others.
fn expect_same_as_plain(lexicon: Lexicon, given: Lexicon, scale: Scale, others: [Text]) -> Bool {
  entries = plain.entries_of(lexicon) else {
    expect wordforms.compile(given) fails _
    return false
  }

  dictionary = wordforms.compile(given)
  expect dictionary.form_count == entries.size
  for asked in others + entries.map(entry => entry.word) {
    readings = entries.filter(entry => entry.word == asked).map(entry => entry.reading)
    expect dictionary.analyze(asked)
      == readings.sorted_by(it => (it.is_variant, it.stem, it.grammar))
  }

  rows = lexicon.tables.flat_map(each_table => each_table.rows)
  grammars =
    Set.of(rows.map(row => row.grammar) + entries.map(entry => entry.reading.grammar)).keys()
  expect dictionary.grammars.sorted() == grammars.sorted()

  // The tables' grammars come first, and those of the extra forms next. That leaves stacked ones.
  of_rows = Set.of(rows.map(row => row.grammar))
  unstacked = of_rows.union(Set.of(lexicon.extras.map(extra => extra.grammar)))
  expect dictionary.grammars[..of_rows.size] == of_rows.keys()
  expect Set.of(dictionary.grammars[..unstacked.size]) == unstacked

  asked_grammars = Set.of(scale.grammars + grammars)
  for stem in Set.of(others + entries.map(entry => entry.reading.stem)) {
    own = entries.filter(entry => entry.reading.stem == stem)
    for grammar in asked_grammars {
      standard = own.first_where(entry => entry.reading == Reading { stem, grammar })
      expect dictionary.generate(stem, grammar) == standard?.word
    }
  }

  true
}

// A language that has a slip is filled in from code instead.
fn read_back(lexicon: Lexicon, edit rng: Rng) -> Lexicon {
  text = writing.text_of(lexicon, edit rng)
  if not has_slip(lexicon) { return wordforms.parse(text) }
  expect wordforms.parse(text) fails _
  lexicon
}

// All but the first are written as text and parsed.
type Kind = from_code | written | wide | stacked | with_missing

// Makes up a language, and returns whether it was accepted. The plain version is given the lexicon
// as it was made up, and so doesn't rely on `parse`.
fn expect_language(kind: Kind, edit rng: Rng) -> Bool {
  scale = if kind == :wide { wide(edit rng) } else { small }
  lexicon = match kind {
    :from_code | :written | :wide => scale.language(edit rng)
    :stacked => scale.stacked_language(edit rng)
    :with_missing => scale.language_with_missing_forms(edit rng)
  }

  given = if kind == :from_code { lexicon } else { read_back(lexicon, edit rng) }
  others = match kind {
    :from_code => all_words(4)
    :written | :wide => List.filled_by(40, _ => scale.word(edit rng, 0, 4))
    :stacked => all_words(3)
    :with_missing => all_words(3) + words_if_none_were_missing(lexicon)
  }

  expect_same_as_plain(lexicon, given, scale, others)
}

fn words_if_none_were_missing(lexicon: Lexicon) -> List<Text> {
  (plain.entries_of(Lexicon { ..lexicon, missing: [] }) else []).map(entry => entry.word)
}

// Returns how many of them were accepted.
fn expect_languages(kind: Kind, count: Int, seed: u64) -> Int {
  var rng = random.new(seed), accepted = 0
  for _ in 0..count { accepted += Int(expect_language(kind, edit rng)) }
  accepted
}

test "a language from code agrees with the plain version" (seed: u64) {
  _ = expect_languages(:from_code, 1, seed)
}

test "a thousand fixed languages from code agree with the plain version" {
  set_time_limit(120s)
  expect 500 < expect_languages(:from_code, 1000, 1) < 1000
}

test "a language with a table that has lost its rows agrees with the plain version" (seed: u64) {
  var rng = random.new(seed), lexicon = small.language(edit rng)
  lexicon.tables[rng.below(lexicon.tables.size)].rows.clear()
  _ = expect_same_as_plain(lexicon, lexicon, small, all_words(4))
}

test "a written language agrees with the plain version" (seed: u64) {
  _ = expect_languages(:written, 1, seed)
}

test "three hundred fixed written languages agree with the plain version" {
  set_time_limit(120s)
  expect 150 < expect_languages(:written, 300, 3) < 300
}

test "a hundred fixed languages with many letters and grammars agree with the plain version" {
  set_time_limit(120s)
  expect 50 < expect_languages(:wide, 100, 4) < 100
}

test "a language with stacked forms agrees with the plain version" (seed: u64) {
  _ = expect_languages(:stacked, 1, seed)
}

test "a thousand fixed languages with stacked forms agree with the plain version" {
  set_time_limit(120s)
  expect 500 < expect_languages(:stacked, 1000, 6) < 1000
}

test "a language with missing forms agrees with the plain version" (seed: u64) {
  _ = expect_languages(:with_missing, 1, seed)
}

test "a thousand fixed languages with missing forms agree with the plain version" {
  set_time_limit(120s)
  expect 400 < expect_languages(:with_missing, 1000, 7) < 1000
}

test "a language whose changes make its words very long agrees with the plain version" {
  _ = expect_languages(:with_missing, 1, 16515361897210172386)
}

test "listing any form as irregular, or giving it a variant, leaves the grammars in order" (
  seed: u64,
) {
  var rng = random.new(seed)
  var lexicon = each(small.stacked_language(edit rng), small.language_with_missing_forms(edit rng))

  // No row has either grammar, though the first may be a stacked one too.
  for grammar in ["one one", "extra"] {
    lexicon.extras.push(Listed { stem: "Z", grammar, form: "Z" })
  }

  _ = expect_same_as_plain(lexicon, lexicon, small, [])
  entries = plain.entries_of(lexicon) else return
  grammars = wordforms.compile(lexicon).grammars
  for (stem, grammar) in Set.of(entries.map(it => (it.reading.stem, it.reading.grammar))) {
    line: List<Listed> = [Listed { stem, grammar, form: "Z" }]
    others = lexicon.irregulars.filter(it => it.stem != stem or it.grammar != grammar)
    for listed in [
      Lexicon { ..lexicon, irregulars: line + others },
      Lexicon { ..lexicon, variants: line + lexicon.variants },
    ] {
      // What's stacked on the new spelling may clash with another form.
      dictionary = wordforms.compile(listed) catch _ {
        expect plain.entries_of(listed) is none
        continue
      }

      expect dictionary.grammars == grammars
    }
  }
}

// This one doesn't rely on the plain version.
test "what's produced is analyzed back, and is never a variant" (seed: u64) {
  var rng = random.new(seed)
  lexicon = small.language(edit rng)
  dictionary = wordforms.compile(lexicon) catch _ { return }
  for stem in all_words(3) {
    for grammar in small.grammars {
      form = dictionary.generate(stem, grammar) else continue
      readings = dictionary.analyze(form)
      expect readings.filter(it => it.stem == stem and it.grammar == grammar)
        == [Reading { stem, grammar }]
      expect not lexicon.variants.has(Listed { stem, grammar, form })
    }
  }

  for irregular in lexicon.irregulars {
    expect dictionary.generate(irregular.stem, irregular.grammar) == irregular.form
  }
}
