// Checks the rules in NOTES.md on made-up languages.

import random
import wordforms { Lexicon, Listed, Reading }
import ./made_up { alphabet, grammars, language }
import ./plain

fn all_words(longest: Int) -> List<Text> {
  var words: List<Text> = [""]
  for _ in 0..longest {
    words = [""] + words.flat_map(start => alphabet.map(letter => start + letter))
  }

  words
}

// Returns whether the lexicon was accepted.
fn expect_same_as_plain(lexicon: Lexicon) -> Bool {
  entries = plain.entries_of(lexicon) else {
    expect wordforms.compile(lexicon) fails _
    return false
  }

  dictionary = wordforms.compile(lexicon)
  expect dictionary.form_count == entries.size
  for asked in all_words(4) + entries.map(entry => entry.word) {
    readings = entries.filter(entry => entry.word == asked).map(entry => entry.reading)
    expect dictionary.analyze(asked)
      == readings.sorted_by(it => (it.is_variant, it.stem, it.grammar))
  }

  for stem in all_words(3) {
    for grammar in grammars {
      standard = entries.first_where(entry => entry.reading == Reading { stem, grammar })
      expect dictionary.generate(stem, grammar) == standard?.word
    }
  }

  true
}

test "a made-up language has the same words as in the plain version" (seed: u64) {
  var rng = random.new(seed)
  _ = expect_same_as_plain(language(edit rng))
}

test "so do a thousand fixed ones, and most of those are accepted" {
  set_time_limit(120s)
  var rng = random.new(1), accepted = 0
  for _ in 0..1000 { accepted += Int(expect_same_as_plain(language(edit rng))) }
  expect 500 < accepted < 1000
}

// This one doesn't rely on the plain version.
test "what's produced is analyzed back, and is never a variant" (seed: u64) {
  var rng = random.new(seed)
  lexicon = language(edit rng)
  dictionary = wordforms.compile(lexicon) catch _ { return }
  for stem in all_words(3) {
    for grammar in grammars {
      form = dictionary.generate(stem, grammar) else continue
      readings = dictionary.analyze(form)
      expect readings.filter(it => it.stem == stem and it.grammar == grammar)
        == [Reading { stem, grammar }]
      expect not lexicon.variants.has(Listed { stem, grammar, form })
    }
  }

  for irregular in lexicon.irregulars {
    expect dictionary.generate(irregular.stem, irregular.grammar) == irregular.form
  }
}
