// Checks the rules in NOTES.md on made-up languages. They have only three letters, so their words
// often overlap and have several readings.

import random { Rng }
import wordforms { Change, Ending, Group, Lexicon, Listed, Piece, Reading, Row, Stem, Table }
import ./plain

const alphabet: List<Text> = ["a", "á", "𐒁"]
const grammars: List<Text> = ["one", "two", "three", "four"]

fn pick<T: Copy>(edit rng: Rng, items: [T]) -> T { items[rng.below(items.size)] }

fn word(edit rng: Rng, shortest: Int, longest: Int) -> Text {
  List
    .filled_by(shortest + rng.below(longest - shortest + 1), _ => pick(edit rng, alphabet))
    .join("")
}

fn ending(edit rng: Rng) -> Ending {
  Ending {
    prefix: if rng.chance(0.3) { word(edit rng, 1, 2) } else { "" },
    suffix: word(edit rng, 0, 2),
  }
}

fn pieces(edit rng: Rng, most: Int) -> List<Piece> {
  List.filled_by(rng.below(most + 1), _ => match rng.below(4) {
    0 => Piece.join
    1 => Piece.group(if rng.chance(0.5) { "short" } else { "long" })
    else => Piece.letters(word(edit rng, 1, 2))
  })
}

fn change(edit rng: Rng) -> Change {
  var left = pieces(edit rng, 2), right = pieces(edit rng, 1), to = pieces(edit rng, 2)
  from = pieces(edit rng, 2)
  if rng.chance(0.15) { left.insert(0, :edge) }
  if rng.chance(0.15) { right.push(:edge) }
  to.retain(
    piece => piece is not :group(_) or (left + from + right).count(other => other == piece) == 1
  )
  Change { from, to, left, right }
}

// The two tables share a grammar, so some of these languages contradict themselves.
fn language(edit rng: Rng) -> Lexicon {
  tables = List.filled_by(2, number => Table {
    name: "{number}",
    rows: grammars[number * 2..3 + number].map(grammar => Row {
      grammar,
      ending: ending(edit rng),
      variants: List.filled_by(rng.below(2), _ => ending(edit rng)),
    }),
  })

  stems = List.filled_by(1 + rng.below(6), _ => Stem {
    text: word(edit rng, 1, 3),
    table_name: "{rng.below(2)}",
    variants: List.filled_by(rng.below(2), _ => word(edit rng, 1, 3)),
  })

  Lexicon {
    tables,
    groups: [
      Group { name: "short", members: ["a", "á"] },
      Group { name: "long", members: ["a", "a𐒁", "𐒁", "𐒁áa"] },
    ],
    changes: List.filled_by(rng.below(5), _ => change(edit rng)),
    extras: List.filled_by(rng.below(2), _ => Listed {
      stem: word(edit rng, 1, 3),
      grammar: pick(edit rng, grammars),
      form: word(edit rng, 1, 4),
    }),
    irregulars: List.filled_by(rng.below(3), _ => listed(edit rng, stems, tables)),
    variants: List.filled_by(rng.below(3), _ => listed(edit rng, stems, tables)),
    stems,
  }
}

// This is usually about a form that the stem has.
fn listed(edit rng: Rng, stems: [Stem], tables: [Table]) -> Listed {
  stem = pick(edit rng, stems)
  rows = tables[Int(stem.table_name == "1")].rows
  grammar = if rng.chance(0.9) { pick(edit rng, rows).grammar } else { pick(edit rng, grammars) }
  Listed { stem: stem.text, grammar, form: word(edit rng, 1, 3) }
}

fn all_words(longest: Int) -> List<Text> {
  var words: List<Text> = [""]
  for _ in 0..longest {
    words = [""] + words.flat_map(start => alphabet.map(letter => start + letter))
  }

  words
}

// Returns whether the lexicon was accepted.
fn expect_same_as_plain(lexicon: Lexicon) -> Bool {
  entries = plain.entries_of(lexicon) else {
    expect wordforms.compile(lexicon) fails _
    return false
  }

  dictionary = wordforms.compile(lexicon)
  expect dictionary.form_count == entries.size
  for asked in all_words(4) + entries.map(entry => entry.word) {
    readings = entries.filter(entry => entry.word == asked).map(entry => entry.reading)
    expect dictionary.analyze(asked)
      == readings.sorted_by(it => (it.is_variant, it.stem, it.grammar))
  }

  for stem in all_words(3) {
    for grammar in grammars {
      standard = entries.first_where(entry => entry.reading == Reading { stem, grammar })
      expect dictionary.generate(stem, grammar) == standard?.word
    }
  }

  true
}

test "a made-up language has the same words as in the plain version" (seed: u64) {
  var rng = random.new(seed)
  _ = expect_same_as_plain(language(edit rng))
}

test "so do a thousand fixed ones, and most of those are accepted" {
  set_time_limit(120s)
  var rng = random.new(1), accepted = 0
  for _ in 0..1000 { accepted += Int(expect_same_as_plain(language(edit rng))) }
  expect 500 < accepted < 1000
}

// This one doesn't rely on the plain version.
test "what's produced is analyzed back, and is never a variant" (seed: u64) {
  var rng = random.new(seed)
  lexicon = language(edit rng)
  dictionary = wordforms.compile(lexicon) catch _ { return }
  for stem in all_words(3) {
    for grammar in grammars {
      form = dictionary.generate(stem, grammar) else continue
      readings = dictionary.analyze(form)
      expect readings.filter(it => it.stem == stem and it.grammar == grammar)
        == [Reading { stem, grammar }]
      expect not lexicon.variants.has(Listed { stem, grammar, form })
    }
  }

  for irregular in lexicon.irregulars {
    expect dictionary.generate(irregular.stem, irregular.grammar) == irregular.form
  }
}
