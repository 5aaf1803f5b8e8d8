// Compiles lexicons that are larger than any family's, checks every form both ways, and prints how
// long that took.

import random { Rng }
import wordforms { Dictionary, Lexicon, Listed, Missing, Reading }

const consonants: List<Text> =
  "b t j x kh d r s sh dh c g f q k l m n w h y".words().map(it => copy it)

const vowels: List<Text> = "a e i o u aa ee ii oo uu".words().map(it => copy it)

const changes = """
  @groups
  before-d | a e i o u c d h q w x y
  before-g | aa g i w y
  before-a | c h q x
  vowel    | a e i o u
  @changes
  l+t | sh
  l+n | ll
  r+n | rr
  +t  |     | dh_
  t   | d   | [before-d]+_
  k   | g   | [before-g]+_
  k   |     | [before-a]+_
  e+k | ah
  o+k | ah
  o   | a   | _+d
  m   | n   | _#
  m   | n   | _+t
  m   | n   | _+k
  k   | g   | _#
  k   | g   | _+t
      | y   | i+_[vowel]
      | y   | a+_o
  e   | ay  | _+a
  s+t | ss
  +s  | sh  | j_

  """

data Mismatch { what: Text }

fn syllables(edit rng: Rng, count: Int) -> Text {
  var text = ""
  for _ in 0..count {
    text.add(consonants[rng.below(consonants.size)] + vowels[rng.below(vowels.size)])
  }

  text
}

// Each of five tables has `row_count` endings, of which some have a prefix or a variant.
fn made_up_language(stem_count: Int, row_count: Int) -> Text {
  var rng = random.new(1), text: Text = changes
  for number in 0..5 {
    text.add("@table t{number}\n")
    for row in 0..row_count {
      prefix = if row % 20 == 19 { "ma" } else { "" }
      start = ["t", "k", "n", "s", "a", "o"][rng.below(6)]
      ending = "{prefix}~{start}{vowels[rng.below(5)]}{syllables(edit rng, rng.below(3))}"
      variant = if row % 10 == 0 { "{ending}y" } else { "" }
      text.add("class {number} form {row} | {ending} | {variant}\n")
    }

    text.add("@stems t{number}\n")
    for _ in 0..stem_count / 5 {
      text.add("{syllables(edit rng, 1 + rng.below(3))}{consonants[rng.below(consonants.size)]}\n")
    }
  }

  text
}

// Every row of each table is followed by the next table.
fn stacked_language(stem_count: Int, row_counts: [Int]) -> Text {
  var rng = random.new(1), text: Text = changes
  for depth, row_count in row_counts {
    text.add("@table t{depth}\n")
    for row in 0..row_count { text.add("{depth}.{row} | ~{syllables(edit rng, 1)}\n") }
    if depth + 1 == row_counts.size { continue }
    text.add("@after-rows t{depth + 1}\n")
    for row in 0..row_count { text.add("t{depth} | {depth}.{row}\n") }
  }

  text.add("@stems t0\n")
  for _ in 0..stem_count { text.add("{syllables(edit rng, 4)}\n") }
  text
}

fn expect_pair(dictionary: Dictionary, stem: Str, grammar: Str, form: Str) fails Mismatch {
  if dictionary.generate(stem, grammar) != form
      or not dictionary.analyze(form).has(Reading { stem, grammar }) {
    fail Mismatch { what: "{stem.first_bytes(40)} ({grammar})" }
  }
}

fn check_language(stem_count: Int, row_count: Int) {
  lexicon = wordforms.parse(made_up_language(stem_count, row_count))
  start = Clock.monotonic()
  dictionary = wordforms.compile(lexicon)
  Console.print("{stem_count} stems with {row_count} endings each")
  Console.print("  {dictionary.form_count} forms compiled in {(Clock.monotonic() - start).ms()} ms")
  Console.print("  {dictionary.state_count} states and {dictionary.arc_count} arcs")

  var all = List<(Str, Str)>()
  for stem in lexicon.stems {
    rows =
      lexicon.tables.first_where(it => it.name == stem.table_name)?.rows else panic("it compiled")
    for row in rows {
      form = dictionary.generate(stem.text, row.grammar) else fail Mismatch { what: stem.text }
      expect_pair(dictionary, stem.text, row.grammar, form)
    }

    all.push((stem.text, rows[all.size % rows.size].grammar))
  }

  time_lookups(dictionary, all)
}

// Generating searches a stem's endings, so a stem with a million is only asked for some of them.
fn check_stacked(stem_count: Int, row_counts: [Int], stride: Int = 1) {
  lexicon = wordforms.parse(stacked_language(stem_count, row_counts))
  start = Clock.monotonic()
  dictionary = wordforms.compile(lexicon)
  Console.print("{stem_count} stems with stacked tables of {row_counts} endings")
  Console.print("  {dictionary.form_count} forms compiled in {(Clock.monotonic() - start).ms()} ms")
  Console.print("  {dictionary.state_count} states and {dictionary.arc_count} arcs")

  // A stem has a form for each grammar that starts with a row of the first table.
  stems = Set.of(lexicon.stems.map(it => it.text))
  grammars = dictionary.grammars.filter(grammar => grammar.starts_with("0."))
  if stems.size * grammars.size != dictionary.form_count { fail Mismatch { what: "the count" } }
  for stem in stems {
    for at in 0..grammars.size by stride {
      form = dictionary.generate(stem, grammars[at]) else fail Mismatch { what: stem }
      expect_pair(dictionary, stem, grammars[at], form)
    }
  }
}

// Each stem lacks one form at each depth, and so 61 + 6 + 1 of its 610.
fn check_missing(stem_count: Int) {
  var lexicon = wordforms.parse(stacked_language(stem_count, [10, 10, 5]))
  stems = Set.of(lexicon.stems.map(it => it.text)).keys()
  for at, stem in stems {
    for grammar in missing_of(at) { lexicon.missing.push(Missing { stem, grammar }) }
  }

  start = Clock.monotonic()
  dictionary = wordforms.compile(lexicon)
  Console.print("{stem_count} stems with stacked tables, and {lexicon.missing.size} missing forms")
  Console.print("  {dictionary.form_count} forms compiled in {(Clock.monotonic() - start).ms()} ms")

  if dictionary.form_count != stems.size * (610 - 68) { fail Mismatch { what: "the count" } }
  grammars = dictionary.grammars.filter(grammar => grammar.starts_with("0."))
  for at, stem in stems {
    missing = missing_of(at)
    for grammar in grammars {
      is_gone = missing.any(earlier => grammar.starts_with(earlier))
      if (dictionary.generate(stem, grammar) is none) != is_gone {
        fail Mismatch { what: "{stem} ({grammar})" }
      }
    }
  }
}

fn missing_of(number: Int) -> List<Text> {
  ["0.{number % 9}", "0.9 1.{number % 7}", "0.9 1.9 2.{number % 5}"]
}

// The order is random, so that one lookup doesn't warm the cache for the next.
fn time_lookups(dictionary: Dictionary, analyses: [(Str, Str)]) {
  var rng = random.new(2)
  asked = List.filled_by(200_000, _ => analyses[rng.below(analyses.size)])

  start = Clock.monotonic()
  forms = asked.filter_map(((stem, grammar)) => dictionary.generate(stem, grammar))
  generated = Clock.monotonic()
  reading_count = forms.sum(form => dictionary.analyze(form).size)
  analyzed = Clock.monotonic()

  Console.print("  {(generated - start).micros() * 1000 / asked.size} ns to generate a form")
  Console.print("  {(analyzed - generated).micros() * 1000 / asked.size} ns to analyze a word")
  if reading_count < asked.size { fail Mismatch { what: "some timed lookups" } }
}

// Nothing may recurse on a word's letters. These two share all but their last, so they're merged.
fn check_long_words() {
  start = "ab".repeat(500_000)
  extras: List<Listed> = [
    Listed { stem: "{start}c", grammar: "long", form: "{start}x" },
    Listed { stem: "{start}d", grammar: "long", form: "{start}y" },
  ]

  dictionary = wordforms.compile(Lexicon { extras })
  for extra in extras {
    expect_pair(dictionary, extra.stem, extra.grammar, extra.form)
  }
}

fn main() {
  check_language(2_000, 30)
  check_language(50_000, 100)
  check_language(500, 2_000)
  check_stacked(2_000, [10, 10, 5])
  check_missing(500)
  check_long_words()

  // slow/extremes.sh asks for these.
  if Env.args() is ["extremes"] {
    check_stacked(500_000, [1, 1, 1])
    check_stacked(1, [100, 100, 100], stride: 5_003)
    check_missing(10_000)
  }
}
