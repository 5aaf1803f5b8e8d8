// Makes the slips that would teach a child a wrong word, in a lexicon of 13 lines.

import wordforms { BadLine, Dictionary, Reading }

const sound = """
  @table feminine
  singular | ~
  definite | ~ta
  plural | ~o
  @groups
  before-d | a e i o u '
  @changes
  l+t | sh
  t | d | [before-d]+_
  @stems feminine
  bil
  lo'
  sonkor
  """

// What's added starts at line 14, under `@stems feminine`.
fn with_added(lines: Str) -> Text { "{sound}\n{lines}" }

fn compiled(text: Str) -> Dictionary { wordforms.compile(wordforms.parse(text)) }

fn expect_refused(text: Str, line: Int, advice: [Str]) {
  expect wordforms.parse(text) fails BadLine { line, .. }
  _ = wordforms.parse(text) catch bad {
    for part in advice { expect "{bad}".contains(part) }
  }
}

fn expect_form(dictionary: Dictionary, stem: Str, grammar: Str, form: Str) {
  expect dictionary.generate(stem, grammar) == form
  expect dictionary.analyze(form) == [Reading { stem, grammar }]
}

test "without a slip, the words are right" {
  dictionary = compiled(sound)
  expect dictionary.form_count == 9
  expect_form(dictionary, "bil", "definite", "bisha")
  expect_form(dictionary, "lo'", "definite", "lo'da")
  expect_form(dictionary, "sonkor", "plural", "sonkoro")
}

test "a heading that has lost its @ isn't taken for a stem" {
  heading = each(
    "missing",
    "irregulars",
    "stems masculine",
    "after-rows the",
    "missing // no plural",
    "missing // stem | grammar",
    "stems\tmasculine",
    "table a,b",
  )

  expect_refused(with_added("{heading}\nsonkor | plural"), 14, ["an @ before", "a | after"])
}

test "a stem may be spelled like a heading if it has a bar, or like a part of one" {
  dictionary = compiled(with_added("missing |\ntable\nstems of rice"))
  expect dictionary.form_count == 18
  expect_form(dictionary, "missing", "definite", "missingta")
  expect_form(dictionary, "table", "definite", "tableda")
  expect_form(dictionary, "stems of rice", "definite", "stems of riceda")
}

test "a heading that's commented out, or also misspelled, isn't caught" {
  dictionary = compiled(with_added("{each("// @missing", "mising", "Missing")}\nsonkor | plural"))
  expect dictionary.generate("sonkor", "plural") == "sonkoro"
}
