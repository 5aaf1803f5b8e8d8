// What the tests of written lexicons share.

import wordforms { Dictionary, Reading }

pub fn compiled(text: Str) -> Dictionary { wordforms.compile(wordforms.parse(text)) }

const nouns = """
  @table feminine
  singular | ~
  plural | ~o
  @table the
  definite | ~ka
  @changes
  o+k | ah
  @after-rows the
  feminine | plural
  @stems feminine
  naag
  gabadh | gabar
  lo'
  """

// Adds lines to a lexicon of 12 forms. They start at line 14, under `@stems feminine`.
pub fn nouns_with(lines: Str) -> Dictionary { compiled("{nouns}\n{lines}") }

// Lines are numbered from 1.
pub fn with_line(text: Str, number: Int, line: Str) -> Text {
  var lines = text.lines()
  lines[number - 1] = line
  lines.join("\n")
}

// The form is produced, and has no other reading.
pub fn expect_form(dictionary: Dictionary, stem: Str, grammar: Str, form: Str) {
  expect dictionary.generate(stem, grammar) == form
  expect dictionary.analyze(form) == [Reading { stem, grammar }]
}

pub fn expect_variant(dictionary: Dictionary, stem: Str, grammar: Str, word: Str) {
  expect dictionary.analyze(word) == [Reading { stem, grammar, is_variant: true }]
}
