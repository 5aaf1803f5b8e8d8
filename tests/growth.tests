// Checks that the work grows no faster than the lexicon does. A test is stopped after a fixed
// number of steps, which comparing each of this many things with each other would go past.

import ./helpers { compiled }

const count = 250_000
const two_tables = "@table t\ng | ~\n@table u\nh | ~\n@stems t\ns\n"

// The second column is repeated, with a new number for each `%` and the one after it for `&`. That
// gives this many forms.
table Part          | start: Str                         | repeated: Str                                | forms: Int {
  stems             | "@table t\ng | ~\n@stems t"        | "\ns%"                                       | count
  same_stem         | "@table t\ng | ~\n@stems t"        | "\ns"                                        | 1
  rows              | "@stems t\ns\n@table t"            | "\ng% | ~%"                                  | count
  prefixes          | "@stems t\ns\n@table t"            | "\ng% | %~"                                  | count
  tables            | ""                                 | "\n@table t%\ng% | ~\n@stems t%\ns"          | count
  stem_variants     | "@table t\ng | ~\n@stems t\ns"     | " | s%"                                      | count + 1
  ending_variants   | "@stems t\ns\n@table t\ng | ~"     | " | ~%"                                      | count + 1
  listed_variants   | "@extras\ns | g | s\n@variants"    | "\ns | g | s%"                               | count + 1
  extras            | "@extras"                          | "\ns% | g% | s"                              | count
  irregulars        | ""                                 | "\n@extras\ns | g% | s\n@irregulars\ns | g% | s%" | count
  changes           | "@table t\ng | ~\n@stems t\ns"     | "\n@groups\nv% | s\n@changes\n[v%] | [v%]"   | 1
  members           | "@table t\ng | ~\n@stems t\ns\n@changes\n[v] | z\n@groups\nv |" | " m%"           | 1
  letters           | "@table t\ng | ~\n@changes\na | bb\n@stems t\n" | "a"                             | 1

  // Stacked forms.
  same_after_row    | "{two_tables}@after-rows u"        | "\nt | g"                                    | 2
  next_tables       | two_tables                         | "\n@table u%\nh% | ~\n@after-rows u%\nt | g" | count + 1
  same_grammar      | two_tables                         | "\n@table u%\nh | ~\n@after-rows u%\nt | g"  | 2
  earlier_tables    | two_tables                         | "\n@table t%\ng | ~\n@stems t%\ns\n@after-rows u\nt% | g" | 2
  stacked_stems     | two_tables                         | "\n@stems t\ns%\n@after-forms u\ns% | g"     | 2 * count + 1
  after_forms       | two_tables                         | "\n@extras\ns | g% | s\n@after-forms u\ns | g%" | 2 * count + 1
  stacked_variants  | "{two_tables}@after-rows u\nt | g\n@variants" | "\ns | g | s%"                    | 2 * count + 2
  rivals            | two_tables                         | "\n@extras\ns | g | s\n@table u%\nh | ~\n@after-rows u%\nt | g" | 2
  chain             | "{two_tables}@table v0\nh | ~"     | "\n@table v&\nh | ~\n@after-rows v&\nv% | h" | 1

  // Missing forms.
  same_missing      | "{two_tables}@after-rows u\nt | g\n@missing" | "\ns | g h"                        | 1
  missing_stems     | "{two_tables}@after-rows u\nt | g" | "\n@stems t\ns%\n@missing\ns% | g h"         | count + 2
  missing_rows      | two_tables                         | "\n@table t%\ng% | ~\n@stems t%\ns\n@missing\ns | g%" | 1
  missing_stacked   | two_tables                         | "\n@table u%\nh% | ~\n@after-rows u%\nt | g\n@missing\ns | g h%" | 1
  missing_and_extra | two_tables                         | "\n@table t%\ng% | ~\n@stems t%\ns\n@missing\ns | g%\n@extras\ns | h% | s" | count + 1
}

test "any one part of a lexicon can be very long" {
  part = each(Part.all)
  lines = List.filled_by(count, at => part.repeated.replace("%", "{at}").replace("&", "{at + 1}"))
  expect compiled(part.start + lines.join("")).form_count == part.forms
}

// There are 2^500 routes to the last form, and as many to its variant.
test "a form is built once, however many routes lead to it" {
  var text = "@table a0\ng | ~\n@table b0\ng | ~\n@stems a0\ns | z\n@stems b0\ns"
  for depth in 1..=500 {
    for name in ["a", "b"] {
      text.add("\n@table {name}{depth}\ng | ~x | ~x\n@after-rows {name}{depth}")
      text.add("\na{depth - 1} | g\nb{depth - 1} | g")
    }
  }

  dictionary = compiled(text)
  expect dictionary.form_count == 2 * 501
  expect dictionary.generate("s", "g" + " g".repeat(500)) == "s" + "x".repeat(500)
}
