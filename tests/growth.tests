// Checks that the work grows no faster than the lexicon does. A test is stopped after a fixed
// number of steps, which comparing each of this many things with each other would go past.

import wordforms

const count = 250_000

// The second column is repeated, with a new number for each `%`, and gives this many forms.
table Part        | start: Str                      | repeated: Str                              | forms: Int {
  stems           | "@table t\ng | ~\n@stems t"     | "\ns%"                                     | count
  same_stem       | "@table t\ng | ~\n@stems t"     | "\ns"                                      | 1
  rows            | "@stems t\ns\n@table t"         | "\ng% | ~%"                                | count
  prefixes        | "@stems t\ns\n@table t"         | "\ng% | %~"                                | count
  tables          | ""                              | "\n@table t%\ng% | ~\n@stems t%\ns"        | count
  stem_variants   | "@table t\ng | ~\n@stems t\ns"  | " | s%"                                    | count + 1
  ending_variants | "@stems t\ns\n@table t\ng | ~"  | " | ~%"                                    | count + 1
  listed_variants | "@extras\ns | g | s\n@variants" | "\ns | g | s%"                             | count + 1
  extras          | "@extras"                       | "\ns% | g% | s"                            | count
  irregulars      | ""                              | "\n@extras\ns | g% | s\n@irregulars\ns | g% | s%" | count
  changes         | "@table t\ng | ~\n@stems t\ns"  | "\n@groups\nv% | s\n@changes\n[v%] | [v%]" | 1
  members         | "@table t\ng | ~\n@stems t\ns\n@changes\n[v] | z\n@groups\nv |" | " m%"      | 1
  letters         | "@table t\ng | ~\n@changes\na | bb\n@stems t\n" | "a"                        | 1
}

test "any one part of a lexicon can be very long" {
  part = each(Part.all)
  text = part.start + List.filled_by(count, at => part.repeated.replace("%", "{at}")).join("")
  expect wordforms.compile(wordforms.parse(text)).form_count == part.forms
}
