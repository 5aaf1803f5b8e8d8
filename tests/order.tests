// Checks the order of a dictionary's grammars, and which of several mistakes is named.

import wordforms { Problem }
import ./helpers { compiled, nouns_with }

test "the rows' grammars come first, then the extra forms' by stem, and then the stacked ones" {
  expect nouns_with("@extras\ndheh | past | yidhi\nnaag | calling | naagyahay").grammars
    == ["singular", "plural", "definite", "calling", "past", "plural definite"]
}

test "listing a stacked form doesn't move its grammar" {
  stacked = """
    @table feminine
    singular | ~
    definite | ~ta
    plural | ~o
    @table the
    definite | ~ka
    @after-rows the
    feminine | plural
    @stems feminine
    bil
    lo'
    sonkor
    @extras
    dheh | past | yidhi
    """

  listed = each(
    "",
    "@variants\nbil | plural definite | bilaha",
    "@irregulars\nbil | plural definite | bilaha",
  )

  expect compiled("{stacked}\n{listed}").grammars
    == ["singular", "definite", "plural", "past", "plural definite"]
}

test "of two mistakes, the earlier stem's is named, or else the one about a missing form" {
  start = "@missing\ngabadh | plurl\n@irregulars\n"
  expect nouns_with(start + "naag | plurl | naagyo") fails Problem.no_regular_form("naag", "plurl")
  expect nouns_with(start + "gabadh | plrl | gabdho") fails Problem.unknown_missing_form(
    "gabadh",
    "plurl",
  )
  expect nouns_with(start + "gabadh | plurl | gabdho") fails Problem.listed_missing_form(
    "gabadh",
    "plurl",
  )
}

test "a grammar that only an irregular form has is judged after the stem's others" {
  lines = "@irregulars\nnaag | plurl | naagyo\n@variants\nnaag | plural definite | naagaha"
  expect nouns_with(lines) fails Problem.variant_is_standard("naag", "plural definite", "naagaha")
}
