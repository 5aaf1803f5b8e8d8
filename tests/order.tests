// Checks the order of a dictionary's grammars.

import ./helpers { compiled }

test "listing a stacked form doesn't move its grammar" {
  stacked = """
    @table feminine
    singular | ~
    definite | ~ta
    plural | ~o
    @table the
    definite | ~ka
    @after-rows the
    feminine | plural
    @stems feminine
    bil
    lo'
    sonkor
    @extras
    dheh | past | yidhi
    """

  listed = each(
    "",
    "@variants\nbil | plural definite | bilaha",
    "@irregulars\nbil | plural definite | bilaha",
  )

  expect compiled("{stacked}\n{listed}").grammars
    == ["singular", "definite", "plural", "past", "plural definite"]
}
