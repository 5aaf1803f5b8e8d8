// Lets endings follow other endings, in a small Somali lexicon.

import wordforms { BadLine, Problem }
import ./helpers { compiled, expect_form, expect_variant, nouns_with, with_line }

const somali = """
  @changes
  o+k | ah
  o+t | ad
  k | g | y+_
  @table masculine
  singular | ~
  plural | ~yo
  @table feminine
  plural | ~o
  @table the-k
  definite | ~ka
  @table the-t
  definite | ~ta
  @table my-k
  my | ~kay | ~key
  @stems masculine
  libaax
  guri
  @stems feminine
  naag
  gabadh | gabar
  @irregulars
  gabadh | plural | gabdho
  guri | plural | guryo
  @after-rows the-k
  feminine | plural
  my-k | my
  @after-rows my-k
  feminine | plural
  @after-rows the-t
  masculine | plural
  @after-forms the-k
  """

// What's added starts at line 33, under `@after-forms the-k`.
fn with_added(lines: Str) -> Text { "{somali}\n{lines}" }

fn without_lines(first: Int, last: Int) -> Text {
  var lines = somali.lines()
  lines.remove_range(first - 1, last)
  lines.join("\n")
}

test "a form takes further endings, and so do the forms that those make" {
  dictionary = compiled(somali)
  expect_form(dictionary, "naag", "plural", "naago")
  expect_form(dictionary, "naag", "plural definite", "naagaha")
  expect_form(dictionary, "naag", "plural my", "naagahay")
  expect_form(dictionary, "naag", "plural my definite", "naagahayga")
  expect_variant(dictionary, "naag", "plural my definite", "naagaheyga")
  expect dictionary.generate("naag", each("definite", "plural definite my")) is none
  expect dictionary.form_count == 18
  expect dictionary.grammars == [
    "singular", "plural", "definite", "my", "plural definite", "plural my", "plural my definite",
  ]
}

test "endings go on an irregular form, and not on the one that it replaced" {
  dictionary = compiled(somali)
  expect_form(dictionary, "gabadh", "plural definite", "gabdhaha")
  expect_form(dictionary, "gabadh", "plural my definite", "gabdhahayga")
  expect dictionary.analyze(each("gabadhaha", "gabaraha")) == []
}

test "further endings go on a form's variants" {
  dictionary = compiled(without_lines(23, 23))
  expect_form(dictionary, "gabadh", "plural definite", "gabadhaha")
  expect_variant(dictionary, "gabadh", "plural definite", "gabaraha")
  expect_variant(dictionary, "gabadh", "plural my definite", "gabaraheyga")
  expect dictionary.analyze("gabdhaha") == []
}

test "a variant that comes to spell the standard form isn't a variant" {
  dictionary = compiled(with_added("@changes\ney+g | ay+g"))
  expect_variant(dictionary, "naag", "plural my", "naagahey")
  expect_form(dictionary, "naag", "plural my definite", "naagahayga")
}

test "one form can take other tables than its row's" {
  expect_form(compiled(somali), "libaax", "plural definite", "libaaxyada")
  expect_form(compiled(somali), "guri", "plural definite", "guryada")

  dictionary = compiled(with_added("guri | plural"))
  expect_form(dictionary, "guri", "plural definite", "guryaha")
  expect dictionary.analyze("guryada") == []
  expect_form(dictionary, "libaax", "plural definite", "libaaxyada")
}

test "a form with tables of its own takes none of its row's" {
  dictionary = compiled(with_added("naag | plural"))
  expect_form(dictionary, "naag", "plural definite", "naagaha")
  expect dictionary.analyze(each("naagahay", "naagahayga")) == []
}

test "a stacked form can be irregular, and a listed variant takes endings" {
  dictionary = compiled(
    with_added("@irregulars\nnaag | plural my | naagtay\n@variants\ngabadh | plural | gabdo")
  )
  expect_form(dictionary, "naag", "plural my definite", "naagtayga")
  expect dictionary.analyze(each("naagahay", "naagahey", "naagahayga")) == []
  expect_variant(dictionary, "gabadh", "plural definite", "gabdaha")
  expect_form(dictionary, "gabadh", "plural definite", "gabdhaha")
}

test "an extra form can take endings, but a form that nothing gives can't" {
  dictionary = compiled(with_added("nin | plural\n@extras\nnin | plural | niman"))
  expect_form(dictionary, "nin", "plural definite", "nimanka")
  expect compiled(with_added("nin | plural")) fails Problem.unknown_earlier_form("nin", "plural")
  expect compiled(with_added("naag | my")) fails Problem.unknown_earlier_form("naag", "my")
}

test "a stacked form can have lines of its own, even for a table that it has been through" {
  dictionary = compiled(with_added("@after-forms my-k\nnaag | plural my"))
  expect_form(dictionary, "naag", "plural my my", "naagahaygay")
  expect_form(dictionary, "naag", "plural my my definite", "naagahaygayga")
  expect dictionary.generate("naag", "plural my definite") is none
}

test "two stacked forms that differ are refused" {
  expect compiled(
    with_added("@after-rows the-t\nfeminine | plural")
  ) fails Problem.two_standard_forms("naag", "plural definite", "naagaha", "naagada")
}

test "an extra form clashes with a stacked one, unless an irregular form replaces both" {
  extra = "@extras\nnaag | plural definite | naagihii"
  expect nouns_with(extra) fails Problem.two_standard_forms(
    "naag",
    "plural definite",
    "naagihii",
    "naagaha",
  )

  dictionary = nouns_with("{extra}\n@irregulars\nnaag | plural definite | naagaa")
  expect dictionary.form_count == 12
  expect_form(dictionary, "naag", "plural definite", "naagaa")
  expect dictionary.analyze(each("naagihii", "naagaha")) == []
}

test "a join that has lost its ending stays until the end of that step, and no longer" {
  (neighbors, forms) = each(("_+#", "naag naak naakka"), ("_#", "naak naag naagka"))
  dictionary = nouns_with("@changes\no | | +_#\ng | k | {neighbors}")
  for at, grammar in ["singular", "plural", "plural definite"] {
    expect dictionary.generate("naag", grammar) == forms.words().list()[at]
  }
}

test "each step makes every change again, on the whole word" {
  dictionary = compiled(with_added("@changes\nb | bb"))
  expect_form(dictionary, "gabadh", "plural", "gabdho")
  expect_form(dictionary, "gabadh", "plural definite", "gabbdhaha")
  expect_form(dictionary, "gabadh", "plural my definite", "gabbbbdhahayga")
}

test "a stacking line without just two cells is refused, and so is a list of stems" {
  text = with_line(somali, 31, each("masculine", "masculine | plural | the-t"))
  expect compiled(text) fails BadLine { line: 31, mistake: :bad_after_row }
  expect compiled(with_added("guri, naag | plural")) fails BadLine { line: 33, mistake: :comma }
}

test "an @after-rows line about an unknown table or row is refused" {
  expect compiled(with_line(somali, 31, "masculin | plural")) fails Problem.unknown_earlier_table(
    "masculin"
  )
  expect compiled(with_line(somali, 31, "masculine | plurl")) fails Problem.unknown_earlier_row(
    "masculine",
    "plurl",
  )
  expect compiled(with_line(somali, 27, "my-k | plural my")) fails Problem.unknown_earlier_row(
    "my-k",
    "plural my",
  )
}

test "a stacking line is refused if its next table is unknown or has no rows" {
  expect compiled(without_lines(13, 13)) fails Problem.empty_next_table("the-t")
  line = each("@after-rows a\nfeminine | plural", "@after-forms a\nguri | plural")
  expect compiled(with_added(line)) fails Problem.unknown_next_table("a")
  expect compiled(with_added("@table a\n{line}")) fails Problem.empty_next_table("a")
}

test "a stacking heading with no lines is accepted, whatever it names" {
  text = with_added("@after-rows a\n@after-forms a\n@table b\n@after-rows b\n@after-forms b")
  expect compiled(text).form_count == compiled(somali).form_count
}

test "a loop is refused, even if no stem reaches it" {
  start = each(copy somali, without_lines(16, 24))
  expect compiled("{start}\n@after-rows my-k\nthe-k | definite") fails Problem.table_loop([
    "my-k", "the-k",
  ])
  expect compiled("{start}\n@after-rows the-t\nthe-t | definite") fails Problem.table_loop([
    "the-t",
  ])
}

test "stacked forms share the graph as well as if their endings were written out" {
  stems = "@stems t\nbil\nnaag\nil\nkeen"
  stacked = compiled("@table t\na | ma~o\n@table u\nb | ku~ka\n@after-rows u\nt | a\n{stems}")
  flat = compiled("@table t\na | ma~o\na b | kuma~oka\n{stems}")
  expect stacked.generate("bil", "a b") == "kumabiloka"
  expect (stacked.state_count, stacked.arc_count) == (flat.state_count, flat.arc_count)
}
