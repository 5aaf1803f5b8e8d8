// Marks forms as missing, in a small Somali lexicon.

import wordforms { BadLine, Dictionary, Lexicon, Missing, Problem, Reading }
import ./helpers { compiled, expect_form, expect_variant, nouns_with }

const somali = """
  @changes
  o+k | ah
  k | g | y+_
  @table feminine
  singular | ~
  definite | ~ta
  plural | ~o
  @table my-k
  my | ~kay | ~key
  @table the-k
  definite | ~ka
  @after-rows my-k
  feminine | plural
  @after-rows the-k
  feminine | plural
  my-k | my
  @stems feminine
  naag
  sonkor | sokor
  @missing
  """

// These lines start at line 21, under `@missing`.
fn with_lines(lines: Str) -> Dictionary { compiled("{somali}\n{lines}") }

test "a missing form is gone, with its variants and all that's stacked on it" {
  dictionary = with_lines("sonkor | plural")
  for grammar in ["plural", "plural definite", "plural my", "plural my definite"] {
    expect dictionary.generate("sonkor", grammar) is none
  }

  expect dictionary.analyze(each("sonkoro", "sokoro", "sonkoraha", "sonkorahayga")) == []
}

test "a missing form leaves its stem's other forms, and other stems'" {
  dictionary = with_lines("sonkor | plural")
  expect_form(dictionary, "sonkor", "definite", "sonkorta")
  expect_variant(dictionary, "sonkor", "definite", "sokorta")
  expect_form(dictionary, "naag", "plural", "naago")
}

fn form_count(lines: Str) -> Int { with_lines(lines).form_count }

test form_count {
  "// sonkor | plural"               => 24
  "sonkor | plural"                  => 12
  "sonkor | plural\nsonkor | plural" => 12
  "sonkor | plural my"               => 16
  "sonkor | plural\nnaag | plural"   => 6
}

test "a stacked form can be missing" {
  dictionary = with_lines("sonkor | plural my")
  expect_form(dictionary, "sonkor", "plural", "sonkoro")
  expect_form(dictionary, "sonkor", "plural definite", "sonkoraha")
  expect dictionary.analyze(each("sonkorahay", "sokorahey", "sonkorahayga")) == []
}

test "the form that's spelled like the stem can be missing" {
  dictionary = with_lines("sonkor | singular")
  expect dictionary.analyze("sonkor") == []
  expect_form(dictionary, "sonkor", "definite", "sonkorta")
  expect_form(dictionary, "sonkor", "plural definite", "sonkoraha")
}

test "a missing form leaves another reading of the same word" {
  other = Reading { stem: "sonkoro", grammar: "singular" }
  expect with_lines("sonkor | plural\n@stems feminine\nsonkoro").analyze("sonkoro") == [other]
  expect with_lines("// sonkor | plural\n@stems feminine\nsonkoro").analyze("sonkoro")
    == [Reading { stem: "sonkor", grammar: "plural" }, other]
}

test "a stacked grammar isn't listed once no stem has it" {
  expect with_lines("sonkor | plural\nnaag | plural").grammars
    == ["singular", "definite", "plural", "my"]
  expect with_lines("sonkor | plural my\nnaag | plural my").grammars
    == ["singular", "definite", "plural", "my", "plural definite"]
}

test "a form is missing whichever tables would give it, even if they clash or leave no letters" {
  more = each("@table other\nplural | ~yo\n@stems other\nsonkor", "@changes\nsonkor+o |")
  expect with_lines(more) fails _
  expect with_lines("sonkor | plural\n{more}").form_count == 12
}

test "a grammar that's gone with an earlier form can come from elsewhere, without that row's tables" {
  more = each(
    "@table other\nplural my | ~kay\n@stems other\nsonkor",
    "@extras\nsonkor | plural my | sonkorkay",
  )

  dictionary = with_lines("sonkor | plural\n{more}")
  expect_form(dictionary, "sonkor", "plural my", "sonkorkay")
  expect dictionary.generate("sonkor", "plural my definite") is none
}

test "a missing plural leaves a plural definite that's a row of its own or an extra form" {
  source = each("plural definite | ~aha", "@extras\nsonkor | plural definite | sonkoraha")

  dictionary =
    nouns_with("@table full\nplural | ~o\n{source}\n@stems full\nsonkor\n@missing\nsonkor | plural")
  expect dictionary.form_count == 13
  expect dictionary.analyze("sonkoro") == []
  expect_form(dictionary, "sonkor", "plural definite", "sonkoraha")
}

test "a stacked form can be missing for one stem, and take a prefix for another" {
  dictionary = nouns_with("""
    @table not
    not | ma ~
    @after-forms not
    gabadh | plural definite
    @missing
    naag | plural definite
    """)

  expect (dictionary.form_count, dictionary.state_count, dictionary.arc_count) == (13, 41, 50)
  expect_form(dictionary, "gabadh", "plural definite not", "ma gabadhaha")
  expect_variant(dictionary, "gabadh", "plural definite not", "ma gabaraha")
  expect dictionary.analyze("naagaha") == []
  expect_form(dictionary, "naag", "plural", "naago")
}

test "@missing may come anywhere, more than once, or with no lines" {
  text = "@missing\nnaag | plural\n{somali}\n@missing\nsonkor | plural\n@missing"
  expect compiled(text).form_count == 6
}

test "a lexicon that's filled in from code can have missing forms" {
  missing: List<Missing> = [Missing { stem: "sonkor", grammar: "plural" }]
  dictionary = wordforms.compile(Lexicon { ..wordforms.parse(somali), missing })
  expect dictionary.generate("sonkor", "plural") is none
  expect dictionary.form_count == 12
}

test "a @missing line without just two cells is refused, and so is a list of stems" {
  line = each("sonkor", "sonkor |", "sonkor | plural | sonkoro")
  expect with_lines(line) fails BadLine { line: 21, mistake: :bad_missing }
  expect with_lines("sonkor, naag | plural") fails BadLine { line: 21, mistake: :comma }
}

test "a @missing line for a form that no table would give is refused" {
  (stem, grammar) = each(
    ("sonkor", "plurl"),
    ("sonkr", "plural"),
    ("sokor", "plural"),
    ("sonkor", "my"),
    ("sonkor", "singular my"),
  )

  expect with_lines("{stem} | {grammar}") fails Problem.unknown_missing_form(stem, grammar)
}

test "a @missing line for a form that's gone with an earlier one is refused, in either order" {
  grammar = each("plural my", "plural my definite")
  lines = each("sonkor | plural\nsonkor | {grammar}", "sonkor | {grammar}\nsonkor | plural")
  expect with_lines(lines) fails Problem.unknown_missing_form("sonkor", grammar)
}

test "a @missing line follows the tables that an @after-forms line sets" {
  own_table = "@after-forms the-k\nsonkor | plural\nsonkor | singular"
  expect with_lines("sonkor | singular definite\n{own_table}").analyze("sonkorka") == []
  expect with_lines("sonkor | plural my\n{own_table}") fails Problem.unknown_missing_form(
    "sonkor",
    "plural my",
  )
}

test "a missing form from code with an empty stem is refused" {
  missing: List<Missing> = [Missing { stem: "", grammar: "plural" }]
  lexicon = Lexicon { ..wordforms.parse(somali), missing }
  expect wordforms.compile(lexicon) fails Problem.unknown_missing_form("", "plural")
}

test "a missing form that's also listed is refused" {
  grammar = each("plural", "plural my")
  listing = each(
    "@irregulars\nsonkor | {grammar} | sonkoro",
    "@extras\nsonkor | {grammar} | sonkoro",
    "@variants\nsonkor | {grammar} | sonkoro",
    "@after-forms the-k\nsonkor | {grammar}",
  )

  expect with_lines("sonkor | {grammar}\n{listing}") fails Problem.listed_missing_form(
    "sonkor",
    grammar,
  )
}

test "listing a form that's gone with a missing one is refused" {
  heading = each("@irregulars", "@variants")
  expect with_lines(
    "sonkor | plural\n{heading}\nsonkor | plural my | sonkorkay"
  ) fails Problem.no_regular_form("sonkor", "plural my")
  expect with_lines(
    "sonkor | plural\n@after-forms the-k\nsonkor | plural my"
  ) fails Problem.unknown_earlier_form("sonkor", "plural my")
}

const every_row = "sonkor | singular\nsonkor | definite\nsonkor | plural"

test "a stem can't have all of its forms missing" {
  expect with_lines(every_row) fails Problem.all_forms_missing("sonkor")
}

test "a stem with missing forms needs just one other, wherever that comes from" {
  more = each("@table mass\nsome | ~\n@stems mass\nsonkor", "@extras\nsonkor | some | sonkor")
  expect_form(with_lines("{every_row}\n{more}"), "sonkor", "some", "sonkor")
}

test "a stem that never had a form isn't said to have lost them" {
  lines = "nin | plural definite\n@after-forms the-k\nnin | plural"
  expect with_lines(lines) fails Problem.unknown_earlier_form("nin", "plural")
}
