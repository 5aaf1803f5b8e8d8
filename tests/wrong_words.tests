// Makes the slips that would teach a child a wrong word, in a lexicon of 13 lines. It also checks
// the order of that lexicon's grammars.

import wordforms { BadLine, Dictionary, Stem }
import ./helpers { compiled, expect_form, with_line }

const sound = """
  @table feminine
  singular | ~
  definite | ~ta
  plural | ~o
  @groups
  before-d | a e i o u '
  @changes
  l+t | sh
  t | d | [before-d]+_
  @stems feminine
  bil
  lo'
  sonkor
  """

// What's added starts at line 14, under `@stems feminine`.
fn with_added(lines: Str) -> Text { "{sound}\n{lines}" }

fn expect_refused(text: Str, line: Int, advice: [Str]) {
  expect wordforms.parse(text) fails BadLine { line, .. }
  _ = wordforms.parse(text) catch bad {
    for part in advice { expect "{bad}".contains(part) }
  }
}

test "without a slip, the words are right" {
  dictionary = compiled(sound)
  expect dictionary.form_count == 9
  expect_form(dictionary, "bil", "definite", "bisha")
  expect_form(dictionary, "lo'", "definite", "lo'da")
  expect_form(dictionary, "sonkor", "plural", "sonkoro")
}

test "a heading that has lost its @ isn't taken for a stem" {
  heading = each(
    "missing",
    "irregulars",
    "stems masculine",
    "after-rows the",
    "missing // no plural",
    "missing // stem | grammar",
    "stems\tmasculine",
    "table a,b",
  )

  expect_refused(with_added("{heading}\nsonkor | plural"), 14, ["an @ before", "a | after"])
}

test "a stem may be spelled like a heading if it has a bar, or like a part of one" {
  dictionary = compiled(with_added("missing |\ntable\nstems of rice"))
  expect dictionary.form_count == 18
  expect_form(dictionary, "missing", "definite", "missingta")
  expect_form(dictionary, "table", "definite", "tableda")
  expect_form(dictionary, "stems of rice", "definite", "stems of riceda")
}

test "a heading that's commented out, or also misspelled, isn't caught" {
  dictionary = compiled(with_added("{each("// @missing", "mising", "Missing")}\nsonkor | plural"))
  expect dictionary.generate("sonkor", "plural") == "sonkoro"
}

test "straight and curly apostrophes are refused, at the line by which both have appeared" {
  (text, line) = each(
    (with_line(sound, 12, "lo’"), 12),
    (with_line(sound, 12, "lo‘"), 12),
    (with_line(sound, 6, "before-d | a e i o u ’"), 12),
    (with_line(sound, 6, "before-d | a e i o u ' ’"), 6),
    (with_line(sound, 4, "plural | ~o | ~’o"), 6),
    (with_line(sound, 9, "t | d | ’+_"), 9),
    (with_added("@missing\nlo’ | plural"), 15),
    (with_added("@extras\nlo' | past | a | b’"), 15),
  )

  expect_refused(text, line, ["'", "’", "‘"])
}

test "curly apostrophes alone are kept as they're written" {
  curly = sound.replace("'", "’")
  others = each(
    "",
    "// it's\n@extras\nbil | Faadumo's | bisheeda",
    "@table it's\nFaadumo's | ~\n@stems it's\nil\n@after-rows feminine\nit's | Faadumo's",
    "@groups\nit's | z\n@changes\n[it's] | s",
    "‘il",
  )

  dictionary = compiled("{curly}\n{others}")
  expect_form(dictionary, "lo’", "definite", "lo’da")
  expect dictionary.analyze("lo'da") == []
}

// Adds a feminine stem from code.
fn with_stem(text: Str) -> Dictionary {
  var lexicon = wordforms.parse(sound)
  lexicon.stems.push(Stem { text, table_name: "feminine" })
  wordforms.compile(lexicon)
}

test "a lexicon that's filled in from code isn't checked for these slips" {
  stem = each("missing", "lo’", "bil+", "#", "-")
  expect_form(with_stem(stem), stem, "definite", "{stem}ta")
}

test "a + or a # in a word is refused, under any heading" {
  (text, line) = each(
    (with_line(sound, 3, "definite | ~+ta"), 3),
    (with_line(sound, 3, "definite | ~ta | #~da"), 3),
    (with_line(sound, 11, "bil # month"), 11),
    (with_line(sound, 11, "bil | bil+"), 11),
    (with_added("# more soon"), 14),
    (with_added("@variants\nbil | definite | bil+ta"), 15),
    (with_added("@irregulars\nbil | plural | bilo | bil+o"), 15),
    (with_added("@extras\ndheh# | past | yidhi"), 15),
    (with_added("@missing\nbil+ | plural"), 15),
    (with_added("@after-forms feminine\n#bil | plural"), 15),
  )

  expect_refused(text, line, ["only a change has", "// starts a comment"])
}

test "so is a change's sign among a group's members" {
  line = "before-d | a e i o u ' {each("#", "[vowel]", "+", "a+", "[", "]", "# vowels")}"
  expect_refused(with_line(sound, 6, line), 6, ["only a change has", "// starts a comment"])
}

test "a grammar, a comment and a name may have those signs, and a word may have brackets" {
  text = with_line(sound, 4, "+pl #2 | ~o // l+t #1")
    .replace("feminine", "f+#")
    .replace("before-d", "+#[")
  dictionary = compiled("{text}\n[il]")
  expect_form(dictionary, "bil", "+pl #2", "bilo")
  expect_form(dictionary, "lo'", "definite", "lo'da")
  expect_form(dictionary, "[il]", "definite", "[il]ta")
}

test "a word that's nothing but dashes is refused, under any heading" {
  dashes = each("-", "–", "—", "-----", "—-–")
  (text, line) = each(
    (with_added("@irregulars\nsonkor | plural | {dashes}"), 15),
    (with_added("naag | {dashes}"), 14),
    (with_added(dashes), 14),
    (with_line(sound, 4, "plural | ~o | {dashes}"), 4),
    (with_added("@extras\ndheh | past | yidhi | {dashes}"), 15),
    (with_added("@extras\n{dashes} | past | yidhi"), 15),
    (with_added("@variants\nbil | plural | {dashes}"), 15),
    (with_added("@missing\n{dashes} | plural"), 15),
    (with_added("@after-forms feminine\n{dashes} | plural"), 15),
  )

  expect_refused(text, line, ["@missing", "leave out a variant"])
}

test "a dash within a word or an ending is a letter" {
  dictionary = compiled(with_line(sound, 4, "+pl #2 | ~-o") + "\nis-bar")
  expect dictionary.form_count == 12
  expect_form(dictionary, "bil", "+pl #2", "bil-o")
  expect_form(dictionary, "is-bar", "definite", "is-barta")
}

test "so is one that's all of an ending, a member or a side of a change" {
  dictionary = compiled("{with_line(sound, 4, "- | ~-")}\n@groups\n- | -\n@changes\n[-] | —")
  expect_form(dictionary, "bil", "-", "bil—")
}

test "so are other marks for none" {
  mark = each("0", "∅", "−", "- -")
  dictionary = compiled(with_added("@irregulars\nsonkor | plural | {mark}"))
  expect_form(dictionary, "sonkor", "plural", mark)
}

test "listing a stacked form doesn't move its grammar" {
  stacked = "@table the\ndefinite | ~ka\n@after-rows the\nfeminine | plural"
  listed = each(
    "",
    "@variants\nbil | plural definite | bilaha",
    "@irregulars\nbil | plural definite | bilaha",
  )

  expect compiled(with_added("{stacked}\n@extras\ndheh | past | yidhi\n{listed}")).grammars
    == ["singular", "definite", "plural", "past", "plural definite"]
}
