// Makes the slips that speakers easily make, in a lexicon of 13 lines that's otherwise sound.

import wordforms { BadLine, Dictionary, Lexicon, Mistake, Problem, Stem, Table }
import ./helpers { compiled, expect_form, expect_variant, with_line }

const sound = """
  @table feminine
  singular | ~
  definite | ~ta
  plural | ~o
  @groups
  before-d | a e i o u '
  @changes
  l+t | sh
  t | d | [before-d]+_
  @stems feminine
  bil
  lo'
  sonkor
  """

// What's added starts at line 14, under `@stems feminine`.
fn with_added(lines: Str) -> Text { "{sound}\n{lines}" }

fn expect_refused(text: Str, line: Int, advice: [Str]) {
  expect wordforms.parse(text) fails BadLine { line, .. }
  _ = wordforms.parse(text) catch bad {
    for part in advice { expect "{bad}".contains(part) }
  }
}

fn expect_sound(dictionary: Dictionary) {
  expect dictionary.form_count == 9
  expect_form(dictionary, "bil", "definite", "bisha")
  expect_form(dictionary, "lo'", "definite", "lo'da")
  expect_form(dictionary, "sonkor", "plural", "sonkoro")
}

test "without a slip, the words are right" {
  expect_sound(compiled(sound))
  expect_form(compiled(with_added("mindi")), "mindi", "definite", "mindida")
}

// ---- Headings

test "a heading that has lost its @ isn't taken for a stem" {
  heading = each(
    "missing",
    "irregulars",
    "stems masculine",
    "after-rows the",
    "missing // no plural",
    "missing // stem | grammar",
    "stems\tmasculine",
    "table a,b",
  )

  expect_refused(with_added("{heading}\nsonkor | plural"), 14, ["an @ before", "a | after"])
}

test "a stem may be spelled like a heading if it has a bar, or like a part of one" {
  dictionary = compiled(with_added("missing |\ntable\nstems of rice"))
  expect dictionary.form_count == 18
  expect_form(dictionary, "missing", "definite", "missingta")
  expect_form(dictionary, "table", "definite", "tableda")
  expect_form(dictionary, "stems of rice", "definite", "stems of riceda")
}

test "a heading that's commented out, or also misspelled, isn't caught" {
  dictionary = compiled(with_added("{each("// @missing", "mising", "Missing")}\nsonkor | plural"))
  expect dictionary.generate("sonkor", "plural") == "sonkoro"
}

// ---- Apostrophes

test "straight and curly apostrophes are refused, at the line by which both have appeared" {
  (text, line) = each(
    (with_line(sound, 12, "lo’"), 12),
    (with_line(sound, 12, "lo‘"), 12),
    (with_line(sound, 6, "before-d | a e i o u ’"), 12),
    (with_line(sound, 6, "before-d | a e i o u ' ’"), 6),
    (with_line(sound, 4, "plural | ~o | ~’o"), 6),
    (with_line(sound, 9, "t | d | ’+_"), 9),
    (with_added("@missing\nlo’ | plural"), 15),
    (with_added("@extras\nlo' | past | a | b’"), 15),
  )

  expect_refused(text, line, ["'", "’", "‘"])
}

test "curly apostrophes alone are kept as they're written" {
  curly = sound.replace("'", "’")
  others = each(
    "",
    "// it's\n@extras\nbil | Faadumo's | bisheeda",
    "@table it's\nFaadumo's | ~\n@stems it's\nil\n@after-rows feminine\nit's | Faadumo's",
    "@groups\nit's | z\n@changes\n[it's] | s",
    "‘il",
  )

  dictionary = compiled("{curly}\n{others}")
  expect_form(dictionary, "lo’", "definite", "lo’da")
  expect dictionary.analyze("lo'da") == []
}

// ---- Commas

test "a list with commas is refused" {
  (number, line) = each(
    (6, "before-d | a, e, i, o, u"),
    (6, "before-d | a,e,i,o,u"),
    (9, "t | d | a,e,i+_"),
    (3, "definite | ~ta, da"),
    (11, "bil, naag"),
    (11, "bil | bill,"),
  )

  text = with_line(sound, number, line)
  expect wordforms.parse(text) fails BadLine { line: number, mistake: :comma }
}

test "a listed form with a comma before its variant is refused" {
  text = with_added("@extras\ndheh | past | yidhi, yiri")
  expect wordforms.parse(text) fails BadLine { line: 15, mistake: :comma }
}

test "a grammar and a comment may have a comma" {
  dictionary = compiled(with_added("@extras\ndheh | past, he | yidhi | yiri // said, told"))
  expect_form(dictionary, "dheh", "past, he", "yidhi")
  expect_variant(dictionary, "dheh", "past, he", "yiri")
}

test "other kinds of comma are letters" {
  stem = "a{each("\u{60c}", "\u{201a}", "\u{3001}", "\u{ff0c}")}b"
  expect_form(compiled(with_added(stem)), stem, "definite", "{stem}ta")
}

// ---- The notation's own signs

test "a ~ in a change or among a group's members is refused" {
  (number, line) =
    each((8, "l~t | sh"), (8, "l+t | ~sh"), (8, "t | d | i~_"), (6, "before-d | a e i ~"))

  text = with_line(sound, number, line)
  expect wordforms.parse(text) fails BadLine { line: number, mistake: :tilde_in_change }
}

test "the advice on a comma or a ~ says what to write instead" {
  expect "{BadLine { line: 2, mistake: :comma }}"
    == "line 2: a comma isn't a letter, so put spaces between a group's members, | between a word's variants, and each stem on its own line"
  expect "{BadLine { line: 4, mistake: :tilde_in_change }}"
    == "line 4: a change or a group's members can't have a ~, and + is where the stem meets its ending"
}

test "a name may have a comma or a ~" {
  expect_sound(compiled(sound.replace("before-d", "a,e~i").replace("feminine", "f,1")))
}

test "a + or a # in a word is refused, under any heading" {
  (text, line) = each(
    (with_line(sound, 3, "definite | ~+ta"), 3),
    (with_line(sound, 3, "definite | ~ta | #~da"), 3),
    (with_line(sound, 11, "bil # month"), 11),
    (with_line(sound, 11, "bil | bil+"), 11),
    (with_added("# more soon"), 14),
    (with_added("@variants\nbil | definite | bil+ta"), 15),
    (with_added("@irregulars\nbil | plural | bilo | bil+o"), 15),
    (with_added("@extras\ndheh# | past | yidhi"), 15),
    (with_added("@missing\nbil+ | plural"), 15),
    (with_added("@after-forms feminine\n#bil | plural"), 15),
  )

  expect_refused(text, line, ["only a change has", "// starts a comment"])
}

test "a change's sign among a group's members is refused" {
  line = "before-d | a e i o u ' {each("#", "[vowel]", "+", "a+", "[", "]", "# vowels")}"
  expect_refused(with_line(sound, 6, line), 6, ["only a change has", "// starts a comment"])
}

test "a grammar, a comment and a name may have a + or a #, and a word may have brackets" {
  text = with_line(sound, 4, "+pl #2 | ~o // l+t #1")
    .replace("feminine", "f+#")
    .replace("before-d", "+#[")
  dictionary = compiled("{text}\n[il]")
  expect_form(dictionary, "bil", "+pl #2", "bilo")
  expect_form(dictionary, "lo'", "definite", "lo'da")
  expect_form(dictionary, "[il]", "definite", "[il]ta")
}

// ---- Dashes

test "a word that's nothing but dashes is refused, under any heading" {
  dashes = each("-", "–", "—", "-----", "—-–")
  (text, line) = each(
    (with_added("@irregulars\nsonkor | plural | {dashes}"), 15),
    (with_added("naag | {dashes}"), 14),
    (with_added(dashes), 14),
    (with_line(sound, 4, "plural | ~o | {dashes}"), 4),
    (with_added("@extras\ndheh | past | yidhi | {dashes}"), 15),
    (with_added("@extras\n{dashes} | past | yidhi"), 15),
    (with_added("@variants\nbil | plural | {dashes}"), 15),
    (with_added("@missing\n{dashes} | plural"), 15),
    (with_added("@after-forms feminine\n{dashes} | plural"), 15),
  )

  expect_refused(text, line, ["@missing", "leave out a variant"])
}

test "a dash within a word or an ending is a letter" {
  dictionary = compiled(with_line(sound, 4, "+pl #2 | ~-o") + "\nis-bar")
  expect dictionary.form_count == 12
  expect_form(dictionary, "bil", "+pl #2", "bil-o")
  expect_form(dictionary, "is-bar", "definite", "is-barta")
}

test "a dash that's all of an ending, a member or a side of a change is a letter" {
  dictionary = compiled("{with_line(sound, 4, "- | ~-")}\n@groups\n- | -\n@changes\n[-] | —")
  expect_form(dictionary, "bil", "-", "bil—")
}

test "marks for none that aren't dashes are letters" {
  mark = each("0", "∅", "−", "- -")
  dictionary = compiled(with_added("@irregulars\nsonkor | plural | {mark}"))
  expect_form(dictionary, "sonkor", "plural", mark)
}

// ---- Several slips on one line

fn advice_for(lines: Str) -> Mistake? {
  _ = wordforms.parse(with_added(lines)) catch bad { return bad.mistake }
  none
}

test advice_for {
  "~bil, il"                  => :not_in_full
  "bil, il # month"           => :comma
  "ri’ # goat"                => :sign_in_word
  "ri’ | -"                   => :only_dashes
  "ri’"                       => :apostrophes
  "bil,\til"                  => :tab_in_word
  "@table t\ng | a+"          => :sign_in_word
  "@table t\ng | ~a, | -"     => :only_dashes
  "@extras\n~a | g | b, | c+" => :sign_in_word
  "@groups\nv | a,~"          => :tilde_in_change
  "@groups\nv | [a,"          => :comma
  "@changes\na,~ | b"         => :comma
  "@changes\n’ | a_"          => :bad_change
}

// ---- Tables with no rows

test "stems under a table whose rows are commented out are refused" {
  text = "@table feminine\n// definite | ~ta\n@stems feminine\nmindi\nbil"
  expect compiled(text) fails Problem.empty_table("mindi", "feminine")
}

test "a stem under a table with no rows is refused, even if it has forms from elsewhere" {
  expect compiled(with_added("@table verb\n@stems verb\nbil")) fails Problem.empty_table(
    "bil",
    "verb",
  )
  with_extra = "@table verb\n@stems verb\ndheh\n@extras\ndheh | past | yidhi"
  expect compiled(with_extra) fails Problem.empty_table("dheh", "verb")
}

test "a table with no rows is accepted while no stem follows it" {
  expect_sound(compiled(with_added("@table verb\n@stems verb")))
}

// ---- From code

test "a lexicon that's filled in from code isn't checked for what parse refuses" {
  stem = each("missing", "lo’", "bil+", "#", "-", "a,b~")
  var lexicon = wordforms.parse(sound)
  lexicon.stems.push(Stem { text: stem, table_name: "feminine" })
  expect_form(wordforms.compile(lexicon), stem, "definite", "{stem}ta")
}

test "a stem from code is still refused under a table with no rows" {
  expect wordforms.compile(Lexicon {
    tables: [Table { name: "verb", rows: [] }],
    stems: [Stem { text: "keen", table_name: "verb" }],
  }) fails :empty_table("keen", "verb")
}
