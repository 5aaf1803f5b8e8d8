import ./tests/helpers { expect_form, expect_variant, nouns_with }

fn suffix_row(grammar: Str, suffix: Str) -> Row { Row { grammar, ending: Ending { suffix } } }

fn english() -> Lexicon {
  Lexicon {
    tables: [
      Table { name: "noun", rows: [suffix_row("singular", ""), suffix_row("plural", "s")] },
      Table {
        name: "verb",
        rows: [
          suffix_row("present", "s"),
          suffix_row("past", "ed"),
          Row { grammar: "past again", ending: Ending { prefix: "re", suffix: "ed" } },
        ],
      },
    ],
    stems: [
      Stem { text: "walk", table_name: "verb" },
      Stem { text: "walk", table_name: "noun" },
      Stem { text: "seek", table_name: "verb" },
    ],
  }
}

test "a form is produced, and explained" {
  dictionary = compile(english())
  expect dictionary.generate("walk", "past") == "walked"
  expect dictionary.analyze("walked") == [Reading { stem: "walk", grammar: "past" }]
  expect dictionary.generate("walk", "past again") == "rewalked"
  expect dictionary.analyze("rewalked") == [Reading { stem: "walk", grammar: "past again" }]
  expect dictionary.form_count == 8
  expect dictionary.grammars == ["singular", "plural", "present", "past", "past again"]
}

test "a word with several readings returns them all" {
  expect compile(english()).analyze("walks")
    == [Reading { stem: "walk", grammar: "plural" }, Reading { stem: "walk", grammar: "present" }]
}

test "what the lexicon doesn't have isn't found" {
  dictionary = compile(english())
  expect dictionary.analyze(each("", "wal", "walke", "walkeds", "Walk", "seek", "rewalk")) == []
  expect dictionary.generate("seek", each("plural", "future", "")) is none
  expect dictionary.generate(each("", "wal", "walked"), "past") is none
}

test "an empty lexicon knows no words" {
  dictionary = compile(Lexicon {})
  expect dictionary.analyze("") == [] and dictionary.generate("", "") is none
}

test "stems that follow one table share its endings" {
  var source = english()
  before = compile(source)
  source.stems.push(Stem { text: "leek", table_name: "verb" })
  after = compile(source)

  // It takes an "l" at the start, and another after "re".
  expect after.state_count == before.state_count and after.arc_count == before.arc_count + 2
}

test "a stem that's listed twice is read once" {
  var source = english()
  source.stems.push(Stem { text: "seek", table_name: "verb" })
  expect compile(source).analyze("seeks").size == 1
}

test "mistakes in tables and stems are refused" {
  source = english()
  expect compile(Lexicon { ..source, tables: source.tables + source.tables }) fails :repeated_table(
    "noun"
  )
  expect compile(Lexicon { ..source, tables: [] }) fails :unknown_table("walk", "verb")
  expect compile(Lexicon {
    ..source,
    stems: [Stem { text: "", table_name: "noun" }],
  }) fails :empty_stem("noun")
}

test "two standard forms for one stem and grammar are refused" {
  var source = english()
  source.tables[0].rows.push(suffix_row("past", "t"))
  expect compile(source) fails :two_standard_forms("walk", "past", "walked", "walkt")
}

const sought = Listed { stem: "seek", grammar: "past", form: "sought" }

test "an irregular form replaces the regular one, and nothing else" {
  dictionary = compile(Lexicon { ..english(), irregulars: [sought] })
  expect dictionary.generate("seek", "past") == "sought"
  expect dictionary.analyze("sought") == [Reading { stem: "seek", grammar: "past" }]
  expect dictionary.analyze("seeked") == []
  expect dictionary.generate("seek", "present") == "seeks"
  expect dictionary.generate("walk", "past") == "walked"
}

test "a replaced form keeps its other readings" {
  odd_plural = Listed { stem: "walk", grammar: "plural", form: "walken" }
  dictionary = compile(Lexicon { ..english(), irregulars: [odd_plural] })
  expect dictionary.analyze("walks") == [Reading { stem: "walk", grammar: "present" }]
}

test "an irregular form settles a clash between two tables" {
  var source = english()
  source.tables[0].rows.push(suffix_row("past", "t"))
  source.irregulars.push(Listed { stem: "walk", grammar: "past", form: "welk" })
  expect compile(source).generate("walk", "past") == "welk"
}

test "an extra form needs no table" {
  dictionary = compile(Lexicon { extras: [Listed { stem: "we", grammar: "object", form: "us" }] })
  expect dictionary.generate("we", "object") == "us"
  expect dictionary.analyze("us") == [Reading { stem: "we", grammar: "object" }]
}

test "a slip in an irregular form is refused, since it would leave the regular one in place" {
  expect compile(Lexicon {
    ..english(),
    irregulars: [Listed { ..sought, grammar: "pats" }],
  }) fails :no_regular_form("seek", "pats")

  expect compile(Lexicon {
    ..english(),
    irregulars: [Listed { ..sought, stem: "seak" }],
  }) fails :no_regular_form("seak", "past")
}

test "listed forms that clash or are empty are refused" {
  expect compile(Lexicon {
    ..english(),
    irregulars: [sought, Listed { ..sought, form: "soke" }],
  }) fails :two_standard_forms("seek", "past", "sought", "soke")

  expect compile(Lexicon { ..english(), extras: [sought] }) fails :two_standard_forms(
    "seek",
    "past",
    "seeked",
    "sought",
  )
  expect compile(Lexicon { extras: [Listed { ..sought, form: "" }] }) fails :empty_form(
    "seek",
    "past",
  )
  expect compile(Lexicon { extras: [Listed { ..sought, stem: "" }] }) fails :empty_stem("sought")
}

fn variant_of(stem: Str, grammar: Str) -> Reading { Reading { stem, grammar, is_variant: true } }

fn with_variants() -> Lexicon {
  var source = english()
  source.tables[1].rows[1].variants.push(Ending { suffix: "t" })
  source.stems.push(Stem { text: "plough", table_name: "verb", variants: ["plow"] })
  source.variants.push(Listed { stem: "seek", grammar: "present", form: "seeketh" })
  source
}

test "variants of endings, stems and single forms are accepted but never produced" {
  dictionary = compile(with_variants())
  expect dictionary.analyze(each("plowed", "plought", "plowt")) == [variant_of("plough", "past")]
  expect dictionary.generate("plough", "past") == "ploughed"
  expect dictionary.generate("plow", "past") is none
  expect dictionary.analyze("seeketh") == [variant_of("seek", "present")]
  expect dictionary.generate("seek", "present") == "seeks"
}

test "a stem's variant only takes the table that it's written under" {
  expect nouns_with("").form_count == 12
  dictionary = nouns_with("@table owned\nmy | ~tay\n@stems owned\ngabadh")
  expect dictionary.form_count == 13
  expect_form(dictionary, "gabadh", "my", "gabadhtay")
  expect dictionary.analyze("gabartay") == []
  expect_variant(dictionary, "gabadh", "plural", "gabaro")
}

test "an irregular form replaces the regular one's variants too" {
  dictionary = compile(Lexicon { ..with_variants(), irregulars: [sought] })
  expect dictionary.analyze("seekt") == []
}

test "a replaced form can be listed as a variant" {
  variants: List<Listed> = [Listed { ..sought, form: "seeked" }]
  dictionary = compile(Lexicon { ..english(), irregulars: [sought], variants })
  expect dictionary.analyze("seeked") == [variant_of("seek", "past")]
  expect dictionary.generate("seek", "past") == "sought"
}

test "one word's variant can be another's standard form, and that reading comes first" {
  var source = with_variants()
  source.stems.push(Stem { text: "plow", table_name: "noun" })
  dictionary = compile(source)
  expect dictionary.analyze("plows")
    == [Reading { stem: "plow", grammar: "plural" }, variant_of("plough", "present")]
  expect dictionary.generate("plow", "plural") == "plows"
}

test "a spelling that's reached in two ways is one reading" {
  var source = with_variants()
  source.stems[0].variants.push("walk")
  source.variants.push(Listed { stem: "plough", grammar: "past", form: "plowed" })
  dictionary = compile(source)
  expect dictionary.analyze("walked") == [Reading { stem: "walk", grammar: "past" }]
  expect dictionary.analyze("plowed") == [variant_of("plough", "past")]
}

test "five hundred variants of a stem can each take five hundred variants of an ending" {
  endings = List.filled_by(500, at => Ending { suffix: "-{at}" })
  dictionary = compile(Lexicon {
    tables: [
      Table { name: "noun", rows: [Row { ..suffix_row("plural", "s"), variants: endings }] },
    ],
    stems: [
      Stem { text: "cat", table_name: "noun", variants: List.filled_by(500, at => "cat{at}") },
    ],
  })

  expect dictionary.form_count == 501 * 501
  expect dictionary.analyze("cat12-34") == [variant_of("cat", "plural")]
}

test "mistakes in variants are refused" {
  expect compile(Lexicon { variants: [sought] }) fails :no_regular_form("seek", "past")
  expect compile(Lexicon {
    ..english(),
    irregulars: [sought],
    variants: [sought],
  }) fails :variant_is_standard("seek", "past", "sought")

  expect compile(Lexicon {
    ..english(),
    variants: [Listed { ..sought, form: "" }],
  }) fails :empty_form("seek", "past")

  var source = english()
  source.stems[0].variants.push("")
  expect compile(source) fails :empty_stem("verb")
}

test "spelling changes are made in regular forms and their variants, but not in listed forms" {
  var source = with_variants()
  source.changes.push(Change { from: [:letters("e")], to: [:letters("i")], left: [:join] })
  source.changes.push(Change { from: [:letters("ou")], to: [:letters("u")] })
  source.changes.push(Change {
    from: [],
    to: [:letters("-")],
    left: [:edge, :letters("re"), :join],
  })

  source.irregulars.push(sought)
  dictionary = compile(source)
  expect dictionary.generate("plough", "past again") == "re-plughid"
  expect dictionary.analyze("re-plughid") == [Reading { stem: "plough", grammar: "past again" }]
  expect dictionary.analyze("plowid") == [variant_of("plough", "past")]
  expect dictionary.analyze("walked") == []
  expect dictionary.generate("seek", "past") == "sought"
}

test "a change that leaves a form with no letters is refused" {
  changes: List<Change> = [Change { from: [:letters("walk")], to: [] }]
  expect compile(Lexicon { ..english(), changes }) fails :empty_form("walk", "singular")
}

fn problem_in(text: Str) -> Text {
  source = parse("@table t\nplural | ~s\n{text}") catch bad { return "{bad}" }
  _ = compile(source) catch problem { return "{problem}" }
  "none"
}

// No test can afford a lexicon that has this problem.
expect "{Problem.too_large}"
  == "the lexicon needs billions of letters, grammars or arcs, which is too many"

test "each problem names what the speakers have to look at" {
  (text, message) = each(
    ("@table t", "two tables are named 't'"),
    ("@stems u\nox", "'ox' follows the table 'u', which doesn't exist"),
    ("@table u\n@stems u\nox", "'ox' follows the table 'u', which has no rows"),
    ("@stems t\nox\n@changes\nox+s |", "a form of 'ox' (plural) has no letters"),
    (
      "@irregulars\nox | plural | oxen",
      "'ox' (plural) has no regular form, so check both for a slip or list an extra form",
    ),
    (
      "@stems t\nox\n@extras\nox | plural | oxen",
      "'ox' (plural) is both 'oxs' and 'oxen', and only one can be produced",
    ),
    (
      "@stems t\nox\n@variants\nox | plural | oxs",
      "'oxs' is listed as a variant of 'ox' (plural), but it's the standard form",
    ),
    ("@groups\nv | a\nv | e", "two groups are named 'v'"),
    ("@changes\na | b\n[v] | a", "change 2 uses the group 'v', which doesn't exist"),
    (
      "@groups\nv | a\n@changes\na | [v]",
      "change 1 copies from the group 'v', so it has to match that group exactly once",
    ),
    (
      "@changes\nm# | n",
      "change 1 has a word's edge somewhere other than the far end of a neighbor",
    ),
    ("@after-rows u\nt | plural", "forms take the endings of the table 'u', which doesn't exist"),
    (
      "@table u\n@after-rows u\nt | plural",
      "forms take the endings of the table 'u', which has no rows",
    ),
    ("@after-rows t\nu | plural", "endings follow a row of the table 'u', which doesn't exist"),
    ("@after-rows t\nt | dual", "endings follow the row 'dual', which the table 't' doesn't have"),
    ("@after-forms t\nox | dual", "endings follow 'ox' (dual), but there's no such form"),
    (
      "@table u\nmy | ~m\n@after-rows u\nt | plural\n@after-rows t\nu | my",
      "endings follow each other in a loop, through 't' and 'u'",
    ),
    (
      "@stems t\nox\n@missing\nox | dual",
      "'ox' (dual) is marked as missing, but no table gives it, or it's stacked on another missing form",
    ),
    (
      "@stems t\nox\n@missing\nox | plural\n@irregulars\nox | plural | oxen",
      "'ox' (plural) is marked as missing, but it's also listed under @irregulars, @extras, @variants or @after-forms",
    ),
    (
      "@stems t\nox\n@missing\nox | plural",
      "every form of 'ox' is marked as missing, so keep one or take the stem out",
    ),
  )

  expect problem_in(text) == message
}
