// Makes the slips that speakers easily make, in a small lexicon that's otherwise sound.

import wordforms { BadLine, Dictionary, Ending, Lexicon, Problem, Reading, Row, Stem, Table }
import ./helpers { compiled, with_line }

const sound = """
  @groups
  vowel | a e i o u
  @changes
  l+t | sh
  t | d | [vowel]+_
  @table feminine
  definite | ~ta
  @stems feminine
  mindi
  bil
  """

fn expect_definite_forms(dictionary: Dictionary) {
  expect dictionary.generate("mindi", "definite") == "mindida"
  expect dictionary.generate("bil", "definite") == "bisha"
}

test "without a slip, both words are right" { expect_definite_forms(compiled(sound)) }

test "a list with commas is refused" {
  (number, line) = each(
    (2, "vowel | a, e, i, o, u"),
    (2, "vowel | a,e,i,o,u"),
    (5, "t | d | a,e,i+_"),
    (7, "definite | ~ta, da"),
    (10, "bil, naag"),
    (10, "bil | bill,"),
  )

  expect wordforms.parse(with_line(sound, number, line)) fails BadLine {
    line: number,
    mistake: :comma,
  }
}

test "so is a listed form with a comma before its variant" {
  text = "{sound}\n@extras\ndheh | past | yidhi, yiri"
  expect wordforms.parse(text) fails BadLine { line: 12, mistake: :comma }
}

test "a grammar and a comment may have a comma" {
  dictionary = compiled("{sound}\n@extras\ndheh | past, he | yidhi | yiri // said, told")
  expect dictionary.generate("dheh", "past, he") == "yidhi"
  expect dictionary.analyze("yiri")
    == [Reading { stem: "dheh", grammar: "past, he", is_variant: true }]
}

test "a ~ in a change or among a group's members is refused" {
  (number, line) =
    each((4, "l~t | sh"), (4, "l+t | ~sh"), (4, "t | d | i~_"), (2, "vowel | a e i ~"))

  text = with_line(sound, number, line)
  expect wordforms.parse(text) fails BadLine { line: number, mistake: :tilde_in_change }
}

test "the advice says what to write instead" {
  expect "{BadLine { line: 2, mistake: :comma }}"
    == "line 2: a comma isn't a letter, so put spaces between a group's members, | between a word's variants, and each stem on its own line"
  expect "{BadLine { line: 4, mistake: :tilde_in_change }}"
    == "line 4: a change or a group's members can't have a ~, and + is where the stem meets its ending"
}

test "a name may have a comma or a ~" {
  expect_definite_forms(compiled(sound.replace("vowel", "a,e~i").replace("feminine", "f,1")))
}

test "other kinds of comma are letters" {
  stem = "a{each("\u{60c}", "\u{201a}", "\u{3001}", "\u{ff0c}")}b"
  expect compiled(with_line(sound, 10, stem)).generate(stem, "definite") == "{stem}ta"
}

test "a lexicon that's filled in from code may use a comma and a ~ as letters" {
  rows: List<Row> = [Row { grammar: "definite", ending: Ending { suffix: "ta" } }]
  dictionary = wordforms.compile(Lexicon {
    tables: [Table { name: "feminine", rows }],
    stems: [Stem { text: "a,b~", table_name: "feminine" }],
  })

  expect dictionary.generate("a,b~", "definite") == "a,b~ta"
  expect dictionary.analyze("a,b~ta") == [Reading { stem: "a,b~", grammar: "definite" }]
}

test "stems under a table whose rows are commented out are refused" {
  text = with_line(sound, 7, "// definite | ~ta")
  expect compiled(text) fails Problem.empty_table("mindi", "feminine")
}

test "so is one that has forms from elsewhere" {
  expect compiled("{sound}\n@table verb\n@stems verb\nbil") fails Problem.empty_table("bil", "verb")
  with_extra = "@table verb\n@stems verb\ndheh\n@extras\ndheh | past | yidhi"
  expect compiled(with_extra) fails Problem.empty_table("dheh", "verb")
}

test "so is one in a lexicon that's filled in from code" {
  expect wordforms.compile(Lexicon {
    tables: [Table { name: "verb", rows: [] }],
    stems: [Stem { text: "keen", table_name: "verb" }],
  }) fails :empty_table("keen", "verb")
}

test "a table with no rows is accepted while no stem follows it" {
  dictionary = compiled("{sound}\n@table verb\n@stems verb")
  expect_definite_forms(dictionary)
  expect dictionary.form_count == 2
}
