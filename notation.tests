import ./tests/writing { line_ends }

const sample = """
  // Every kind of line.
  @groups
  vowel | a e  i

  @table verb
  past       | ~ay | ~ey
  not past   | ma ~in |   // An empty cell is skipped.

  @stems verb
  keen
  dhig | dig

  @changes
  l + t | sh
  t     |    | #[ vowel ]_#

  @extras
  aan | plural | aannu | aanu
  @irregulars
  keen | past | kenay
  @variants
  dhig | past | dhigi

  @after-rows asked
  verb | not past
  @after-forms asked
  aan | plural

  @missing
  dhig | not past
  """

test "every kind of line is read" {
  expect parse(sample) == Lexicon {
    groups: [Group { name: "vowel", members: ["a", "e", "i"] }],
    tables: [
      Table {
        name: "verb",
        rows: [
          Row {
            grammar: "past",
            ending: Ending { suffix: "ay" },
            variants: [Ending { suffix: "ey" }],
          },
          Row { grammar: "not past", ending: Ending { prefix: "ma ", suffix: "in" } },
        ],
      },
    ],
    stems: [
      Stem { text: "keen", table_name: "verb" },
      Stem { text: "dhig", table_name: "verb", variants: ["dig"] },
    ],
    changes: [
      Change { from: [:letters("l"), :join, :letters("t")], to: [:letters("s"), :letters("h")] },
      Change { from: [:letters("t")], to: [], left: [:edge, :group("vowel")], right: [:edge] },
    ],
    extras: [Listed { stem: "aan", grammar: "plural", form: "aannu" }],
    irregulars: [Listed { stem: "keen", grammar: "past", form: "kenay" }],
    variants: [
      Listed { stem: "aan", grammar: "plural", form: "aanu" },
      Listed { stem: "dhig", grammar: "past", form: "dhigi" },
    ],
    after_rows: [AfterRow { table_name: "verb", grammar: "not past", next_table: "asked" }],
    after_forms: [AfterForm { stem: "aan", grammar: "plural", next_table: "asked" }],
    missing: [Missing { stem: "dhig", grammar: "not past" }],
  }
}

test "a byte order mark, Windows line ends and other kinds of space make no difference" {
  pasted = "\u{feff}" + sample.replace("\n", "\r\n").replace(" | ", "\u{a0}|\t")
  expect parse(pasted) == parse(sample)
}

test "a file whose lines end with just a carriage return is read" {
  expect parse(sample.replace("\n", "\r")) == parse(sample)
}

test "a word processor's line break ends a word, and a comment" {
  stems = parse("@stems t\nbil // month\u{2028}naag\nil\u{b}dab").stems
  expect stems.map(stem => stem.text) == ["bil", "naag", "il", "dab"]
}

test "two files that each begin with a byte order mark can be joined" {
  (nouns, verbs) = ("@stems noun\nbil\n", "@stems verb\nkeen\n")
  expect parse("\u{feff}{nouns}\u{feff}{verbs}") == parse(nouns + verbs)
}

test "a direction mark that was pasted with a stem isn't one of its letters" {
  expect parse("@stems noun\nbil\u{200e}") == parse("@stems noun\nbil")
}

test "a joiner or a selector is kept, since some languages spell with those" {
  mark = each("\u{200c}", "\u{200d}", "\u{180b}", "\u{180e}", "\u{fe00}")
  expect parse("@stems t\na{mark}b{mark}").stems[0].text == "a{mark}b{mark}"
}

test "a group with an underscore in its name can be a neighbor" {
  expect parse("@changes\nt | d | [front_vowel]+_").changes[0].left
    == [:group("front_vowel"), :join]
}

test "text with no lines is an empty lexicon" {
  expect parse(each("", "\n", "// soon")) == Lexicon {}
}

fn mistake_in(heading: Str, line: Str) -> Mistake? {
  _ = parse("{heading}\n\n{line}") catch bad {
    expect bad.line == 3
    return bad.mistake
  }

  none
}

test mistake_in {
  "", "keen"                       => :no_heading
  "", "@table"                     => :unknown_heading
  "", "@stem verb"                 => :unknown_heading
  "", "@changes verb"              => :unknown_heading
  "@table t", "past ~ay"           => :bad_row
  "@table t", "| ~ay"              => :bad_row
  "@table t", "past | ay"          => :bad_ending
  "@table t", "past | ~ay | ~ey~"  => :bad_ending
  "@table t", "past | -"           => :bad_ending
  "@table t", "past | ~ay | -"     => :only_dashes
  "@stems t", "| keen"             => :bad_stem
  "@stems t", "past | ~ay"         => :not_in_full
  "@stems t", "stems u"            => :bare_heading
  "@stems t", "stems u|v"          => none
  "@irregulars", "keen | past"     => :bad_listed
  "@extras", "keen | past |"       => :bad_listed
  "@variants", "keen | past | ~ey" => :not_in_full
  "@table t", "past | ~ay\t~ey"    => :tab_in_word
  "@extras", "a | b | c\td"        => :tab_in_word
  "@groups", "vowel | a | e"       => :bad_group
  "@groups", "vowel |"             => :bad_group
  "@changes", "t"                  => :bad_change
  "@changes", "t | d | a"          => :bad_change
  "@changes", "t | d | a_ | _b"    => :bad_change
  "@changes", "t | a_"             => :bad_change
  "@changes", "a_ | t"             => :bad_change
  "@changes", "[vowel | a"         => :bad_brackets
  "@changes", "vowel] | a"         => :bad_brackets
  "@table t", "past | ~ay, ~ey"    => :comma
  "@irregulars", "a, b | c | d"    => :comma
  "@variants", "a | b | c | d, e"  => :comma
  "@changes", "[a],[b] | c"        => :comma
  "", "@after-rows"                => :unknown_heading
  "", "@after-forms a b"           => :unknown_heading
  "@after-rows t", "a"             => :bad_after_row
  "@after-rows t", "a |"           => :bad_after_row
  "@after-rows t", "| b"           => :bad_after_row
  "@after-rows t", "a | b |"       => :bad_after_row
  "@after-rows t", "a,~ | b,~"     => none
  "@after-forms t", "a"            => :bad_after_form
  "@after-forms t", "a |"          => :bad_after_form
  "@after-forms t", "| b"          => :bad_after_form
  "@after-forms t", "a | b | c"    => :bad_after_form
  "@after-forms t", "a, b | c"     => :comma
  "@after-forms t", "~a | b"       => :not_in_full
  "@after-forms t", "a\tb | c"     => :tab_in_word
  "@after-forms t", "a | b,~"      => none
  "", "@missing t"                 => :unknown_heading
  "@missing", "a"                  => :bad_missing
  "@missing", "a |"                => :bad_missing
  "@missing", "| b"                => :bad_missing
  "@missing", "a | b |"            => :bad_missing
  "@missing", "a | b | c"          => :bad_missing
  "@missing", "a, b | c"           => :comma
  "@missing", "~a | b"             => :not_in_full
  "@missing", "a\tb | c"           => :tab_in_word
  "@missing", "a | b,~"            => none
}

test "a second column that's set off by a tab isn't taken for part of the stem" {
  expect parse("@stems t\ngabadh\tgabar") fails BadLine { line: 2, mistake: :tab_in_word }
}

test "each kind of line end counts as one line" {
  end = each(line_ends)
  expect parse("@stems t{end}{end}bil{end}~") fails BadLine { line: 4, mistake: :not_in_full }
}

test "a mistake says where it is, and what to write" {
  expect "{BadLine { line: 4, mistake: :bad_stem }}" == "line 4: write this as: stem | any variants"
}
