// What speakers supply, and what can be wrong with it.

pub data Lexicon {
  tables: List<Table> = [],
  stems: List<Stem> = [],

  // Forms that no table gives, such as a pronoun's. Their stems needn't be in `stems`.
  extras: List<Listed> = [],

  // Each of these replaces the regular form of its stem and grammar.
  irregulars: List<Listed> = [],

  // Other spellings of single forms. Like all variants, they're accepted but never produced.
  variants: List<Listed> = [],
}

// A table of endings. Each stem that follows it gets a form for each row.
pub data Table { name: Text, rows: List<Row> }

// A grammar is any label that the speakers choose, such as "noun plural".
pub data Row { grammar: Text, ending: Ending, variants: List<Ending> = [] }

// What's written before and after the stem. Either may be empty.
pub data Ending { prefix: Text = "", suffix: Text = "" }

// A stem that follows several tables is listed once for each. Its variants take the same endings.
pub data Stem { text: Text, table_name: Text, variants: List<Text> = [] }

// A form that's written out in full.
pub data Listed { stem: Text, grammar: Text, form: Text }

pub type Problem =
  | repeated_table(name: Text)
  | unknown_table(stem: Text, name: Text)
  | empty_stem(listed_with: Text)
  | empty_form(stem: Text, grammar: Text)
  | no_regular_form(stem: Text, grammar: Text)
  | two_standard_forms(stem: Text, grammar: Text, first: Text, second: Text)
  | variant_is_standard(stem: Text, grammar: Text, form: Text)

pub Problem is Shown {
  fn text(self) -> Text {
    match self {
      :repeated_table(name) => "two tables are named '{name}'"
      :unknown_table(stem, name) => "'{stem}' follows the table '{name}', which doesn't exist"
      :empty_stem(listed_with) => "a stem that's listed with '{listed_with}' is empty"
      :empty_form(stem, grammar) => "a form of '{stem}' ({grammar}) has no letters"
      :no_regular_form(stem, grammar) =>
        "'{stem}' ({grammar}) has no regular form, so check both for a slip or list an extra form"
      :two_standard_forms(stem, grammar, first, second) =>
        "'{stem}' ({grammar}) is both '{first}' and '{second}', and only one can be produced"
      :variant_is_standard(stem, grammar, form) =>
        "'{form}' is listed as a variant of '{stem}' ({grammar}), but it's the standard form"
    }
  }
}
