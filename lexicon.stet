// What speakers supply, and what can be wrong with it.

pub data Lexicon {
  tables: List<Table> = [],
  stems: List<Stem> = [],
  groups: List<Group> = [],

  // These are made in order, on each form that comes from a table, and again at each stacking.
  changes: List<Change> = [],

  // Forms that no table gives, such as a pronoun's. Their stems needn't be in `stems`.
  extras: List<Listed> = [],

  // Each of these replaces the regular form of its stem and grammar.
  irregulars: List<Listed> = [],

  // Other spellings of single forms. Like all variants, they're accepted but never produced.
  variants: List<Listed> = [],

  // These let a form take a further table's endings, which makes stacked forms.
  after_rows: List<AfterRow> = [],
  after_forms: List<AfterForm> = [],

  // Forms that a table would give, but that don't exist.
  missing: List<Missing> = [],
}

// A table of endings. Each stem that follows it gets a form for each row.
pub data Table { name: Text, rows: List<Row> }

// A grammar is any label that the speakers choose, such as "noun plural".
pub data Row { grammar: Text, ending: Ending, variants: List<Ending> = [] }

// What's written before and after the stem. Either may be empty.
pub data Ending { prefix: Text = "", suffix: Text = "" }

// A stem that follows several tables is listed once for each. Its variants take the same endings.
pub data Stem { text: Text, table_name: Text, variants: List<Text> = [] }

// A form that's written out in full.
pub data Listed { stem: Text, grammar: Text, form: Text }

// Every form that this row of this table gives also takes the endings of `next_table`.
pub data AfterRow { table_name: Text, grammar: Text, next_table: Text }

// This one form takes the endings of `next_table`, and none that an AfterRow would give it.
pub data AfterForm { stem: Text, grammar: Text, next_table: Text }

// The stem has no form for this grammar, and so none that would be stacked on that one.
pub data Missing { stem: Text, grammar: Text }

// One way to understand a written word.
pub data Reading { stem: Text, grammar: Text, is_variant: Bool = false }

// Some letters that a change treats alike, such as the vowels. A member may be longer than one
// character, as "dh" is.
pub data Group { name: Text, members: List<Text> }

// Replaces `from` with `to`, wherever it stands between `left` and `right`. A word is searched from
// left to right, and both neighbors are judged as they were before this change.
pub data Change {
  from: List<Piece>,
  to: List<Piece>,
  left: List<Piece> = [],
  right: List<Piece> = [],
}

pub type Piece =
  | letters(Text)
  // The longest member of the named group that's there. In `to`, it's a copy of that member.
  | group(Text)
  // Where the stem meets a prefix or a suffix that isn't empty.
  | join
  // The start of the word, first in `left`, or its end, last in `right`.
  | edge

// Changes are numbered from 1.
pub type Problem =
  | repeated_table(name: Text)
  | unknown_table(stem: Text, name: Text)
  | empty_table(stem: Text, name: Text)
  | empty_stem(listed_with: Text)
  | empty_form(stem: Text, grammar: Text)
  | no_regular_form(stem: Text, grammar: Text)
  | two_standard_forms(stem: Text, grammar: Text, first: Text, second: Text)
  | variant_is_standard(stem: Text, grammar: Text, form: Text)
  | repeated_group(name: Text)
  | empty_member(group: Text)
  | unknown_group(change: Int, name: Text)
  | unclear_copy(change: Int, group: Text)
  | misplaced_edge(change: Int)
  // These are about the lines that let endings follow other endings.
  | unknown_next_table(name: Text)
  | empty_next_table(name: Text)
  | unknown_earlier_table(name: Text)
  | unknown_earlier_row(name: Text, grammar: Text)
  | unknown_earlier_form(stem: Text, grammar: Text)
  // Each of these tables is followed by the next, and the last by the first.
  | table_loop(names: List<Text>)
  // These are about the forms that are marked as missing.
  | unknown_missing_form(stem: Text, grammar: Text)
  | listed_missing_form(stem: Text, grammar: Text)
  | all_forms_missing(stem: Text)
  // A word's letters, the grammars or the graph's arcs can't be numbered in 32 bits.
  | too_large

pub Problem is Shown {
  fn text(self) -> Text {
    match self {
      :repeated_table(name) => "two tables are named '{name}'"
      :unknown_table(stem, name) => "'{stem}' follows the table '{name}', which doesn't exist"
      :empty_table(stem, name) => "'{stem}' follows the table '{name}', which has no rows"
      :empty_stem(listed_with) => "a stem that's listed with '{listed_with}' is empty"
      :empty_form(stem, grammar) => "a form of '{stem}' ({grammar}) has no letters"
      :no_regular_form(stem, grammar) =>
        "'{stem}' ({grammar}) has no regular form, so check both for a slip or list an extra form"
      :two_standard_forms(stem, grammar, first, second) =>
        "'{stem}' ({grammar}) is both '{first}' and '{second}', and only one can be produced"
      :variant_is_standard(stem, grammar, form) =>
        "'{form}' is listed as a variant of '{stem}' ({grammar}), but it's the standard form"
      :repeated_group(name) => "two groups are named '{name}'"
      :empty_member(group) => "a member of the group '{group}' is empty"
      :unknown_group(change, name) => "change {change} uses the group '{name}', which doesn't exist"
      :unclear_copy(change, group) => "change {change} copies from the group '{group}', so it has to match that group exactly once"
      :misplaced_edge(change) =>
        "change {change} has a word's edge somewhere other than the far end of a neighbor"
      :unknown_next_table(name) =>
        "forms take the endings of the table '{name}', which doesn't exist"
      :empty_next_table(name) => "forms take the endings of the table '{name}', which has no rows"
      :unknown_earlier_table(name) =>
        "endings follow a row of the table '{name}', which doesn't exist"
      :unknown_earlier_row(name, grammar) =>
        "endings follow the row '{grammar}', which the table '{name}' doesn't have"
      :unknown_earlier_form(stem, grammar) =>
        "endings follow '{stem}' ({grammar}), but there's no such form"
      :table_loop(names) => "endings follow each other in a loop, through '{names.join("' and '")}'"
      :unknown_missing_form(stem, grammar) => "'{stem}' ({grammar}) is marked as missing, but no table gives it, or it's stacked on another missing form"
      :listed_missing_form(stem, grammar) => "'{stem}' ({grammar}) is marked as missing, but it's also listed under @irregulars, @extras, @variants or @after-forms"
      :all_forms_missing(stem) =>
        "every form of '{stem}' is marked as missing, so keep one or take the stem out"
      :too_large => "the lexicon needs billions of letters, grammars or arcs, which is too many"
    }
  }
}
