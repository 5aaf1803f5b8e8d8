import ./entries { entries_of }
import ./notation

const lines = """
  @stems noun
  ox
  @after-rows owner
  noun | plural
  noun | plural
  @after-rows case
  noun | plural
  owner | my
  """

fn taken_by_ox(more: Str) -> Text {
  lexicon = notation.parse("{lines}\n{more}")
  entries = entries_of(lexicon)
  entry = entries.get("ox") else panic("it's a stem")
  taken = tables_taken(entry, followers_of(lexicon.after_rows), lexicon, proof_only("ox"))
  taken.map((grammar, names) => "{grammar}: {names.keys().sorted().join(" ")}").sorted().join(", ")
}

test "a form takes the tables that follow its row, to any depth" {
  expect taken_by_ox("") == "plural my: case, plural: case owner"
  expect taken_by_ox("@after-rows too\ncase | of")
    == "plural my of: too, plural my: case, plural of: too, plural: case owner"
}

test "a form takes the tables of every row that gives its grammar" {
  expect taken_by_ox("@stems odd\nox\n@after-rows too\nodd | plural my")
    == "plural my: case too, plural: case owner"
}

test "a form with @after-forms lines takes only their tables" {
  expect taken_by_ox("@after-forms case\nox | plural") == "plural: case"
  expect taken_by_ox("@after-forms too\nox | plural my") == "plural my: too, plural: case owner"
  expect taken_by_ox("@after-forms case\nyak | plural") == taken_by_ox("")
}

test "what's stacked on a form with @after-forms lines follows its rows again" {
  expect taken_by_ox("@after-forms owner\nox | plural my")
    == "plural my my: case, plural my: owner, plural: case owner"
}

test "a missing form takes no tables, and so nor does what would be stacked on it" {
  expect taken_by_ox("@missing\nox | plural") == ""
  expect taken_by_ox("@missing\nox | plural my") == "plural: case owner"
}
