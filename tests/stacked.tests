// Lets endings follow other endings, in a small Somali lexicon.

import wordforms { BadLine, Dictionary, Problem }

const somali = """
  @changes
  o+k | ah
  o+t | ad
  k | g | y+_
  @table masculine
  singular | ~
  plural | ~yo
  @table feminine
  plural | ~o
  @table the-k
  definite | ~ka
  @table the-t
  definite | ~ta
  @table my-k
  my | ~kay | ~key
  @stems masculine
  libaax
  guri
  @stems feminine
  naag
  gabadh | gabar
  @irregulars
  gabadh | plural | gabdho
  guri | plural | guryo
  @after-rows the-k
  feminine | plural
  my-k | my
  @after-rows my-k
  feminine | plural
  @after-rows the-t
  masculine | plural
  @after-forms the-k
  """

fn compiled(text: Str) -> Dictionary { wordforms.compile(wordforms.parse(text)) }

// What's added starts at line 33, under `@after-forms the-k`.
fn with_added(lines: Str) -> Text { "{somali}\n{lines}" }

fn with_line(number: Int, line: Str) -> Text {
  var lines = somali.lines()
  lines[number - 1] = line
  lines.join("\n")
}

fn without_lines(first: Int, last: Int) -> Text {
  var lines = somali.lines()
  lines.remove_range(first - 1, last)
  lines.join("\n")
}

test "a line without just two cells is refused, and so is a list of stems" {
  text = with_line(31, each("masculine", "masculine | plural | the-t"))
  expect compiled(text) fails BadLine { line: 31, mistake: :bad_after_row }
  expect compiled(with_added("guri, naag | plural")) fails BadLine { line: 33, mistake: :comma }
}

test "a line that names a missing table or row is refused" {
  expect compiled(with_line(31, "masculin | plural")) fails Problem.unknown_earlier_table(
    "masculin"
  )
  expect compiled(with_line(31, "masculine | plurl")) fails Problem.unknown_earlier_row(
    "masculine",
    "plurl",
  )
  expect compiled(with_line(27, "my-k | plural my")) fails Problem.unknown_earlier_row(
    "my-k",
    "plural my",
  )
}

test "so is one whose endings are missing" {
  expect compiled(without_lines(13, 13)) fails Problem.empty_next_table("the-t")
  line = each("@after-rows a\nfeminine | plural", "@after-forms a\nguri | plural")
  expect compiled(with_added(line)) fails Problem.unknown_next_table("a")
  expect compiled(with_added("@table a\n{line}")) fails Problem.empty_next_table("a")
}

test "a heading with no lines is accepted, whatever it names" {
  text = with_added("@after-rows a\n@after-forms a\n@table b\n@after-rows b\n@after-forms b")
  expect compiled(text).form_count == compiled(somali).form_count
}

test "a loop is refused, even if no stem reaches it" {
  start = each(copy somali, without_lines(16, 24))
  expect compiled("{start}\n@after-rows my-k\nthe-k | definite") fails Problem.table_loop([
    "my-k", "the-k",
  ])
  expect compiled("{start}\n@after-rows the-t\nthe-t | definite") fails Problem.table_loop([
    "the-t",
  ])
}
