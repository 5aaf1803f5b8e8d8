import random
import ./pairs { nothing }
import ./tests/made_up
import ./tests/paths { expect_smallest_graph_of }
import ./tests/plain
import ./wordforms

fn symbol_of(letter: Char?) -> Symbol { letter.map(it => u32(it)) else nothing }

fn expect_plain_paths(lexicon: Lexicon) {
  entries = plain.entries_of(lexicon) else return
  compiled = compile(lexicon)
  paths = entries.map(entry => {
    grammar = compiled.grammars.symbol_of(entry.reading.grammar) else panic("it has an entry")
    last = if entry.reading.is_variant { grammar | variant_bit } else { grammar }
    plain.lined_up(lexicon, entry).map(((analysis, written)) => {
      Pair { analysis: symbol_of(analysis), written: symbol_of(written) }
    }) + [Pair { analysis: last, written: word_end }]
  })

  expect_smallest_graph_of(compiled.graph, paths)

  dictionary = wordforms.compile(lexicon)
  expect dictionary.state_count == compiled.graph.state_count()
  expect dictionary.arc_count == compiled.graph.arc_count()
}

test "a language is lined up as in the plain version, and no graph of it is smaller" (seed: u64) {
  var rng = random.new(seed)
  expect_plain_paths(made_up.small.language(edit rng))
}

test "five hundred fixed languages have the plain version's paths, in the smallest graph" {
  set_time_limit(120s)
  var rng = random.new(2)
  for _ in 0..500 { expect_plain_paths(made_up.small.language(edit rng)) }
}

test "twenty languages with many letters and grammars have the plain version's smallest graph" {
  set_time_limit(120s)
  var rng = random.new(5)
  for _ in 0..20 {
    expect_plain_paths(made_up.wide(edit rng).language(edit rng))
  }
}
