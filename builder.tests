import random
import ./pairs { symbols_of, word_end }
import ./tests/paths { expect_smallest_graph_of }

fn path_of(word: Str) -> List<Pair> {
  (symbols_of(word) + [word_end]).map(symbol => Pair { analysis: symbol, written: symbol })
}

fn graph_of(batches: [List<List<Pair>>]) -> Graph {
  proved require every batch in batches {
    every path in batch { is_whole(path) }
  }

  var builder = Builder.new()
  for batch in batches { builder.add(batch) }
  builder.finish()
}

test "words share their starts and their ends" {
  graph = graph_of([[path_of("tap"), path_of("taps")], [path_of("tops"), path_of("top")]])
  expect graph.state_count() == 6 and graph.arc_count() == 7
}

test "a graph with no paths is one state" {
  expect graph_of([]).state_count() == 1
  expect graph_of([[], []]).arc_count() == 0
}

// Only three pairs are used, so that paths overlap and repeat.
fn random_path(edit rng: random.Rng) -> List<Pair> {
  choices = [
    Pair { analysis: 1, written: 1 },
    Pair { analysis: 1, written: 2 },
    Pair { analysis: 2, written: 1 },
  ]

  List.filled_by(rng.below(7), _ => choices[rng.below(3)]) + path_of("")
}

test "the graph has just the paths that were added, and no graph is smaller" (seed: u64) {
  var rng = random.new(seed)
  batches = List.filled_by(1 + rng.below(12), _ => {
    List.filled_by(1 + rng.below(12), _ => random_path(edit rng))
  })

  expect_smallest_graph_of(graph_of(batches), batches.flatten())
}
