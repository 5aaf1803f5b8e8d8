import random
import ./pairs { symbols_of, word_end }

fn path_of(word: Str) -> List<Pair> {
  (symbols_of(word) + [word_end]).map(symbol => Pair { analysis: symbol, written: symbol })
}

fn graph_of(batches: [List<List<Pair>>]) -> Graph {
  var builder = Builder.new()
  for batch in batches { builder.add(batch) }
  builder.finish()
}

fn paths_from(graph: Graph, state: State) -> List<List<Pair>> {
  var paths = List<List<Pair>>()
  for arc in graph.arcs_of(state) {
    if arc.target == final_state { paths.push([arc.pair]) }
    for rest in paths_from(graph, arc.target) { paths.push([arc.pair] + rest) }
  }

  paths
}

// The smallest graph has one state for each set of ways to finish a path (Myhill and Nerode).
fn fewest_states(paths: [List<Pair>]) -> Int {
  var ways_to_finish = Map<List<Pair>, List<List<Pair>>>()
  for path in paths {
    for cut in 0..=path.size {
      ways_to_finish.get_or_insert(copy path[..cut], []).push(copy path[cut..])
    }
  }

  Set.of(ways_to_finish.values().map(ways => ways.sorted())).size
}

test "words share their starts and their ends" {
  graph = graph_of([[path_of("tap"), path_of("taps")], [path_of("tops"), path_of("top")]])
  expect graph.state_count() == 6 and graph.arc_count() == 7
}

test "a graph with no paths is one state" {
  expect graph_of([]).state_count() == 1
  expect graph_of([[], []]).arc_count() == 0
}

// Only three pairs are used, so that paths overlap and repeat.
fn random_path(edit rng: random.Rng) -> List<Pair> {
  choices = [
    Pair { analysis: 1, written: 1 },
    Pair { analysis: 1, written: 2 },
    Pair { analysis: 2, written: 1 },
  ]

  List.filled_by(rng.below(7), _ => choices[rng.below(3)]) + path_of("")
}

test "the graph has just the paths that were added, and no graph is smaller" (seed: u64) {
  var rng = random.new(seed)
  batches = List.filled_by(1 + rng.below(12), _ => {
    List.filled_by(1 + rng.below(12), _ => random_path(edit rng))
  })

  paths = Set.of(batches.flatten()).keys().sorted()
  graph = graph_of(batches)
  expect paths_from(graph, graph.root()) == paths
  expect graph.state_count() == fewest_states(paths)
  for state in 0..graph.state_count() {
    arcs = graph.arcs_of(u32(state))
    expect every i in 1..arcs.size { arcs[i - 1].pair < arcs[i].pair }
  }
}
