// Checks a graph against a plain list of its paths.

import ../graph { Graph, State, final_state }
import ../pairs { Pair }

// The paths may come in any order, and may repeat.
pub fn expect_smallest_graph_of(graph: Graph, listed: [List<Pair>]) {
  paths = Set.of(listed).keys().sorted()
  expect paths_from(graph, graph.root()) == paths
  expect graph.state_count() == fewest_states(paths)
  for state in 0..graph.state_count() {
    arcs = graph.arcs_of(u32(state))
    expect every i in 1..arcs.size { arcs[i - 1].pair < arcs[i].pair }
  }
}

fn paths_from(graph: Graph, state: State) -> List<List<Pair>> {
  var paths = List<List<Pair>>()
  for arc in graph.arcs_of(state) {
    if arc.target == final_state { paths.push([arc.pair]) }
    for rest in paths_from(graph, arc.target) { paths.push([arc.pair] + rest) }
  }

  paths
}

// The smallest graph has one state for each set of ways to finish a path (Myhill and Nerode).
fn fewest_states(paths: [List<Pair>]) -> Int {
  var ways_to_finish = Map<List<Pair>, List<List<Pair>>>()
  for path in paths {
    for cut in 0..=path.size {
      ways_to_finish.get_or_insert(copy path[..cut], []).push(copy path[cut..])
    }
  }

  Set.of(ways_to_finish.values().map(ways => ways.sorted())).size
}
