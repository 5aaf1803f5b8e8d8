// Counts the paths of a graph that spell a given analysis and written form. This is what a walk is
// proved to find, and none of it is compiled.

import ./graph { Arc, State, can_be_state, final_state, finishes, has_path, is_graph }
import ./pairs { Pair, analysis_side, nothing, written_side }

pub spec fn spells(path: [Pair], analysis: [Int], written: [Int]) -> Bool {
  analysis_side(path) == analysis and written_side(path) == written
}

// How many paths from this state have these two sides.
pub spec fn ways(states: [List<Arc>], state: State, analysis: [Int], written: [Int]) -> Int {
  opaque

  claim result >= 0

  if state == final_state { return Int(analysis.is_empty() and written.is_empty()) }
  if state < states.size { ways_below(states, state, states[state], analysis, written) } else { 0 }
}

// How many of a graph's paths have these two sides.
pub spec fn path_count(states: [List<Arc>], analysis: [Int], written: [Int]) -> Int {
  claim result >= 0

  if 1 < states.size <= u32.max_value() {
    ways(states, u32(states.size - 1), analysis, written)
  } else {
    0
  }
}

pub spec fn root_has(states: [List<Arc>], path: [Pair]) -> Bool {
  states.size > 0 and has_path(states, states[states.size - 1], path)
}

pub proof fn counted_path(states: [List<Arc>], analysis: [Int], written: [Int]) {
  require is_graph(states), path_count(states, analysis, written) > 0
  claim any path: List<Pair> { root_has(states, path) and spells(path, analysis, written) }

  way_is_a_path(states, u32(states.size - 1), analysis, written)
}

// How many ways start with this arc.
pub spec fn ways_by(states: [List<Arc>], arc: Arc, analysis: [Int], written: [Int]) -> Int {
  claim result >= 0

  if not (can_take(arc.pair.analysis, analysis) and can_take(arc.pair.written, written)) {
    return 0
  }

  ways(states, arc.target, after(arc.pair.analysis, analysis), after(arc.pair.written, written))
}

pub spec fn can_take(symbol: Int, side: [Int]) -> Bool {
  symbol == nothing or (side.size > 0 and side[0] == symbol)
}

pub spec fn after(symbol: Int, side: [Int]) -> [Int] {
  if symbol == nothing or side.is_empty() { side } else { side[1..] }
}

// The limit shows that the recursion ends, and makes no difference in a graph.
spec fn ways_below(
  states: [List<Arc>],
  limit: State,
  arcs: [Arc],
  analysis: [Int],
  written: [Int],
) -> Int {
  decreases (limit, arcs.size)
  claim result >= 0

  arc = arcs.last() else return 0
  others = ways_below(states, limit, arcs[..arcs.size - 1], analysis, written)
  if not (can_take(arc.pair.analysis, analysis) and can_take(arc.pair.written, written)) {
    return others
  }

  (analysis_left, written_left) =
    (after(arc.pair.analysis, analysis), after(arc.pair.written, written))
  if arc.target == final_state {
    return others + Int(analysis_left.is_empty() and written_left.is_empty())
  }

  if not (arc.target < limit < states.size) { return others }
  others + ways_below(states, arc.target, states[arc.target], analysis_left, written_left)
}

pub proof fn ways_of_arcs(states: [List<Arc>], state: State, analysis: [Int], written: [Int]) {
  require is_graph(states), final_state < state < states.size
  claim ways(states, state, analysis, written)
    == states[state].sum(arc => ways_by(states, arc, analysis, written))
}

proof fn spells_by_first(path: [Pair], analysis: [Int], written: [Int]) {
  require path.size > 0
  claim spells(path, analysis, written)
    == (can_take(path[0].analysis, analysis)
      and can_take(path[0].written, written)
      and spells(path[1..], after(path[0].analysis, analysis), after(path[0].written, written)))

  prove path == [path[0]] + path[1..]
  prove analysis_side(path) == analysis_side([path[0]]) + analysis_side(path[1..])
  prove written_side(path) == written_side([path[0]]) + written_side(path[1..])
}

// Every path is counted.
pub proof fn path_is_a_way(
  states: [List<Arc>],
  state: State,
  path: [Pair],
  analysis: [Int],
  written: [Int],
) {
  require is_graph(states), finishes(states, state, path), spells(path, analysis, written)
  decreases path.size
  claim ways(states, state, analysis, written) > 0

  if path.size > 0
      and states[state].first_where(
        arc => arc.pair == path[0] and finishes(states, arc.target, path[1..])
      ) is some(arc) {
    spells_by_first(path, analysis, written)
    path_is_a_way(
      states,
      arc.target,
      path[1..],
      after(arc.pair.analysis, analysis),
      after(arc.pair.written, written),
    )
    ways_of_arcs(states, state, analysis, written)
  }
}

// Whatever is counted is a path, and this is the first.
pub spec fn first_way(
  states: [List<Arc>],
  state: State,
  analysis: [Int],
  written: [Int],
) -> [Pair] {
  decreases state
  claim result.size <= state

  if state >= states.size { return [] }
  arc = states[state].first_where(arc => ways_by(states, arc, analysis, written) > 0) else return []
  if arc.target >= state { return [] }
  [arc.pair] + first_way(
    states,
    arc.target,
    after(arc.pair.analysis, analysis),
    after(arc.pair.written, written),
  )
}

pub proof fn way_is_a_path(states: [List<Arc>], state: State, analysis: [Int], written: [Int]) {
  path = first_way(states, state, analysis, written)

  require is_graph(states), state < states.size, ways(states, state, analysis, written) > 0
  decreases state

  claim finishes(states, state, path) and spells(path, analysis, written)

  if state != final_state {
    ways_of_arcs(states, state, analysis, written)
    if states[state].first_where(arc => ways_by(states, arc, analysis, written) > 0) is some(arc) {
      way_is_a_path(
        states,
        arc.target,
        after(arc.pair.analysis, analysis),
        after(arc.pair.written, written),
      )
      prove path[1..] == first_way(
        states,
        arc.target,
        after(arc.pair.analysis, analysis),
        after(arc.pair.written, written),
      )
    }
  }
}

// No path is counted twice, since no state has two arcs with one pair.
pub proof fn one_path_is_one_way(
  states: [List<Arc>],
  state: State,
  only: [Pair],
  analysis: [Int],
  written: [Int],
) {
  require is_graph(states), state < states.size
  require every path: List<Pair> {
    if path.size <= state and finishes(states, state, path) and spells(path, analysis, written) {
      path == only
    }
  }

  decreases state
  claim ways(states, state, analysis, written) <= 1

  if state != final_state {
    prove every arc in states[state] {
      if ways_by(states, arc, analysis, written) > 0 {
        only.size > 0 and arc.pair == only[0] and ways_by(states, arc, analysis, written) == 1
      }
    } by {
      (analysis_left, written_left) =
        (after(arc.pair.analysis, analysis), after(arc.pair.written, written))
      prove every rest: List<Pair> {
        if rest.size <= arc.target
            and finishes(states, arc.target, rest)
            and spells(rest, analysis_left, written_left) {
          [arc.pair] + rest == only
        }
      } by {
        spells_by_first([arc.pair] + rest, analysis, written)
        prove finishes(states, state, [arc.pair] + rest)
      }

      way_is_a_path(states, arc.target, analysis_left, written_left)
      one_path_is_one_way(states, arc.target, only[1..], analysis_left, written_left)
    }

    if only.size > 0 {
      one_arc_counts(states, state, states[state], only[0], analysis, written)
    }
  }
}

proof fn one_arc_counts(
  states: [List<Arc>],
  state: State,
  arcs: [Arc],
  pair: Pair,
  analysis: [Int],
  written: [Int],
) {
  require can_be_state(arcs, state)
  require every arc in arcs {
    ways_by(states, arc, analysis, written) <= Int(arc.pair == pair)
  }

  claim arcs.sum(arc => ways_by(states, arc, analysis, written))
    <= Int(any arc in arcs { arc.pair == pair })

  if arcs.size > 0 {
    one_arc_counts(states, state, arcs[..arcs.size - 1], pair, analysis, written)
  }
}

// If a list has just the graph's paths, and at most one with these sides, they agree on the count.
pub proof fn paths_are_counted(
  states: [List<Arc>],
  paths: [List<Pair>],
  analysis: [Int],
  written: [Int],
) {
  count = paths.count(path => spells(path, analysis, written))

  require is_graph(states), count <= 1, every path in paths { path.size <= Size.max_items() }
  require every path: List<Pair> { root_has(states, path) == paths.has(path) }

  claim path_count(states, analysis, written) == count

  root = u32(states.size - 1)
  if paths.find_where(path => spells(path, analysis, written)) is some(at) {
    prove root_has(states, paths[at]) and root != final_state
    path_is_a_way(states, root, paths[at], analysis, written)
    prove paths[at + 1..].count(path => spells(path, analysis, written)) == 0

    one_path_is_one_way(states, root, paths[at], analysis, written)
  } else if path_count(states, analysis, written) > 0 {
    counted_path(states, analysis, written)
  }
}
