part of graph

// How many arcs would lie ahead of a state if nothing were shared. This is why merging ends.
pub spec fn weight_of(states: [List<Arc>], state: State) -> Int {
  opaque

  claim result >= 0

  if state < states.size { weight_below(states, state, states[state]) } else { 0 }
}

pub spec fn weight(states: [List<Arc>], arcs: [Arc]) -> Int {
  claim result >= 0

  arcs.sum(arc => 1 + weight_of(states, arc.target))
}

// The limit shows that the recursion ends, and makes no difference in a graph.
spec fn weight_below(states: [List<Arc>], limit: State, arcs: [Arc]) -> Int {
  decreases (limit, arcs.size)
  claim result >= 0

  arc = arcs.last() else return 0
  ahead = if arc.target < limit < states.size {
    weight_below(states, arc.target, states[arc.target])
  } else {
    0
  }

  weight_below(states, limit, arcs[..arcs.size - 1]) + 1 + ahead
}

pub proof fn weight_of_arcs(states: [List<Arc>], state: State) {
  require is_graph(states), state < states.size
  claim weight_of(states, state) == weight(states, states[state])
}

// Adding states changes no path from the earlier ones.
pub proof fn growing_keeps_paths(
  states: [List<Arc>],
  later: [List<Arc>],
  arcs: [Arc],
  path: [Pair],
) {
  require is_graph(states),
    states.is_prefix_of(later),
    every arc in arcs { arc.target < states.size }
  claim has_path(later, arcs, path) == has_path(states, arcs, path)

  if path.size > 0 {
    prove every arc in arcs {
      finishes(later, arc.target, path[1..]) == finishes(states, arc.target, path[1..])
    } by {
      growing_keeps_finishes(states, later, arc.target, path[1..])
    }
  }
}

proof fn growing_keeps_finishes(
  states: [List<Arc>],
  later: [List<Arc>],
  state: State,
  path: [Pair],
) {
  require is_graph(states), states.is_prefix_of(later), state < states.size
  decreases path.size
  claim finishes(later, state, path) == finishes(states, state, path)

  if path.size > 0 {
    prove every arc in states[state] {
      finishes(later, arc.target, path[1..]) == finishes(states, arc.target, path[1..])
    } by {
      growing_keeps_finishes(states, later, arc.target, path[1..])
    }
  }
}

// Each state that's marked has a copy in `kept`, under its new number.
spec fn is_copy(
  states: [List<Arc>],
  is_marked: [Bool],
  renumbered: [State],
  kept: [List<Arc>],
) -> Bool {
  is_marked.size <= states.size
    and is_marked.size <= renumbered.size
    and every state in 0..is_marked.size {
      if is_marked[state] {
        renumbered[state] < kept.size
          and (renumbered[state] == final_state) == (state == final_state)
          and kept[renumbered[state]].size == states[state].size
          and every at, arc in states[state] {
            arc.target < state
              and is_marked[arc.target]
              and kept[renumbered[state]][at]
                == Arc { pair: arc.pair, target: renumbered[arc.target] }
          }
      }
    }
}

proof fn copy_finishes(
  states: [List<Arc>],
  is_marked: [Bool],
  renumbered: [State],
  kept: [List<Arc>],
  state: State,
  path: [Pair],
) {
  require is_copy(states, is_marked, renumbered, kept), state < is_marked.size, is_marked[state]
  decreases path.size
  claim finishes(kept, renumbered[state], path) == finishes(states, state, path)

  if path.size > 0 {
    copies = kept[renumbered[state]]
    prove every at in 0..copies.size {
      copies[at].pair == states[state][at].pair
        and finishes(kept, copies[at].target, path[1..])
          == finishes(states, states[state][at].target, path[1..])
    } by {
      copy_finishes(states, is_marked, renumbered, kept, states[state][at].target, path[1..])
    }
  }
}

// Each marked state but the last is led to by a marked one, whose number is at least `least`.
spec fn are_led_to(states: [List<Arc>], is_marked: [Bool], least: Int) -> Bool {
  is_marked.size <= states.size and every state in 0..is_marked.size - 1 {
    if is_marked[state] {
      any source in 0..is_marked.size {
        source >= least and is_marked[source] and any arc in states[source] { arc.target == state }
      }
    }
  }
}

// The marked states get the numbers below `count`, in order.
spec fn is_renumbering(is_marked: [Bool], renumbered: [State], count: Int) -> Bool {
  is_marked.size <= renumbered.size
    and (every j in 0..is_marked.size {
      every i in 0..j {
        if is_marked[i] and is_marked[j] { renumbered[i] < renumbered[j] }
      }
    })
    and every number in 0..count {
      any state in 0..is_marked.size { is_marked[state] and renumbered[state] == number }
    }
}

proof fn copy_has_no_twins(
  states: [List<Arc>],
  is_marked: [Bool],
  renumbered: [State],
  kept: [List<Arc>],
) {
  require is_copy(states, is_marked, renumbered, kept),
    is_renumbering(is_marked, renumbered, kept.size),
    has_no_twins(states)
  claim has_no_twins(kept)
}

proof fn copy_has_no_strays(
  states: [List<Arc>],
  is_marked: [Bool],
  renumbered: [State],
  kept: [List<Arc>],
) {
  require is_copy(states, is_marked, renumbered, kept),
    is_renumbering(is_marked, renumbered, kept.size)
  require are_led_to(states, is_marked, 0),
    is_marked.size > 0,
    renumbered[is_marked.size - 1] == kept.size - 1
  claim has_no_strays(kept)
}
