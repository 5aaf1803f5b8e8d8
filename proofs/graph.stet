part of graph

// How many arcs would lie ahead of a state if nothing were shared. This is why merging ends.
pub spec fn weight_of(states: [List<Arc>], state: State) -> Int {
  opaque

  claim result >= 0

  if state < states.size { weight_below(states, state, states[state]) } else { 0 }
}

pub spec fn weight(states: [List<Arc>], arcs: [Arc]) -> Int {
  claim result >= 0

  arcs.sum(arc => 1 + weight_of(states, arc.target))
}

// The limit shows that the recursion ends, and makes no difference in a graph.
spec fn weight_below(states: [List<Arc>], limit: State, arcs: [Arc]) -> Int {
  decreases (limit, arcs.size)
  claim result >= 0

  arc = arcs.last() else return 0
  ahead = if arc.target < limit < states.size {
    weight_below(states, arc.target, states[arc.target])
  } else {
    0
  }

  weight_below(states, limit, arcs[..arcs.size - 1]) + 1 + ahead
}

pub proof fn weight_of_arcs(states: [List<Arc>], state: State) {
  require is_graph(states), state < states.size
  claim weight_of(states, state) == weight(states, states[state])

  limit_is_idle(states, state, states[state])
}

proof fn limit_is_idle(states: [List<Arc>], limit: State, arcs: [Arc]) {
  require every arc in arcs { arc.target < limit }, limit < states.size
  claim weight_below(states, limit, arcs) == weight(states, arcs)

  if arcs.size > 0 { limit_is_idle(states, limit, arcs[..arcs.size - 1]) }
}
