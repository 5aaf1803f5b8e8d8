// Proves that a graph with no twins and no strays is the smallest that has its paths. This is the
// theorem of Myhill and Nerode, and none of it is compiled.

import ./graph { Arc, State, States, finishes, has_no_strays, has_no_twins, is_graph }
import ./pairs { Pair }
import ./ways { root_has }

// No deterministic graph that has the same paths has fewer states.
pub spec fn is_smallest(states: [List<Arc>]) -> Bool {
  opaque

  every other: States {
    if is_graph(other) and have_same_paths(states, other) { states.size <= other.size }
  }
}

spec fn have_same_paths(a: [List<Arc>], b: [List<Arc>]) -> Bool {
  every path: List<Pair> { root_has(a, path) == root_has(b, path) }
}

pub proof fn graph_is_smallest(states: [List<Arc>]) {
  require is_graph(states), has_no_twins(states), has_no_strays(states)
  claim is_smallest(states)

  prove every other: States {
    if is_graph(other) and have_same_paths(states, other) { states.size <= other.size }
  } by {
    if states.size > 1 {
      roots_agree(states, other)
      other_is_no_smaller(states, other)
    }
  }
}

// The two states have the same paths ahead of them.
spec fn agree(a: [List<Arc>], from_a: State, b: [List<Arc>], from_b: State) -> Bool {
  every path: List<Pair> { finishes(a, from_a, path) == finishes(b, from_b, path) }
}

proof fn path_is_short(states: [List<Arc>], state: State, path: [Pair]) {
  require is_graph(states)
  decreases path.size
  claim if finishes(states, state, path) { path.size <= state }

  if path.size > 0 and state < states.size {
    prove every arc in states[state] {
      if finishes(states, arc.target, path[1..]) { path.size <= state }
    } by {
      path_is_short(states, arc.target, path[1..])
    }
  }
}

spec fn first_path(states: [List<Arc>], state: State) -> [Pair] {
  decreases state
  claim result.size <= state

  arcs = states.get(state) else return []
  arc = arcs.first() else return []
  if arc.target >= state { [] } else { [arc.pair] + first_path(states, arc.target) }
}

proof fn first_path_finishes(states: [List<Arc>], state: State) {
  require is_graph(states), state < states.size
  decreases state
  claim finishes(states, state, first_path(states, state))

  if states[state].first() is some(arc) { first_path_finishes(states, arc.target) }
}

proof fn arc_is_followed(states: [List<Arc>], state: State, arc: Arc, rest: [Pair]) {
  require is_graph(states), state < states.size, states[state].has(arc)
  claim finishes(states, state, [arc.pair] + rest) == finishes(states, arc.target, rest)
}

proof fn roots_agree(a: [List<Arc>], b: [List<Arc>]) {
  require is_graph(a), is_graph(b), a.size > 1, have_same_paths(a, b)
  claim agree(a, u32(a.size - 1), b, u32(b.size - 1))

  first_path_finishes(a, u32(a.size - 1))
}

// States that agree have arcs with the same pairs, and those lead to states that agree.
proof fn arc_has_a_match(a: [List<Arc>], from_a: State, b: [List<Arc>], from_b: State, arc: Arc) {
  require is_graph(a),
    is_graph(b),
    from_a < a.size,
    from_b < b.size,
    agree(a, from_a, b, from_b),
    a[from_a].has(arc)
  claim any other in b[from_b] {
    other.pair == arc.pair and agree(a, arc.target, b, other.target)
  }

  first_path_finishes(a, arc.target)
  arc_is_followed(a, from_a, arc, first_path(a, arc.target))
  if b[from_b].first_where(other => other.pair == arc.pair) is some(other) {
    prove every rest: List<Pair> {
      finishes(a, arc.target, rest) == finishes(b, other.target, rest)
    } by {
      arc_is_followed(b, from_b, other, rest)
      path_is_short(a, arc.target, rest)
    }
  }
}

proof fn no_two_states_agree(states: [List<Arc>], a: State, b: State) {
  require is_graph(states), has_no_twins(states), a < states.size, b < states.size
  decreases Int(a) + b
  claim if agree(states, a, states, b) { a == b }

  if agree(states, a, states, b) {
    prove every arc in states[a] { states[b].has(arc) } by {
      arc_has_a_match(states, a, states, b, arc)
      if states[b].first_where(
        other => other.pair == arc.pair and agree(states, arc.target, states, other.target)
      ) is some(other) {
        no_two_states_agree(states, arc.target, other.target)
      }
    }

    prove every arc in states[b] { states[a].has(arc) } by {
      arc_has_a_match(states, b, states, a, arc)
      if states[a].first_where(
        other => other.pair == arc.pair and agree(states, arc.target, states, other.target)
      ) is some(other) {
        no_two_states_agree(states, arc.target, other.target)
      }
    }

    same_members_sorted(states[a], states[b], (x, y) => x.pair < y.pair)
  }
}

// One of `b`'s states below `limit` that agrees with this one of `a`'s.
spec fn partner(a: [List<Arc>], state: State, b: [List<Arc>], limit: State) -> State? {
  decreases limit
  claim if result is some(found) {
    found < limit and agree(a, state, b, found)
  } else {
    every other in 0..limit { not agree(a, state, b, u32(other)) }
  }

  if limit == 0 { return none }
  if agree(a, state, b, limit - 1) { limit - 1 } else { partner(a, state, b, limit - 1) }
}

proof fn state_has_a_partner(a: [List<Arc>], state: State, b: [List<Arc>]) {
  require is_graph(a),
    is_graph(b),
    has_no_strays(a),
    state < a.size,
    agree(a, u32(a.size - 1), b, u32(b.size - 1))
  decreases a.size - state
  claim partner(a, state, b, u32(b.size)) is not none

  if state < a.size - 1
      and a.find_where(arcs => arcs.any(arc => arc.target == state)) is some(source)
      and a[source].first_where(arc => arc.target == state) is some(arc) {
    state_has_a_partner(a, u32(source), b)
    if partner(a, u32(source), b, u32(b.size)) is some(other) {
      arc_has_a_match(a, u32(source), b, other, arc)
    }
  }
}

proof fn other_is_no_smaller(a: [List<Arc>], b: [List<Arc>]) {
  require is_graph(a),
    is_graph(b),
    has_no_twins(a),
    has_no_strays(a),
    agree(a, u32(a.size - 1), b, u32(b.size - 1))
  claim a.size <= b.size

  partners = range_list(0, a.size).map(state => partner(a, u32.of(state) else 0, b, u32(b.size)))
  prove every state in 0..a.size { partners[state] is not none } by {
    state_has_a_partner(a, u32(state), b)
  }

  prove every j in 0..a.size {
    every i in 0..j { partners[i] != partners[j] }
  } by {
    no_two_states_agree(a, u32(i), u32(j))
  }

  pigeonhole_in_range(partners, found => Int(found else 0), 0, b.size)
}
