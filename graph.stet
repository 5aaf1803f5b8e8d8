// A deterministic graph of pairs, with no cycles. A path ends exactly where it reaches
// `final_state`.

import ./pairs { Pair, is_inner, is_last }

must not panic

part proofs/graph

pub type State = u32

// The only state that has no arcs.
pub const final_state: State = 0

pub data Arc { pair: Pair, target: State }

pub Arc is Ordered

// There are more arcs than can be numbered in 32 bits.
pub data TooLarge {}

// Proofs see a graph as a list of each state's arcs.
pub type States = List<List<Arc>>

// An arc leads to one of the first `state_count` states. That's the final one if its pair is a last
// one.
pub spec fn fits(arc: Arc, state_count: Int) -> Bool {
  arc.target < state_count
    and if arc.target == final_state { is_last(arc.pair) } else { is_inner(arc.pair) }
}

// A state's arcs are sorted by their pairs, and no two have the same one.
pub spec fn can_be_state(arcs: [Arc], state_count: Int) -> Bool {
  (every arc in arcs { fits(arc, state_count) }) and every j in 0..arcs.size {
    every i in 0..j { arcs[i].pair < arcs[j].pair }
  }
}

// Arcs lead to states with lower numbers.
pub spec fn is_graph(states: [List<Arc>]) -> Bool {
  0 < states.size <= u32.max_value() and every state, arcs in states {
    can_be_state(arcs, state) and arcs.is_empty() == (state == final_state)
  }
}

// Whether following this path from a state ends at the final one.
pub spec fn finishes(states: [List<Arc>], state: State, path: [Pair]) -> Bool {
  decreases path.size

  if path.is_empty() { return state == final_state }
  state < states.size and any arc in states[state] {
    arc.pair == path[0] and finishes(states, arc.target, path[1..])
  }
}

// Whether this path starts with one of these arcs, and goes on to the final state.
pub spec fn has_path(states: [List<Arc>], arcs: [Arc], path: [Pair]) -> Bool {
  path.size > 0 and any arc in arcs {
    arc.pair == path[0] and finishes(states, arc.target, path[1..])
  }
}

// No two states have the same arcs.
pub spec fn has_no_twins(states: [List<Arc>]) -> Bool {
  every j in 0..states.size {
    every i in 0..j { states[i] != states[j] }
  }
}

// Some arc leads to each state but the last.
pub spec fn has_no_strays(states: [List<Arc>]) -> Bool {
  every state in 0..states.size - 1 { is_led_to(states, state) }
}

pub spec fn is_led_to(states: [List<Arc>], state: Int) -> Bool {
  any arcs in states {
    any arc in arcs { arc.target == state }
  }
}

// The last state is the root.
pub type Graph { arcs: List<Arc>, starts: List<u32>, pub readonly states: ProofOnly<States> }
  claim is_graph(@states) and @starts.size == @states.size + 1
  claim @states.size <= @arcs.size + 1 <= u32.max_value() and @starts[@states.size] == @arcs.size
  claim @arcs.size == @states.sum(arcs => arcs.size)
  claim every state, arcs in @states {
    @starts[state] <= @starts[state + 1] <= @arcs.size
      and arcs == @arcs[@starts[state]..@starts[state + 1]]
  }

pub fn Graph.new() -> Graph {
  claim result.states.size == 1

  Graph { arcs: [], starts: [0, 0], states: proof_only([[]]) }
}

pub fn Graph.state_count(self) -> Int { @starts.size - 1 }
pub fn Graph.arc_count(self) -> Int { @arcs.size }
pub fn Graph.root(self) -> State { u32(@state_count() - 1) }

pub spec fn Graph.has(self, path: [Pair]) -> Bool {
  has_path(@states, @states[@states.size - 1], path)
}

pub fn Graph.arcs_of(self, state: State) -> [Arc] {
  proved require state < @states.size
  claim result == @states[state]

  @arcs[@starts[state]..@starts[Int(state) + 1]]
}

pub fn Graph.add_state(edit self, arcs: [Arc]) -> State fails TooLarge {
  proved require arcs.size > 0 and can_be_state(arcs, @states.size)
  claim if succeeds {
    result == old @states.size and @states == old @states + [arcs]
  } else {
    @states == old @states
  }

  if @arcs.size + arcs.size >= u32.max_value() { fail TooLarge {} }
  state = u32(@state_count())
  @arcs.extend(arcs)
  @starts.push(u32(@arcs.size))
  @states = proof_only(@states + [arcs])
  state
}

// Returns the graph of this root, without the states that it doesn't lead to.
pub fn Graph.part_from(self, root: State) -> Graph fails TooLarge {
  proved require root < @states.size
  claim if succeeds {
    every path: List<Pair> { result.has(path) == has_path(@states, @states[root], path) }
  }

  claim if succeeds and has_no_twins(@states) {
    has_no_twins(result.states) and has_no_strays(result.states)
  }

  is_reached = @reached_from(root)
  var kept = Graph.new(), renumbered = List.filled(is_reached.size, final_state), arcs = List<Arc>()
  for state in 1..is_reached.size {
    invariant is_copy(@states, is_reached[..state], renumbered, kept.states)
    invariant if is_reached[state - 1] { renumbered[state - 1] == kept.states.size - 1 }

    if not is_reached[state] { continue }
    arcs.clear()
    for at, arc in @arcs_of(u32(state)) {
      invariant arcs.size == at and every i in 0..at {
        arcs[i].pair == @states[state][i].pair
          and arcs[i].target == renumbered[@states[state][i].target]
      }

      arcs.push(Arc { ..arc, target: renumbered[arc.target] })
    }

    renumbered[state] = kept.add_state(arcs)
  }

  prove every path: List<Pair> { kept.has(path) == has_path(@states, @states[root], path) } by {
    copy_finishes(@states, is_reached, renumbered, kept.states, root, path)
  }

  proof if has_no_twins(@states) {
    copy_has_no_twins(@states, is_reached, renumbered, kept.states)
  }

  proof copy_has_no_strays(@states, is_reached, renumbered, kept.states)
  kept
}

fn Graph.reached_from(self, root: State) -> List<Bool> {
  proved require root < @states.size
  claim result.size == root + 1 and result[root]
  claim every state in 0..result.size {
    if result[state] {
      every arc in @states[state] { result[arc.target] }
    }
  }

  claim result[final_state] and are_led_to(@states, result, 0)

  var is_reached = List.filled(Int(root) + 1, false)
  is_reached[root] = true
  for state in reverse 1..Int(root) + 1 {
    invariant any lower in 0..state { is_reached[lower] }

    if not is_reached[state] { continue }
    spec before = is_reached
    for at, arc in @arcs_of(u32(state)) {
      invariant is_reached.size == before.size
        and every done in @states[state][..at] { is_reached[done.target] }
      invariant every other in 0..before.size {
        if before[other] or other >= state { is_reached[other] == before[other] }
      }

      is_reached[arc.target] = true
    }
  }

  is_reached
}
