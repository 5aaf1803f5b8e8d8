// Builds the smallest deterministic graph that has a given set of paths.
//
// A state is made only after all the states that it leads to, and is never made twice, so two
// states never have the same paths ahead of them. Each stem's paths are minimized alone, and the
// results are merged at the end. That way the whole list of forms is never in memory.

import ./graph {
  Arc, Graph, State, States, TooLarge, can_be_state, final_state, fits, is_graph, weight, weight_of,
  weight_of_arcs,
}
import ./pairs { Pair, is_inner, is_whole }
import ./register { Register }
import ./trail { Trail }

must not panic

part proofs/builder

pub type Builder { register: Register = Register.new(), roots: List<State> = [] }
  claim every root in @roots { root < @register.graph.states.size }

pub fn Builder.new() -> Builder { Builder {} }

// Adds some paths, which may come in any order and may repeat.
pub fn Builder.add(edit self, take paths: List<List<Pair>>) fails TooLarge {
  proved require every path in paths { is_whole(path) }
  claim terminates

  paths.sort()
  @roots.push(state_of_sorted(paths, edit @register))
}

// Returns a state that has just these paths.
fn state_of_sorted(paths: [List<Pair>], edit register: Register) -> State fails TooLarge {
  proved require every path in paths { is_whole(path) }
  proved require every at in 1..paths.size { not (paths[at] < paths[at - 1]) }
  claim (old register.graph.states).is_prefix_of(register.graph.states)
  claim if succeeds { result < register.graph.states.size }

  var open = Trail.new()
  for at, path in paths {
    invariant (old register.graph.states).is_prefix_of(register.graph.states)
    invariant is_open(open, register.graph.states.size)
    invariant if at == 0 {
      open.pairs.is_empty() and open.levels[0].is_empty()
    } else {
      ends_with_path(open, paths[at - 1])
    }

    shared = if at == 0 { 0 } else { path.common_prefix(paths[at - 1]).size }
    if shared == path.size { continue }
    close_below(shared, edit open, edit register)
    add_rest(path, edit open, proof_only(register.graph.states))
  }

  close_below(0, edit open, edit register)
  register.state_with(open.deepest())
}

// Adds the part of a path that goes on from the deepest state.
fn add_rest(path: [Pair], edit open: Trail, _states: ProofOnly<States>) {
  proved require is_whole(path) and _states.size > 0 and is_open(open, _states.size)
  proved require open.pairs.size < path.size and open.pairs.is_prefix_of(path)
  proved require every arc in open.levels[open.pairs.size] { arc.pair < path[open.pairs.size] }
  claim is_open(open, _states.size) and ends_with_path(open, path)

  for depth in open.pairs.size..path.size - 1 {
    invariant is_open(open, _states.size) and open.pairs == path[..depth]
    invariant every arc in open.levels[depth] { arc.pair < path[depth] }

    open.descend(path[depth])
  }

  open.push(Arc { pair: path[path.size - 1], target: final_state })
}

// Closes the open states that are more than `depth` arcs from the root.
fn close_below(depth: Size, edit open: Trail, edit register: Register) fails TooLarge {
  proved require depth <= open.pairs.size and is_open(open, register.graph.states.size)
  proved require depth == open.pairs.size or open.levels[open.pairs.size].size > 0
  claim (old register.graph.states).is_prefix_of(register.graph.states)
  claim if succeeds {
    is_open(open, register.graph.states.size) and open.pairs == (old open.pairs)[..depth]
  }

  claim if succeeds {
    if depth == old open.pairs.size {
      open.levels == old open.levels
    } else {
      ends_with_path(open, (old open.pairs)[..depth + 1])
    }
  }

  while open.pairs.size > depth {
    invariant (old register.graph.states).is_prefix_of(register.graph.states)
    invariant is_open(open, register.graph.states.size)
      and depth <= open.pairs.size
      and open.pairs.is_prefix_of(old open.pairs)
    invariant if open.pairs.size == old open.pairs.size {
      open.levels == old open.levels
    } else {
      ends_with_path(open, (old open.pairs)[..open.pairs.size + 1])
    }

    decreases open.pairs.size

    close_deepest(edit open, edit register)
  }
}

// Makes a state of the deepest one's arcs, and gives the one above an arc to it.
fn close_deepest(edit open: Trail, edit register: Register) fails TooLarge {
  proved require open.pairs.size > 0 and open.levels[open.pairs.size].size > 0
  proved require is_open(open, register.graph.states.size)
  claim (old register.graph.states).is_prefix_of(register.graph.states)
  claim if succeeds {
    is_open(open, register.graph.states.size) and ends_with_path(open, old open.pairs)
  }

  target = register.state_with(open.deepest())
  pair = open.ascend()
  open.push(Arc { pair, target })
}

// Returns the minimal graph of all the paths that were added.
pub fn Builder.finish(take self) -> Graph fails TooLarge {
  Builder { register, roots } = take self
  var merging = register
  root = merged(roots, edit merging)
  merging.graph.part_from(root)
}

// Returns one state that has the paths of all of these. It keeps its own stack, since the longest
// word sets the depth.
fn merged(roots: [State], edit register: Register) -> State fails TooLarge {
  proved require every root in roots { root < register.graph.states.size }
  claim if succeeds { result < register.graph.states.size }
  claim terminates

  spec states = register.graph.states

  // Each open state is being merged from several. These are their arcs that are still to do.
  var open = Trail.new()
  var waiting: List<List<Arc>> = [arcs_from(roots, register.graph, proof_only(states))]
  loop {
    invariant states.is_prefix_of(register.graph.states)
      and is_open(open, register.graph.states.size)
    invariant is_waiting(waiting, open, states.size)
    decreases waiting.sum(arcs => 1 + 2 * weight(states, arcs))

    depth = open.pairs.size
    if waiting[depth].is_empty() {
      if depth == 0 { return register.state_with(open.deepest()) }
      close_deepest(edit open, edit register)
      waiting.truncate(depth)
      continue
    }

    (pair, targets) = take_next(edit waiting[depth], proof_only(states))
    if targets.size == 1 {
      open.push(Arc { pair, target: targets[0] })
    } else {
      open.descend(pair)
      waiting.push(arcs_from(targets, register.graph, proof_only(states)))
    }
  }
}

// Returns the arcs of all these states, with the least last.
fn arcs_from(sources: [State], graph: Graph, _states: ProofOnly<States>) -> List<Arc> {
  proved require _states.is_prefix_of(graph.states)
    and every source in sources { source < _states.size }
  claim is_descending(result) and every arc in result { fits(arc, _states.size) }
  claim result.is_empty() == every source in sources { source == final_state }
  claim weight(_states, result) == sources.sum(source => weight_of(_states, source))

  var arcs = List<Arc>()
  for at, source in sources {
    invariant every arc in arcs { fits(arc, _states.size) }
    invariant arcs.is_empty() == every done in sources[..at] { done == final_state }
    invariant weight(_states, arcs) == sources[..at].sum(done => weight_of(_states, done))

    proof weight_of_arcs(_states, source)
    arcs.extend(graph.arcs_of(source))
  }

  arcs.sort_with((a, b) => b < a)
  arcs
}

// Removes the arcs that have the least pair. Returns that pair, and the states that it leads to.
fn take_next(edit arcs: List<Arc>, _states: ProofOnly<States>) -> (Pair, List<State>) {
  proved require arcs.size > 0
    and is_descending(arcs)
    and every arc in arcs { fits(arc, _states.size) }
  claim arcs.size < old arcs.size
    and arcs.is_prefix_of(old arcs)
    and result.0 == (old arcs)[old arcs.size - 1].pair
  claim every arc in arcs { result.0 < arc.pair }
  claim result.1.size > 0 and (result.1.size == 1 or is_inner(result.0))
  claim every target in result.1 { fits(Arc { pair: result.0, target }, _states.size) }
  claim weight(_states, arcs) + result.1.sum(target => weight_of(_states, target))
    < weight(_states, old arcs)

  first = arcs.pop() else never
  var targets: List<State> = [first.target]
  while arcs.last() is some(arc) and arc.pair == first.pair {
    invariant arcs.size < old arcs.size and arcs.is_prefix_of(old arcs)
    invariant targets.size > 0 and (targets.size == 1 or is_inner(first.pair))
    invariant every target in targets { fits(Arc { pair: first.pair, target }, _states.size) }
    invariant weight(_states, arcs) + targets.sum(target => weight_of(_states, target))
      < weight(_states, old arcs)
    decreases arcs.size

    if targets.last() != arc.target { targets.push(arc.target) }
    _ = arcs.pop()
  }

  (first.pair, targets)
}
