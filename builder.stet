// Builds the smallest deterministic graph that has a given set of paths.
//
// A state is made only after all the states that it leads to, and is never made twice, so two
// states never have the same paths ahead of them. Each stem's paths are minimized alone, and the
// results are merged at the end. That way the whole list of forms is never in memory.

import ./graph {
  Arc, Graph, State, States, TooLarge, can_be_state, final_state, finishes, fits,
  growing_keeps_paths, has_no_strays, has_no_twins, has_path, is_graph, weight, weight_of,
  weight_of_arcs,
}
import ./pairs { Pair, is_inner, is_whole }
import ./register { Register }
import ./trail { Trail }

must not panic

part proofs/builder

pub type Builder { register: Register = Register.new(), roots: List<State> = [] }
  claim every root in @roots { root < @register.graph.states.size }

// Whether this path has been added.
pub spec fn Builder.has(self, path: [Pair]) -> Bool {
  any_has(@register.graph.states, @roots, path)
}

pub fn Builder.new() -> Builder {
  claim every path: List<Pair> { not result.has(path) }

  Builder {}
}

// Adds some paths, which may come in any order and may repeat.
pub fn Builder.add(edit self, take paths: List<List<Pair>>) fails TooLarge {
  proved require every path in paths { is_whole(path) }
  claim if succeeds {
    every path: List<Pair> {
      @has(path) == ((old self).has(path) or (old paths).has(path))
    }
  }

  claim terminates

  paths.sort()
  root = state_of_sorted(paths, edit @register)
  prove every path: List<Pair> {
    any_has(@register.graph.states, @roots, path) == (old self).has(path)
  } by {
    growing_keeps_any(old @register.graph.states, @register.graph.states, @roots, path)
  }

  @roots.push(root)
}

// Returns a state that has just these paths.
fn state_of_sorted(paths: [List<Pair>], edit register: Register) -> State fails TooLarge {
  proved require every path in paths { is_whole(path) }
  proved require every at in 1..paths.size { not (paths[at] < paths[at - 1]) }
  claim (old register.graph.states).is_prefix_of(register.graph.states)
  claim if succeeds { result < register.graph.states.size }
  claim if succeeds {
    every asked: List<Pair> {
      has_path(register.graph.states, register.graph.states[result], asked) == paths.has(asked)
    }
  }

  var open = Trail.new()
  for at, path in paths {
    invariant every asked: List<Pair> {
      open_has(register.graph.states, open, asked) == paths[..at].has(asked)
    }

    invariant is_open(open, register.graph.states.size)
    invariant if at == 0 {
      open.pairs.is_empty() and open.levels[0].is_empty()
    } else {
      ends_with_path(open, paths[at - 1])
    }

    shared = if at == 0 { 0 } else { path.common_prefix(paths[at - 1]).size }
    if shared == path.size { continue }
    close_below(shared, edit open, edit register)
    add_rest(path, edit open, proof_only(register.graph.states))
  }

  close_below(0, edit open, edit register)
  close_root(open, edit register)
}

// Adds the part of a path that goes on from the deepest state.
fn add_rest(path: [Pair], edit open: Trail, _states: ProofOnly<States>) {
  proved require is_whole(path) and _states.size > 0 and is_open(open, _states.size)
  proved require open.pairs.size < path.size and open.pairs.is_prefix_of(path)
  proved require every arc in open.levels[open.pairs.size] { arc.pair < path[open.pairs.size] }
  proved require is_graph(_states)
  claim is_open(open, _states.size) and ends_with_path(open, path)
  claim every asked: List<Pair> {
    open_has(_states, open, asked) == (open_has(_states, old open, asked) or asked == path)
  }

  for depth in open.pairs.size..path.size - 1 {
    invariant is_open(open, _states.size) and open.pairs == path[..depth]
    invariant every asked: List<Pair> {
      open_has(_states, open, asked) == open_has(_states, old open, asked)
    }

    open.descend(path[depth])
  }

  last = Arc { pair: path[path.size - 1], target: final_state }
  spec above = open
  open.push(last)
  prove above.pairs + [last.pair] == path
  prove every asked: List<Pair> {
    open_has(_states, open, asked) == (open_has(_states, above, asked) or asked == path)
  } by {
    arc_added(_states, above.levels, above.pairs, last, asked)
    last_arc_ends(_states, above.pairs, last.pair, asked)
  }
}

// Closes the open states that are more than `depth` arcs from the root.
fn close_below(depth: Size, edit open: Trail, edit register: Register) fails TooLarge {
  proved require depth <= open.pairs.size and is_open(open, register.graph.states.size)
  proved require depth == open.pairs.size or open.levels[open.pairs.size].size > 0
  claim (old register.graph.states).is_prefix_of(register.graph.states)
  claim if succeeds {
    is_open(open, register.graph.states.size) and open.pairs == (old open.pairs)[..depth]
  }

  claim if succeeds {
    if depth == old open.pairs.size {
      open.levels == old open.levels
    } else {
      ends_with_path(open, (old open.pairs)[..depth + 1])
    }
  }

  claim if succeeds {
    every asked: List<Pair> {
      open_has(register.graph.states, open, asked)
        == open_has(old register.graph.states, old open, asked)
    }
  }

  while open.pairs.size > depth {
    invariant is_open(open, register.graph.states.size)
      and depth <= open.pairs.size
      and open.pairs.is_prefix_of(old open.pairs)
    invariant if open.pairs.size == old open.pairs.size {
      open.levels == old open.levels
    } else {
      ends_with_path(open, (old open.pairs)[..open.pairs.size + 1])
    }

    decreases open.pairs.size

    close_deepest(edit open, edit register)
  }
}

// Makes a state of the deepest one's arcs, and gives the one above an arc to it.
fn close_deepest(edit open: Trail, edit register: Register) fails TooLarge {
  proved require open.pairs.size > 0 and open.levels[open.pairs.size].size > 0
  proved require is_open(open, register.graph.states.size)
  claim (old register.graph.states).is_prefix_of(register.graph.states)
  claim if succeeds {
    is_open(open, register.graph.states.size) and ends_with_path(open, old open.pairs)
  }

  claim if succeeds {
    every asked: List<Pair> {
      open_has(register.graph.states, open, asked)
        == open_has(old register.graph.states, old open, asked)
    }
  }

  target = register.state_with(open.deepest())
  pair = open.ascend()
  spec (states, above) = (register.graph.states, open)
  prove (old open).levels == above.levels + [states[target]]
  open.push(Arc { pair, target })
  prove every asked: List<Pair> {
    open_has(states, open, asked) == open_has(old register.graph.states, old open, asked)
  } by {
    growing_keeps_levels(
      old register.graph.states,
      states,
      (old open).levels,
      (old open).pairs,
      asked,
    )
    level_added(states, above.levels, above.pairs, pair, states[target], asked)
    arc_leads_on(states, above.pairs, Arc { pair, target }, asked)
    arc_added(states, above.levels, above.pairs, Arc { pair, target }, asked)
  }
}

// Makes a state of the root's arcs, once it's the only open one.
fn close_root(open: Trail, edit register: Register) -> State fails TooLarge {
  proved require open.pairs.is_empty() and is_open(open, register.graph.states.size)
  claim (old register.graph.states).is_prefix_of(register.graph.states)
  claim if succeeds { result < register.graph.states.size }
  claim if succeeds {
    every asked: List<Pair> {
      has_path(register.graph.states, register.graph.states[result], asked)
        == open_has(old register.graph.states, open, asked)
    }
  }

  root = register.state_with(open.deepest())
  prove every asked: List<Pair> {
    has_path(register.graph.states, register.graph.states[root], asked)
      == open_has(old register.graph.states, open, asked)
  } by {
    growing_keeps_paths(old register.graph.states, register.graph.states, open.levels[0], asked)
  }

  root
}

// Returns the minimal graph of all the paths that were added.
pub fn Builder.finish(take self) -> Graph fails TooLarge {
  claim if succeeds {
    every path: List<Pair> { result.has(path) == (old self).has(path) }
  }

  claim if succeeds { has_no_twins(result.states) and has_no_strays(result.states) }

  Builder { register, roots } = take self
  var merging = register
  root = merged(roots, edit merging)
  merging.graph.part_from(root)
}

// Returns one state that has the paths of all of these. It keeps its own stack, since the longest
// word sets the depth.
fn merged(roots: [State], edit register: Register) -> State fails TooLarge {
  proved require every root in roots { root < register.graph.states.size }
  claim if succeeds { result < register.graph.states.size }
  claim if succeeds {
    every asked: List<Pair> {
      has_path(register.graph.states, register.graph.states[result], asked)
        == any_has(old register.graph.states, roots, asked)
    }
  }

  claim terminates

  spec states = register.graph.states

  // Each open state is being merged from several. These are their arcs that are still to do.
  var open = Trail.new()
  var waiting: List<List<Arc>> = [arcs_from(roots, register.graph, proof_only(states))]

  while waiting.size > 1 or not waiting[0].is_empty() {
    invariant is_waiting(waiting, open, states.size)
    invariant every asked: List<Pair> {
      merge_has(states, waiting, register.graph.states, open, asked)
        == any_has(states, roots, asked)
    }

    decreases work_left(states, waiting)

    if waiting[open.pairs.size].is_empty() {
      spec before = waiting
      spec pairs = open.pairs
      waiting.truncate(open.pairs.size)
      close_deepest(edit open, edit register)
      prove every asked: List<Pair> {
        levels_have(states, waiting, open.pairs, asked) == levels_have(states, before, pairs, asked)
      } by {
        level_added(states, waiting, open.pairs, pairs[pairs.size - 1], [], asked)
      }
    } else {
      merge_next(edit waiting, edit open, register.graph, proof_only(states))
    }
  }

  close_root(open, edit register)
}

// Merges the deepest state's waiting arcs that have the least pair. If they lead to several states,
// those have to be merged too.
fn merge_next(
  edit waiting: List<List<Arc>>,
  edit open: Trail,
  graph: Graph,
  _states: ProofOnly<States>,
) {
  proved require is_graph(_states)
    and _states.is_prefix_of(graph.states)
    and is_open(open, graph.states.size)
  proved require is_waiting(waiting, open, _states.size) and waiting[open.pairs.size].size > 0
  claim is_open(open, graph.states.size) and is_waiting(waiting, open, _states.size)
  claim work_left(_states, waiting) < work_left(_states, old waiting)
  claim every asked: List<Pair> {
    merge_has(_states, waiting, graph.states, open, asked)
      == merge_has(_states, old waiting, graph.states, old open, asked)
  }

  (pair, targets) = take_next(edit waiting[open.pairs.size], proof_only(_states))
  spec (rest, pairs) = (waiting, open.pairs)
  prove every asked: List<Pair> {
    levels_have(_states, old waiting, pairs, asked)
      == (levels_have(_states, rest, pairs, asked)
        or leaves_for(_states, pairs, pair, targets, asked))
  } by {
    arcs_taken(_states, old waiting, rest, pairs, pair, targets, asked)
  }

  if targets.size == 1 {
    arc = Arc { pair, target: targets[0] }
    open.push(arc)
    prove every asked: List<Pair> {
      open_has(graph.states, open, asked)
        == (open_has(graph.states, old open, asked)
          or leaves_for(_states, pairs, pair, targets, asked))
    } by {
      arc_added(graph.states, (old open).levels, pairs, arc, asked)
      if pairs.size <= asked.size {
        growing_keeps_paths(_states, graph.states, [arc], asked[pairs.size..])
      }
    }
  } else {
    arcs = arcs_from(targets, graph, proof_only(_states))
    spec below = arcs
    open.descend(pair)
    waiting.push(arcs)
    prove every asked: List<Pair> {
      open_has(graph.states, open, asked) == open_has(graph.states, old open, asked)
    } by {
      level_added(graph.states, (old open).levels, pairs, pair, [], asked)
    }

    prove every asked: List<Pair> {
      levels_have(_states, waiting, open.pairs, asked)
        == levels_have(_states, old waiting, pairs, asked)
    } by {
      level_added(_states, rest, pairs, pair, below, asked)
      targets_lead_on(_states, pairs, pair, targets, below, asked)
    }
  }
}

// Returns the arcs of all these states, with the least last.
fn arcs_from(sources: [State], graph: Graph, _states: ProofOnly<States>) -> List<Arc> {
  proved require _states.is_prefix_of(graph.states)
    and every source in sources { source < _states.size }
  claim is_descending(result) and every arc in result { fits(arc, _states.size) }
  claim result.is_empty() == every source in sources { source == final_state }
  claim weight(_states, result) == sources.sum(source => weight_of(_states, source))
  claim are_arcs_of(result, _states, sources)

  var arcs = List<Arc>()
  for at, source in sources {
    invariant are_arcs_of(arcs, _states, sources[..at])

    proof weight_of_arcs(_states, source)
    arcs.extend(graph.arcs_of(source))
  }

  arcs.sort_with((a, b) => b < a)
  arcs
}

// Removes the arcs that have the least pair. Returns that pair, and the states that it leads to.
fn take_next(edit arcs: List<Arc>, _states: ProofOnly<States>) -> (Pair, List<State>) {
  proved require arcs.size > 0
    and is_descending(arcs)
    and every arc in arcs { fits(arc, _states.size) }
  claim arcs.size < old arcs.size
    and arcs.is_prefix_of(old arcs)
    and result.0 == (old arcs)[old arcs.size - 1].pair
  claim every arc in arcs { result.0 < arc.pair }
  claim result.1.size > 0 and (result.1.size == 1 or is_inner(result.0))
  claim every target in result.1 { fits(Arc { pair: result.0, target }, _states.size) }
  claim weight(_states, arcs) + result.1.sum(target => weight_of(_states, target))
    < weight(_states, old arcs)
  claim were_taken((old arcs)[arcs.size..], result.0, result.1)

  first = arcs.pop() else never
  var targets: List<State> = [first.target]
  while arcs.last() is some(arc) and arc.pair == first.pair {
    decreases arcs.size

    if targets.last() != arc.target { targets.push(arc.target) }
    _ = arcs.pop()
  }

  (first.pair, targets)
}
