part of builder

// Each open state could be closed, and could then get an arc to the one below it.
spec fn is_open(open: Trail, state_count: Int) -> Bool {
  (every arcs in open.levels { can_be_state(arcs, state_count) })
    and every depth, pair in open.pairs {
      is_inner(pair) and every arc in open.levels[depth] { arc.pair < pair }
    }
}

// The open states are those along this path, whose last pair is on the deepest one's last arc.
spec fn ends_with_path(open: Trail, path: [Pair]) -> Bool {
  arcs = open.levels[open.pairs.size]
  arcs.size > 0 and path == open.pairs + [arcs[arcs.size - 1].pair]
}

spec fn is_descending(arcs: [Arc]) -> Bool {
  every j in 0..arcs.size {
    every i in 0..j { arcs[j].pair <= arcs[i].pair }
  }
}

// Each open state has a list of waiting arcs, whose pairs come after any that it has so far.
spec fn is_waiting(waiting: [List<Arc>], open: Trail, state_count: Int) -> Bool {
  depth = open.pairs.size
  waiting.size == depth + 1
    and (every arcs in waiting {
      is_descending(arcs) and every arc in arcs { fits(arc, state_count) }
    })
    and (every above, pair in open.pairs {
      every arc in waiting[above] { pair < arc.pair }
    })
    and (every done in open.levels[depth] {
      every arc in waiting[depth] { done.pair < arc.pair }
    })
    and (depth == 0 or open.levels[depth].size + waiting[depth].size > 0)
}

// Whether a path follows `pairs` down to some level, and then leaves by one of that level's arcs.
spec fn levels_have(states: [List<Arc>], levels: [List<Arc>], pairs: [Pair], path: [Pair]) -> Bool {
  decreases levels.size

  depth = levels.size - 1
  0 <= depth <= pairs.size
    and (leaves_by(states, pairs[..depth], levels[depth], path)
      or levels_have(states, levels[..depth], pairs[..depth], path))
}

// Whether a path starts with these pairs, and then takes one of these arcs.
spec fn leaves_by(states: [List<Arc>], pairs: [Pair], arcs: [Arc], path: [Pair]) -> Bool {
  pairs.is_prefix_of(path) and has_path(states, arcs, path[pairs.size..])
}

spec fn open_has(states: [List<Arc>], open: Trail, path: [Pair]) -> Bool {
  levels_have(states, open.levels, open.pairs, path)
}

spec fn any_has(states: [List<Arc>], sources: [State], path: [Pair]) -> Bool {
  any source in sources {
    source < states.size and has_path(states, states[source], path)
  }
}

proof fn level_added(
  states: [List<Arc>],
  levels: [List<Arc>],
  pairs: [Pair],
  pair: Pair,
  arcs: [Arc],
  path: [Pair],
) {
  require levels.size == pairs.size + 1
  claim levels_have(states, levels + [arcs], pairs + [pair], path)
    == (levels_have(states, levels, pairs, path) or leaves_by(states, pairs + [pair], arcs, path))
}

proof fn arc_added(
  states: [List<Arc>],
  levels: [List<Arc>],
  pairs: [Pair],
  arc: Arc,
  path: [Pair],
) {
  require levels.size == pairs.size + 1
  claim levels_have(states, levels[..pairs.size] + [levels[pairs.size] + [arc]], pairs, path)
    == (levels_have(states, levels, pairs, path) or leaves_by(states, pairs, [arc], path))
}

// Taking an arc is the same as going down by its pair, and taking one of its target's arcs.
proof fn arc_leads_on(states: [List<Arc>], pairs: [Pair], arc: Arc, path: [Pair]) {
  require final_state < arc.target < states.size
  claim leaves_by(states, pairs, [arc], path)
    == leaves_by(states, pairs + [arc.pair], states[arc.target], path)
}

proof fn last_arc_ends(states: [List<Arc>], pairs: [Pair], pair: Pair, path: [Pair]) {
  require is_graph(states)
  claim leaves_by(states, pairs, [Arc { pair, target: final_state }], path)
    == (path == pairs + [pair])
}

proof fn growing_keeps_levels(
  states: [List<Arc>],
  later: [List<Arc>],
  levels: [List<Arc>],
  pairs: [Pair],
  path: [Pair],
) {
  require is_graph(states), states.is_prefix_of(later)
  require every arcs in levels {
    every arc in arcs { arc.target < states.size }
  }

  decreases levels.size
  claim levels_have(later, levels, pairs, path) == levels_have(states, levels, pairs, path)

  depth = levels.size - 1
  if 0 <= depth <= pairs.size {
    growing_keeps_levels(states, later, levels[..depth], pairs[..depth], path)
    if depth <= path.size {
      growing_keeps_paths(states, later, levels[depth], path[depth..])
    }
  }
}

proof fn growing_keeps_any(
  states: [List<Arc>],
  later: [List<Arc>],
  sources: [State],
  path: [Pair],
) {
  require is_graph(states),
    states.is_prefix_of(later),
    every source in sources { source < states.size }
  claim any_has(later, sources, path) == any_has(states, sources, path)

  prove every source in sources {
    has_path(later, later[source], path) == has_path(states, states[source], path)
  } by {
    growing_keeps_paths(states, later, states[source], path)
  }
}

// Whether a merge has this path, either in its open states or in the arcs that are waiting.
spec fn merge_has(
  states: [List<Arc>],
  waiting: [List<Arc>],
  later: [List<Arc>],
  open: Trail,
  path: [Pair],
) -> Bool {
  levels_have(states, waiting, open.pairs, path) or open_has(later, open, path)
}

spec fn work_left(states: [List<Arc>], waiting: [List<Arc>]) -> Int {
  claim result >= 0

  waiting.sum(arcs => 1 + 2 * weight(states, arcs))
}

spec fn are_arcs_of(arcs: [Arc], states: [List<Arc>], sources: [State]) -> Bool {
  (every source in sources {
    source < states.size and every arc in states[source] { arcs.has(arc) }
  })
    and every arc in arcs {
      any source in sources { source < states.size and states[source].has(arc) }
    }
}

// These arcs all have this pair, and lead to just these targets.
spec fn were_taken(arcs: [Arc], pair: Pair, targets: [State]) -> Bool {
  (every arc in arcs { arc.pair == pair and targets.has(arc.target) }) and every target in targets {
    any arc in arcs { arc.target == target }
  }
}

// Whether a path starts with `pairs` and then `pair`, and finishes from one of these states.
spec fn leaves_for(
  states: [List<Arc>],
  pairs: [Pair],
  pair: Pair,
  targets: [State],
  path: [Pair],
) -> Bool {
  pairs.is_prefix_of(path)
    and pairs.size < path.size
    and path[pairs.size] == pair
    and any target in targets { finishes(states, target, path[pairs.size..][1..]) }
}

proof fn arcs_taken(
  states: [List<Arc>],
  levels: [List<Arc>],
  rest: [List<Arc>],
  pairs: [Pair],
  pair: Pair,
  targets: [State],
  path: [Pair],
) {
  depth = pairs.size

  require levels.size == depth + 1, rest.size == depth + 1, rest[..depth] == levels[..depth]
  require rest[depth].is_prefix_of(levels[depth]),
    were_taken(levels[depth][rest[depth].size..], pair, targets)

  claim levels_have(states, levels, pairs, path)
    == (levels_have(states, rest, pairs, path) or leaves_for(states, pairs, pair, targets, path))
}

proof fn targets_lead_on(
  states: [List<Arc>],
  pairs: [Pair],
  pair: Pair,
  targets: [State],
  arcs: [Arc],
  path: [Pair],
) {
  require are_arcs_of(arcs, states, targets), not targets.has(final_state)
  claim leaves_for(states, pairs, pair, targets, path)
    == leaves_by(states, pairs + [pair], arcs, path)
}
