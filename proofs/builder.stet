part of builder

// Each open state could be closed, and could then get an arc to the one below it.
spec fn is_open(open: Trail, state_count: Int) -> Bool {
  (every arcs in open.levels { can_be_state(arcs, state_count) })
    and every depth, pair in open.pairs {
      is_inner(pair) and every arc in open.levels[depth] { arc.pair < pair }
    }
}

// The open states are those along this path, whose last pair is on the deepest one's last arc.
spec fn ends_with_path(open: Trail, path: [Pair]) -> Bool {
  arcs = open.levels[open.pairs.size]
  arcs.size > 0 and path == open.pairs + [arcs[arcs.size - 1].pair]
}

spec fn is_descending(arcs: [Arc]) -> Bool {
  every j in 0..arcs.size {
    every i in 0..j { arcs[j].pair <= arcs[i].pair }
  }
}

// Each open state has a list of waiting arcs, whose pairs come after any that it has so far.
spec fn is_waiting(waiting: [List<Arc>], open: Trail, state_count: Int) -> Bool {
  depth = open.pairs.size
  waiting.size == depth + 1
    and (every arcs in waiting {
      is_descending(arcs) and every arc in arcs { fits(arc, state_count) }
    })
    and (every above, pair in open.pairs {
      every arc in waiting[above] { pair < arc.pair }
    })
    and (every done in open.levels[depth] {
      every arc in waiting[depth] { done.pair < arc.pair }
    })
    and (depth == 0 or open.levels[depth].size + waiting[depth].size > 0)
}
