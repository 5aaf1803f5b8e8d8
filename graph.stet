// Builds the smallest deterministic graph that has a given set of paths.
//
// A state is made only after all the states that it leads to, and is never made twice, so two
// states never have the same paths ahead of them. Each stem's paths are minimized alone, and the
// results are merged at the end. That way the whole list of forms is never in memory.
//
// No path may be the start of another. A path then ends exactly where it reaches `final_state`.

import ./pairs { Pair }

pub type State = u32

// The only state that has no arcs.
pub const final_state: State = 0

pub data Arc { pair: Pair, target: State }

Arc is Ordered

// A state's arcs are sorted by their pairs, and lead to states with lower numbers. The last state
// is the root.
pub type Graph { arcs: List<Arc> = [], starts: List<u32> = [0, 0] }

pub fn Graph.state_count(self) -> Int { @starts.size - 1 }
pub fn Graph.arc_count(self) -> Int { @arcs.size }
pub fn Graph.root(self) -> State { u32(@state_count() - 1) }
pub fn Graph.arcs_of(self, state: State) -> [Arc] { @arcs[@starts[state]..@starts[Int(state) + 1]] }

// Makes a state of the arcs that were pushed since the last one.
fn Graph.close_state(edit self) -> State {
  @starts.push(u32(@arcs.size))
  @root()
}

// A slot of the hash table of states. It's empty if it holds `final_state`.
data Slot { hash: u32 = 0, state: State = final_state }

pub type Builder {
  graph: Graph = Graph {},
  slots: List<Slot> = List.filled(16, Slot {}),
  roots: List<State> = [],
}

pub fn Builder.new() -> Builder { Builder {} }

// Adds some paths, which may come in any order and may repeat.
pub fn Builder.add(edit self, take paths: List<List<Pair>>) {
  paths.sort()

  // `open` has the arcs of the states along the latest path, which can still get more.
  // `open_starts` says where each of those states begins in it.
  var open = List<Arc>(), open_starts: List<Size> = [0]
  for at, path in paths {
    shared = if at == 0 { 0 } else { path.common_prefix(paths[at - 1]).size }
    if shared == path.size { continue }
    @close_after(shared, edit open, edit open_starts)
    for pair in path[shared..] {
      open.push(Arc { pair, target: final_state })
      open_starts.push(open.size)
    }
  }

  @close_after(0, edit open, edit open_starts)
  @roots.push(@state_with(open))
}

// Closes the open states that are more than `depth` arcs from the root.
fn Builder.close_after(edit self, depth: Size, edit open: List<Arc>, edit starts: List<Size>) {
  for level in reverse depth + 1..starts.size { @close_last(starts[level], edit open) }
  starts.truncate(depth + 1)
}

// Replaces the arcs from `start` on with a state, which the arc before them then leads to.
fn Builder.close_last(edit self, start: Size, edit open: List<Arc>) {
  open[start - 1].target = @state_with(open[start..])
  open.truncate(start)
}

// Returns the minimal graph of all the paths that were added.
pub fn Builder.finish(take self) -> Graph {
  root = @merge_roots()
  reachable_part(@graph, root)
}

// A state that's being merged from several. Their arcs are on one stack, from `first` on, and
// those from `next` on are still to do. Its own arcs are on another, from `open_start` on.
data Merge { first: Size, next: Size, open_start: Size }

// This keeps its own stack, since the longest word sets the depth.
fn Builder.merge_roots(edit self) -> State {
  var gathered = List<Arc>(), open = List<Arc>(), outer = List<Merge>()
  for root in @roots { gathered.extend(@graph.arcs_of(root)) }
  gathered.sort()

  var merge = Merge { first: 0, next: 0, open_start: 0 }
  loop {
    if merge.next == gathered.size {
      parent = outer.pop() else return @state_with(open)
      @close_last(merge.open_start, edit open)
      gathered.truncate(merge.first)
      merge = parent
      continue
    }

    from = merge.next
    arc = gathered[from]
    while merge.next < gathered.size and gathered[merge.next].pair == arc.pair { merge.next += 1 }
    open.push(arc)
    if gathered[merge.next - 1].target == arc.target { continue }

    // This pair leads to several states, so they have to be merged too.
    first = gathered.size
    for at in from..merge.next {
      if at == from or gathered[at].target != gathered[at - 1].target {
        gathered.extend(@graph.arcs_of(gathered[at].target))
      }
    }

    gathered[first..].sort()
    outer.push(merge)
    merge = Merge { first, next: first, open_start: open.size }
  }
}

// Returns the state that has these arcs, and makes it if there's none yet.
fn Builder.state_with(edit self, arcs: [Arc]) -> State {
  if arcs.is_empty() { return final_state }

  hash = hash_of(arcs)
  var at = Int(hash) & (@slots.size - 1)
  while @slots[at].state != final_state {
    slot = @slots[at]
    if slot.hash == hash and @graph.arcs_of(slot.state) == arcs { return slot.state }
    at = (at + 1) & (@slots.size - 1)
  }

  @graph.arcs.extend(arcs)
  state = @graph.close_state()
  @slots[at] = Slot { hash, state }
  if 2 * Int(state) > @slots.size { @slots = doubled(@slots) }
  state
}

fn doubled(slots: [Slot]) -> List<Slot> {
  var larger = List.filled(2 * slots.size, Slot {})
  for slot in slots {
    if slot.state == final_state { continue }
    var at = Int(slot.hash) & (larger.size - 1)
    while larger[at].state != final_state { at = (at + 1) & (larger.size - 1) }
    larger[at] = slot
  }

  larger
}

fn hash_of(arcs: [Arc]) -> u32 {
  var hash = u64(0)
  for arc in arcs {
    hash = mixed(hash, (u64(arc.pair.analysis) << 32) | u64(arc.pair.written))
    hash = mixed(hash, u64(arc.target))
  }

  u32(hash >> 32)
}

// The multiplier is 2^64 divided by the golden ratio.
fn mixed(hash: u64, word: u64) -> u64 { (hash.rotate_left(26) ^ word) *% 0x9e37_79b9_7f4a_7c15 }

// Drops the states that merging left behind.
fn reachable_part(graph: Graph, root: State) -> Graph {
  var is_reached = List.filled(Int(root) + 1, false)
  is_reached[root] = true
  for state in reverse 1..is_reached.size {
    if not is_reached[state] { continue }
    for arc in graph.arcs_of(u32(state)) { is_reached[arc.target] = true }
  }

  var kept = Graph {}, renumbered = List.filled(is_reached.size, final_state)
  for state in 1..is_reached.size {
    if not is_reached[state] { continue }
    for arc in graph.arcs_of(u32(state)) {
      kept.arcs.push(Arc { ..arc, target: renumbered[arc.target] })
    }

    renumbered[state] = kept.close_state()
  }

  kept
}
