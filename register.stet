// Adds states to a graph, and keeps a hash table of them so that none is made twice.

import ./graph { Arc, Graph, State, TooLarge, can_be_state, final_state, has_no_twins }

must not panic

part proofs/register

// A slot is empty if it holds `final_state`.
data Slot { hash: u32 = 0, state: State = final_state }

pub type Register { pub readonly graph: Graph, slots: List<Slot> }
  claim every slot in @slots { slot.state < @graph.states.size }
  claim used_count(@slots) < @graph.states.size < @slots.size
  claim has_no_twins(@graph.states) and has_no_gaps(@slots) and lists_all(@slots, @graph.states)

pub fn Register.new() -> Register {
  claim result.graph.states.size == 1

  Register { graph: Graph.new(), slots: List.filled(16, Slot {}) }
}

// Returns the state that has these arcs, and makes it if there's none yet.
pub fn Register.state_with(edit self, arcs: [Arc]) -> State fails TooLarge {
  proved require can_be_state(arcs, @graph.states.size)
  claim (old @graph.states).is_prefix_of(@graph.states)
  claim if succeeds {
    result < @graph.states.size and @graph.states[result] == arcs
  }

  if arcs.is_empty() { return final_state }

  hash = hash_of(arcs)
  at = search(@slots, hash, arcs, @graph)
  if @slots[at].state != final_state { return @slots[at].state }

  prove not @graph.states.has(arcs) by { absent_state_is_new(@slots, @graph.states, arcs, at) }
  state = @graph.add_state(arcs)
  @slots[at] = Slot { hash, state }
  proof state_is_listed(old @slots, old @graph.states, arcs, at)
  if 2 * @graph.state_count() > @slots.size { @slots = doubled(@slots, @graph) }
  state
}

// Returns the first slot from the hash's own that's empty or holds these arcs. If there are no
// arcs, it's an empty one.
inline fn search(slots: [Slot], hash: u32, arcs: [Arc], graph: Graph) -> Size {
  proved require used_count(slots) < slots.size
    and every slot in slots { slot.state < graph.states.size }
  claim result < slots.size
    and (slots[result].state == final_state or holds(slots[result], hash, arcs, graph))
  claim every other, slot in slots {
    if is_passed(slots.size, hash, result, other) {
      slot.state != final_state and not holds(slot, hash, arcs, graph)
    }
  }

  first = home_of(hash, slots.size)
  for step in 0..slots.size {
    invariant every other, slot in slots {
      if distance(slots.size, first, other) < step {
        slot.state != final_state and not holds(slot, hash, arcs, graph)
      }
    }

    at = if first + step < slots.size { first + step } else { first + step - slots.size }
    if slots[at].state == final_state or holds(slots[at], hash, arcs, graph) { return at }
  }

  never
}

fn holds(slot: Slot, hash: u32, arcs: [Arc], graph: Graph) -> Bool {
  proved require slot.state < graph.states.size

  slot.hash == hash and graph.arcs_of(slot.state) == arcs
}

// The size is a power of two.
fn home_of(hash: u32, size: Size) -> Size {
  proved require size > 0
  claim result < size

  Int(hash) & (size - 1)
}

fn doubled(slots: [Slot], graph: Graph) -> List<Slot> {
  proved require slots.size > 0 and every slot in slots { slot.state < graph.states.size }
  claim result.size == 2 * slots.size and used_count(result) <= used_count(slots)
  claim every slot in result { slot.state == final_state or slots.has(slot) }
  claim has_no_gaps(result)
    and every slot in slots { slot.state == final_state or result.has(slot) }

  var larger = List.filled(2 * slots.size, Slot {})
  for done, slot in slots {
    invariant larger.size == 2 * slots.size and used_count(larger) <= used_count(slots[..done])

    if slot.state == final_state { continue }
    at = search(larger, slot.hash, [], graph)
    larger[at] = slot
  }

  larger
}

fn hash_of(arcs: [Arc]) -> u32 {
  claim never panics

  var hash = u64(0)
  for arc in arcs {
    hash = mixed(hash, (u64(arc.pair.analysis) << 32) | u64(arc.pair.written))
    hash = mixed(hash, u64(arc.target))
  }

  u32(hash >> 32)
}

// The multiplier is 2^64 divided by the golden ratio.
fn mixed(hash: u64, word: u64) -> u64 { (hash.rotate_left(26) ^ word) *% 0x9e37_79b9_7f4a_7c15 }
