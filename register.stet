// Adds states to a graph, and keeps a hash table of them so that none is made twice.

import ./graph { Arc, Graph, State, TooLarge, can_be_state, final_state }

must not panic

// A slot is empty if it holds `final_state`.
data Slot { hash: u32 = 0, state: State = final_state }

pub type Register { pub readonly graph: Graph, slots: List<Slot> }
  claim every slot in @slots { slot.state < @graph.states.size }
  claim used_count(@slots) < @graph.states.size < @slots.size

spec fn used_count(slots: [Slot]) -> Int { slots.count(slot => slot.state != final_state) }

pub fn Register.new() -> Register {
  claim result.graph.states.size == 1

  Register { graph: Graph.new(), slots: List.filled(16, Slot {}) }
}

// Returns the state that has these arcs, and makes it if there's none yet.
pub fn Register.state_with(edit self, arcs: [Arc]) -> State fails TooLarge {
  proved require can_be_state(arcs, @graph.states.size)
  claim (old @graph.states).is_prefix_of(@graph.states)
  claim if succeeds {
    result < @graph.states.size and @graph.states[result] == arcs
  }

  if arcs.is_empty() { return final_state }

  hash = hash_of(arcs)
  at = search(@slots, hash, slot => slot.hash == hash and @graph.arcs_of(slot.state) == arcs)
  if @slots[at].state != final_state { return @slots[at].state }

  state = @graph.add_state(arcs)
  @slots[at] = Slot { hash, state }
  if 2 * @graph.state_count() > @slots.size { @slots = doubled(@slots) }
  state
}

// Returns the first slot from the hash's own that's empty or is wanted.
inline fn search(slots: [Slot], hash: u32, is_wanted: fn(Slot) -> Bool) -> Size {
  proved require used_count(slots) < slots.size

  spec empty = slots.find_where(slot => slot.state == final_state) else 0
  var at = Int(hash) & (slots.size - 1)
  while slots[at].state != final_state and not is_wanted(slots[at]) {
    invariant 0 <= at < slots.size
    decreases if at <= empty { empty - at } else { empty + slots.size - at }

    at = if at + 1 == slots.size { 0 } else { at + 1 }
  }

  at
}

fn doubled(slots: [Slot]) -> List<Slot> {
  proved require slots.size > 0
  claim result.size == 2 * slots.size and used_count(result) <= used_count(slots)
  claim every slot in result { slot.state == final_state or slots.has(slot) }

  var larger = List.filled(2 * slots.size, Slot {})
  for done, slot in slots {
    invariant larger.size == 2 * slots.size and used_count(larger) <= used_count(slots[..done])
    invariant every moved in larger { moved.state == final_state or slots.has(moved) }

    if slot.state == final_state { continue }
    at = search(larger, slot.hash, _ => false)
    larger[at] = slot
  }

  larger
}

fn hash_of(arcs: [Arc]) -> u32 {
  var hash = u64(0)
  for arc in arcs {
    hash = mixed(hash, (u64(arc.pair.analysis) << 32) | u64(arc.pair.written))
    hash = mixed(hash, u64(arc.target))
  }

  u32(hash >> 32)
}

// The multiplier is 2^64 divided by the golden ratio.
fn mixed(hash: u64, word: u64) -> u64 { (hash.rotate_left(26) ^ word) *% 0x9e37_79b9_7f4a_7c15 }
