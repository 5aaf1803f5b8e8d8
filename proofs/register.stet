part of register

spec fn used_count(slots: [Slot]) -> Int { slots.count(slot => slot.state != final_state) }

// How many steps a search takes from one slot to another, wrapping round at the end.
spec fn distance(size: Int, from: Int, to: Int) -> Int {
  if from <= to { to - from } else { to + size - from }
}

// Whether a search for this hash passes `other` on its way to `at`.
spec fn is_passed(size: Size, hash: u32, at: Int, other: Int) -> Bool {
  size > 0 and distance(size, home_of(hash, size), other) < distance(size, home_of(hash, size), at)
}

// A search for a slot's hash meets no empty slot before it.
spec fn has_no_gaps(slots: [Slot]) -> Bool {
  every at, slot in slots {
    every other in 0..slots.size {
      if slot.state != final_state and is_passed(slots.size, slot.hash, at, other) {
        slots[other].state != final_state
      }
    }
  }
}

spec fn lists_all(slots: [Slot], states: [List<Arc>]) -> Bool {
  every state in 1..states.size {
    any slot in slots { slot.state == state and slot.hash == hash_of(states[state]) }
  }
}

spec fn is_first_empty(slots: [Slot], hash: u32, at: Size) -> Bool {
  at < slots.size and slots[at].state == final_state and every other, slot in slots {
    if is_passed(slots.size, hash, at, other) { slot.state != final_state }
  }
}

proof fn absent_state_is_new(slots: [Slot], states: [List<Arc>], arcs: [Arc], at: Size) {
  hash = hash_of(arcs)

  require has_no_gaps(slots), lists_all(slots, states), is_first_empty(slots, hash, at)
  require every other, slot in slots {
    if is_passed(slots.size, hash, at, other) {
      not (slot.hash == hash and states.get(slot.state) == arcs)
    }
  }

  claim every state in 1..states.size { states[state] != arcs }
}

proof fn state_is_listed(slots: [Slot], states: [List<Arc>], arcs: [Arc], at: Size) {
  require 0 < states.size <= u32.max_value()

  slot = Slot { hash: hash_of(arcs), state: u32(states.size) }

  require has_no_gaps(slots), lists_all(slots, states), is_first_empty(slots, slot.hash, at)

  claim has_no_gaps(slots.with_item_at(at, slot))
    and lists_all(slots.with_item_at(at, slot), states + [arcs])
}
