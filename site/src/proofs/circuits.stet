// Lemmas about circuits.
part of circuits

proof fn goes_on_from(pattern: Pattern, start: Slot, before: Size, more: Size) {
  require start < pattern.size()
  claim slot_after(pattern, slot_after(pattern, start, before), more)
    == slot_after(pattern, start, before + more)

  if more > 0 { goes_on_from(pattern, start, before, more - 1) }
}

// A circuit has the same slots, whichever of them it's followed from.
pub proof fn same_from_anywhere(pattern: Pattern, a: Slot, b: Slot, slot: Slot) {
  require a < pattern.size() and circuit_from(pattern, a).has(b)
  claim b < pattern.size()
    and circuit_from(pattern, b).has(slot) == circuit_from(pattern, a).has(slot)

  circuit = circuit_from(pattern, a)
  if circuit.find(b) is some(there) {
    leads_on(pattern, a, there, slot)
    goes_on_from(pattern, a, there, circuit.size - there)
    leads_on(pattern, b, circuit.size - there, slot)
  }
}

proof fn leads_on(pattern: Pattern, start: Slot, before: Size, slot: Slot) {
  require start < pattern.size() and before <= pattern.size()

  spec later = circuit_from(pattern, slot_after(pattern, start, before))
  claim if later.has(slot) { circuit_from(pattern, start).has(slot) }

  if later.find(slot) is some(more) {
    goes_on_from(pattern, start, before, more)
    stays_on_circuit(pattern, start, before + more)
  }
}

// Whether any of the slots before `limit` is on the circuit of `slot`.
spec fn has_slot_before(pattern: Pattern, slot: Slot, limit: Int) -> Bool {
  require slot < pattern.size()

  any earlier in 0..limit { circuit_from(pattern, slot).has(earlier) }
}

// What `all_circuits` learns from each slot: it's on a circuit that has been met, or leads a new
// one.
proof fn one_more_slot(pattern: Pattern, slot: Slot) {
  require slot < pattern.size()
  claim leads_a_circuit(pattern, slot) == not has_slot_before(pattern, slot, slot)
  claim every other in 0..pattern.size() {
    if circuit_from(pattern, slot).has(other) {
      has_slot_before(pattern, other, slot + 1)
        and has_slot_before(pattern, other, slot) == has_slot_before(pattern, slot, slot)
    } else {
      has_slot_before(pattern, other, slot + 1) == has_slot_before(pattern, other, slot)
    }
  }

  prove every earlier in 0..slot {
    circuit_from(pattern, slot).has(earlier) == comes_to(pattern, slot, earlier)
  } by {
    circuit_is_where_it_goes(pattern, slot, earlier)
  }

  prove every other in 0..pattern.size() {
    if circuit_from(pattern, other).has(slot) { circuit_from(pattern, slot).has(other) }
  } by {
    same_from_anywhere(pattern, other, slot, other)
  }

  prove every other in 0..pattern.size() {
    every earlier in 0..=slot {
      if circuit_from(pattern, slot).has(other) {
        circuit_from(pattern, other).has(earlier) == circuit_from(pattern, slot).has(earlier)
      }
    }
  } by {
    // The two slots are on one circuit.
    same_from_anywhere(pattern, slot, other, earlier)
  }
}

// All that a swap means for the circuits: `a` and `b` lead to where each other used to.
spec fn have_traded(before: Pattern, after: Pattern, a: Slot, b: Slot) -> Bool {
  after.size() == before.size()
    and a != b
    and a < before.size()
    and b < before.size()
    and after.next(a) == before.next(b)
    and after.next(b) == before.next(a)
    and every slot in 0..before.size() {
      slot == a or slot == b or after.next(slot) == before.next(slot)
    }
}

// The club from `a` goes all the way round the circuit of `b`, and so comes to `b`.
proof fn trade_joins(before: Pattern, after: Pattern, a: Slot, b: Slot) {
  require have_traded(before, after, a, b) and not circuit_from(before, a).has(b)
  claim circuit_from(after, a).has(b)

  circuit = circuit_from(before, b)
  if circuit.has(a) { same_from_anywhere(before, b, a, b) }
  takes_over_the_route(before, after, a, b, circuit.size)
  stays_on_circuit(after, a, circuit.size)
}

// The club from `a` takes the old route from `b` back to `a`, which doesn't pass `b` again.
proof fn trade_splits(before: Pattern, after: Pattern, a: Slot, b: Slot) {
  require have_traded(before, after, a, b) and circuit_from(before, a).has(b)
  claim not circuit_from(after, a).has(b)

  same_from_anywhere(before, a, b, a)
  if circuit_from(before, b).find(a) is some(home) {
    takes_over_the_route(before, after, a, b, home)
    if circuit_from(after, a).find(b) is some(there) {
      if there <= home {
        takes_over_the_route(before, after, a, b, there)
      } else {
        prove circuit_from(after, a)[home] == circuit_from(after, a)[0]
      }
    }
  }
}

proof fn takes_over_the_route(before: Pattern, after: Pattern, a: Slot, b: Slot, throws: Size) {
  require have_traded(before, after, a, b) and 1 <= throws <= circuit_from(before, b).size
  require every step in 1..throws { circuit_from(before, b)[step] != a }
  claim slot_after(after, a, throws) == slot_after(before, b, throws)

  if throws > 1 {
    takes_over_the_route(before, after, a, b, throws - 1)

    // The club isn't back at `b` yet, so its next throw is one that the swap left alone.
    prove circuit_from(before, b)[throws - 1] != circuit_from(before, b)[0]
  }
}

proof fn trade_leaves_others(before: Pattern, after: Pattern, a: Slot, b: Slot, start: Slot) {
  require have_traded(before, after, a, b) and start < before.size()

  spec circuit = circuit_from(before, start)
  claim circuit.has(a) or circuit.has(b) or circuit_from(after, start) == circuit

  if not circuit.has(a) and not circuit.has(b) {
    prove every throws: Size {
      slot_after(after, start, throws) == slot_after(before, start, throws)
    } by {
      keeps_its_route(before, after, a, b, start, throws)
    }
  }
}

proof fn keeps_its_route(
  before: Pattern,
  after: Pattern,
  a: Slot,
  b: Slot,
  start: Slot,
  throws: Size,
) {
  require have_traded(before, after, a, b) and start < before.size()
  require not circuit_from(before, start).has(a) and not circuit_from(before, start).has(b)
  claim slot_after(after, start, throws) == slot_after(before, start, throws)

  if throws > 0 {
    keeps_its_route(before, after, a, b, start, throws - 1)
    stays_on_circuit(before, start, throws - 1)
  }
}
