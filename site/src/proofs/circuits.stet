// Lemmas about circuits.
part of circuits

proof fn goes_on_from(pattern: Pattern, start: Slot, before: Size, more: Size) {
  require start < pattern.size()
  claim slot_after(pattern, slot_after(pattern, start, before), more)
    == slot_after(pattern, start, before + more)

  if more > 0 { goes_on_from(pattern, start, before, more - 1) }
}

// A circuit has the same slots, whichever of them it's followed from.
pub proof fn same_from_anywhere(pattern: Pattern, a: Slot, b: Slot, slot: Slot) {
  require a < pattern.size() and circuit_from(pattern, a).has(b)
  claim b < pattern.size()
    and circuit_from(pattern, b).has(slot) == circuit_from(pattern, a).has(slot)

  circuit = circuit_from(pattern, a)
  if circuit.find(b) is some(there) {
    leads_on(pattern, a, there, slot)
    goes_on_from(pattern, a, there, circuit.size - there)
    leads_on(pattern, b, circuit.size - there, slot)
  }
}

proof fn leads_on(pattern: Pattern, start: Slot, before: Size, slot: Slot) {
  require start < pattern.size() and before <= pattern.size()

  spec later = circuit_from(pattern, slot_after(pattern, start, before))
  claim if later.has(slot) { circuit_from(pattern, start).has(slot) }

  if later.find(slot) is some(more) {
    goes_on_from(pattern, start, before, more)
    stays_on_circuit(pattern, start, before + more)
  }
}

// Whether any of the slots before `limit` is on the circuit of `slot`.
spec fn has_slot_before(pattern: Pattern, slot: Slot, limit: Int) -> Bool {
  require slot < pattern.size()

  any earlier in 0..limit { circuit_from(pattern, slot).has(earlier) }
}

// What `all_circuits` learns from each slot: it's on a circuit that has been met, or leads a new
// one.
proof fn one_more_slot(pattern: Pattern, slot: Slot) {
  require slot < pattern.size()
  claim leads_a_circuit(pattern, slot) == not has_slot_before(pattern, slot, slot)
  claim every other in 0..pattern.size() {
    if circuit_from(pattern, slot).has(other) {
      has_slot_before(pattern, other, slot + 1)
        and has_slot_before(pattern, other, slot) == has_slot_before(pattern, slot, slot)
    } else {
      has_slot_before(pattern, other, slot + 1) == has_slot_before(pattern, other, slot)
    }
  }

  prove every earlier in 0..slot {
    circuit_from(pattern, slot).has(earlier) == comes_to(pattern, slot, earlier)
  } by {
    circuit_is_where_it_goes(pattern, slot, earlier)
  }

  prove every other in 0..pattern.size() {
    if circuit_from(pattern, other).has(slot) { circuit_from(pattern, slot).has(other) }
  } by {
    same_from_anywhere(pattern, other, slot, other)
  }

  prove every other in 0..pattern.size() {
    every earlier in 0..=slot {
      if circuit_from(pattern, slot).has(other) {
        circuit_from(pattern, other).has(earlier) == circuit_from(pattern, slot).has(earlier)
      }
    }
  } by {
    same_from_anywhere(pattern, slot, other, earlier)
  }
}
