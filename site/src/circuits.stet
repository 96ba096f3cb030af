// Where the clubs go. Followed for long enough, a club comes back to the throw that it began with,
// and the throws on the way are its circuit.
import ./endless { comes_to, leads_a_circuit, place_of, turn_after }
import ./hands { Slot }
import ./pattern { Pattern }

part proofs/circuits

// The slot that a club is in once it has been thrown `throws` times.
pub spec fn slot_after(pattern: Pattern, start: Slot, throws: Int) -> Slot {
  require start < pattern.size()
  claim result < pattern.size()

  if throws <= 0 { start } else { pattern.next(slot_after(pattern, start, throws - 1)) }
}

// Going round the loop a slot at a time follows the club to where its throws really land.
pub proof fn follows_the_landings(pattern: Pattern, start: Slot, throws: Int) {
  require start < pattern.size()
  claim slot_after(pattern, start, throws) == place_of(pattern, turn_after(pattern, start, throws))

  if throws > 0 { follows_the_landings(pattern, start, throws - 1) }
}

// The slots that a club goes through from `start`, in order, until it's back there.
pub fn circuit_from(pattern: Pattern, start: Slot) -> List<Slot> {
  require start < pattern.size()
  claim 0 < result.size <= pattern.size() and result.all_distinct(slot => slot)
  claim every throws, slot in result { slot == slot_after(pattern, start, throws) }
  claim slot_after(pattern, start, result.size) == start
  claim terminates
  claim never panics

  var circuit: List<Slot> = [start]
  var slot = pattern.next(start)
  while slot != start {
    invariant circuit.size > 0 and slot == slot_after(pattern, start, circuit.size)
    invariant every throws, seen in circuit { seen == slot_after(pattern, start, throws) }
    invariant circuit.all_distinct(seen => seen)
    invariant circuit.size <= pattern.size()
    decreases pattern.size() - circuit.size

    circuit.push(slot)
    proof pigeonhole_in_range(circuit, seen => seen, 0, pattern.size())
    slot = pattern.next(slot)
  }

  circuit
}

// However many times a club is thrown, it's somewhere on its circuit. So what's true all round the
// circuit is true for ever.
pub proof fn stays_on_circuit(pattern: Pattern, start: Slot, throws: Int) {
  require start < pattern.size()
  claim circuit_from(pattern, start).has(slot_after(pattern, start, throws))

  if throws > 0 {
    stays_on_circuit(pattern, start, throws - 1)
    circuit = circuit_from(pattern, start)
    if circuit.find(slot_after(pattern, start, throws - 1)) is some(before) {
      // The club moves on to the next slot of its circuit, or from the last back to the first.
      prove slot_after(pattern, start, throws)
        == circuit[if before + 1 < circuit.size { before + 1 } else { 0 }]
    }
  }
}

// A club's circuit is exactly the throws that it will ever make.
pub proof fn circuit_is_where_it_goes(pattern: Pattern, start: Slot, slot: Slot) {
  require start < pattern.size()
  claim circuit_from(pattern, start).has(slot) == comes_to(pattern, start, slot)

  prove every throws: Int {
    slot_after(pattern, start, throws) == place_of(pattern, turn_after(pattern, start, throws))
      and circuit_from(pattern, start).has(slot_after(pattern, start, throws))
  } by {
    follows_the_landings(pattern, start, throws)
    stays_on_circuit(pattern, start, throws)
  }
}

pub spec fn is_circuit(pattern: Pattern, slots: [Slot]) -> Bool {
  slots.size > 0 and slots[0] < pattern.size() and slots == circuit_from(pattern, slots[0])
}

// Every circuit once, in the order of their first slots.
pub fn all_circuits(pattern: Pattern) -> List<List<Slot>> {
  claim every circuit in result { is_circuit(pattern, circuit) }
  claim every slot in 0..pattern.size() { result.count(circuit => circuit.has(slot)) == 1 }
  claim result.size == range_list(0, pattern.size()).count(slot => leads_a_circuit(pattern, slot))
  claim never panics
  claim terminates

  var circuits = List<List<Slot>>()
  for slot in 0..pattern.size() {
    invariant every circuit in circuits { is_circuit(pattern, circuit) }
    invariant every other in 0..pattern.size() {
      circuits.count(circuit => circuit.has(other)) == Int(has_slot_before(pattern, other, slot))
    }

    invariant circuits.size == range_list(0, slot).count(first => leads_a_circuit(pattern, first))

    proof one_more_slot(pattern, slot)
    if not circuits.any(circuit => circuit.has(slot)) { circuits.push(circuit_from(pattern, slot)) }
  }

  circuits
}

pub fn share_circuit(pattern: Pattern, a: Slot, b: Slot) -> Bool {
  require a < pattern.size()
  claim result == comes_to(pattern, a, b) by { circuit_is_where_it_goes(pattern, a, b) }

  circuit_from(pattern, a).has(b)
}

// Swapping two throws splits their circuit if they share one, and otherwise joins their circuits.
// No throw comes into those circuits or leaves them, and every other circuit stays as it was.
pub proof fn swap_splits_or_joins(before: Pattern, a: Slot, b: Slot, after: Pattern, other: Slot) {
  require a < before.size() and b < before.size() and other < before.size()
  require before.swapped(a, b) == after

  spec is_involved = share_circuit(before, other, a) or share_circuit(before, other, b)
  claim share_circuit(after, a, b) == not share_circuit(before, a, b)
  claim is_involved == (share_circuit(after, other, a) or share_circuit(after, other, b))
  claim is_involved or circuit_from(after, other) == circuit_from(before, other)

  // This is all that the proof needs of the swap, and it holds both ways round.
  prove have_traded(before, after, a, b) and have_traded(after, before, a, b)
  if circuit_from(before, a).has(b) {
    trade_splits(before, after, a, b)
  } else {
    trade_joins(before, after, a, b)
  }

  trade_leaves_others(before, after, a, b, other)

  // Read the other way round, the swap leaves the same circuits alone.
  trade_leaves_others(after, before, a, b, other)
}

// The laps that a club takes to get round a circuit, which is also how many clubs are on it.
pub fn lap_count(pattern: Pattern, circuit: [Slot]) -> Int {
  circuit.sum(slot => pattern.height(slot)) / pattern.beats
}
