// Why one trip round a circuit shows all that watching for ever would.
part of goals

proof fn club_keeps_to_its_circuit(pattern: Pattern, start: Slot, throws: Int) {
  require start < pattern.size()

  spec (slot, turn) = (slot_after(pattern, start, throws), turn_after(pattern, start, throws))
  claim circuit_from(pattern, start).has(slot) and slot == place_of(pattern, turn)
  claim every hand: Hand { endless.is_turn_of(hand, turn) == (hand == hand_of(slot)) }
  claim pattern.is_pass(slot) == is_passed_on(pattern, turn)

  circuits.stays_on_circuit(pattern, start, throws)
  circuits.follows_the_landings(pattern, start, throws)
  endless.every_lap_is_alike(pattern, turn)
}

proof fn circuit_shows_every_visit(pattern: Pattern, start: Slot) {
  require start < pattern.size()
  claim every hand: Hand {
    visits(circuit_from(pattern, start), hand) == is_ever_in(pattern, start, hand)
  }

  prove every throws: Int {
    circuit_from(pattern, start).has(slot_after(pattern, start, throws)) and every hand: Hand {
      endless.is_turn_of(hand, turn_after(pattern, start, throws))
        == (hand == hand_of(slot_after(pattern, start, throws)))
    }
  } by {
    club_keeps_to_its_circuit(pattern, start, throws)
  }
}

proof fn circuit_shows_every_throw(pattern: Pattern, start: Slot) {
  require start < pattern.size()
  claim circuit_from(pattern, start).all(slot => pattern.is_pass(slot))
    == every throws: Int { is_passed_on(pattern, turn_after(pattern, start, throws)) }

  prove every throws: Int {
    circuit_from(pattern, start).has(slot_after(pattern, start, throws))
      and pattern.is_pass(slot_after(pattern, start, throws))
        == is_passed_on(pattern, turn_after(pattern, start, throws))
  } by {
    club_keeps_to_its_circuit(pattern, start, throws)
  }
}

proof fn one_trip_settles_a_theft(pattern: Pattern, prize: Prize, times: u8) {
  claim (prize.catches_by(prize.owner.partner(), pattern)
      >= times * prize.catches_by(prize.owner, pattern))
    == Goal.stolen(prize, times).is_seen_in(pattern)

  circuit = prize.circuit(pattern)
  catches_on_first_trip(pattern, prize.start, circuit.size, prize.owner)
  catches_on_first_trip(pattern, prize.start, circuit.size, prize.owner.partner())
  circuits.follows_the_landings(pattern, prize.start, circuit.size)
  prove every throws: Size {
    if place_of(pattern, turn_after(pattern, prize.start, throws)) == prize.start {
      throws == 0
        or is_stolen_after(pattern, prize, times, throws)
          == is_stolen_after(pattern, prize, times, circuit.size)
    }
  } by {
    every_trip_scores_alike(pattern, prize, times, throws)
  }
}

// The circuit lists a trip's throws, and so begins a turn before its catches do.
proof fn catches_on_first_trip(pattern: Pattern, start: Slot, throws: Size, juggler: Juggler) {
  require start < pattern.size() and throws <= circuit_from(pattern, start).size
  claim catches_in(pattern, start, throws, juggler) + Int(juggler_of(start) == juggler)
    == circuit_from(pattern, start)[..throws].count(slot => juggler_of(slot) == juggler)
      + Int(juggler_of(slot_after(pattern, start, throws)) == juggler)

  if throws > 0 {
    catches_on_first_trip(pattern, start, throws - 1, juggler)
    club_keeps_to_its_circuit(pattern, start, throws)
  }
}

proof fn trips_repeat(pattern: Pattern, start: Slot, trip: Size, more: Size, juggler: Juggler) {
  require start < pattern.size() and slot_after(pattern, start, trip) == start
  claim slot_after(pattern, start, trip + more) == slot_after(pattern, start, more)
  claim catches_in(pattern, start, trip + more, juggler)
    == catches_in(pattern, start, trip, juggler) + catches_in(pattern, start, more, juggler)

  if more > 0 {
    trips_repeat(pattern, start, trip, more - 1, juggler)
    club_keeps_to_its_circuit(pattern, start, more)
    club_keeps_to_its_circuit(pattern, start, trip + more)
  }
}

// A club is only back at its start after whole trips, and each trip adds the same catches.
proof fn every_trip_scores_alike(pattern: Pattern, prize: Prize, times: u8, throws: Size) {
  require slot_after(pattern, prize.start, throws) == prize.start

  spec trip = prize.circuit(pattern).size
  claim throws == 0
    or is_stolen_after(pattern, prize, times, throws)
      == is_stolen_after(pattern, prize, times, trip)

  if throws > trip {
    trips_repeat(pattern, prize.start, trip, throws - trip, prize.owner)
    trips_repeat(pattern, prize.start, trip, throws - trip, prize.owner.partner())
    every_trip_scores_alike(pattern, prize, times, throws - trip)
  }
}

proof fn circuits_meet_or_never_do(pattern: Pattern, a: Slot, b: Slot) {
  require a < pattern.size() and b < pattern.size()
  claim comes_to(pattern, a, b)
    == any slot: Slot { comes_to(pattern, a, slot) and comes_to(pattern, b, slot) }

  prove every slot: Slot {
    if comes_to(pattern, a, slot) and comes_to(pattern, b, slot) { comes_to(pattern, a, b) }
  } by {
    circuits.same_from_anywhere(pattern, a, slot, b)
    circuits.same_from_anywhere(pattern, b, slot, b)
    circuits.circuit_is_where_it_goes(pattern, a, b)
  }
}

proof fn circuits_show_every_tour(pattern: Pattern) {
  claim all_circuits(pattern).all(circuit => visits_every_hand(circuit))
    == Goal.every_club_tours.is_seen_in(pattern)

  found = all_circuits(pattern)
  prove every start in 0..pattern.size() {
    visits_every_hand(circuit_from(pattern, start))
      == every hand: Hand { is_ever_in(pattern, start, hand) }
  } by {
    circuit_shows_every_visit(pattern, start)
  }

  prove every start in 0..pattern.size() {
    if found.all(circuit => visits_every_hand(circuit)) {
      visits_every_hand(circuit_from(pattern, start))
    }
  } by {
    prove found.count(circuit => circuit.has(start)) == 1
    if found.first_where(circuit => circuit.has(start)) is some(circuit) {
      prove every slot in circuit { circuit_from(pattern, start).has(slot) } by {
        circuits.same_from_anywhere(pattern, circuit[0], start, slot)
      }
    }
  }
}

proof fn one_lap_shows_every_pass(pattern: Pattern) {
  claim every lap: Size {
    passes_in(pattern, lap) == passes_among(pattern.slots(), pattern)
  }

  prove every lap: Size {
    passes_in(pattern, lap) == passes_among(pattern.slots(), pattern)
  } by {
    size = pattern.size()
    prove every slot in 0..size {
      is_passed_on(pattern, lap * size + slot) == pattern.is_pass(slot)
    }
  }
}
