// The show as someone would see it who watched for ever. The claims measure the code against this,
// so its definitions read a pattern's landings and call none of the code.
//
// Turns are numbered like slots, but carry on from lap to lap and never wrap round.
import ./hands { Hand, Juggler, Side, Slot, hand_of }
import ./pattern { Pattern }

pub spec fn juggler_on(turn: Int) -> Juggler {
  if turn % 2 == 0 { :ada } else { :bo }
}

pub spec fn side_on(turn: Int) -> Side {
  if turn / 2 % 2 == 0 { :right } else { :left }
}

pub spec fn is_turn_of(hand: Hand, turn: Int) -> Bool {
  hand.juggler == juggler_on(turn) and hand.side == side_on(turn)
}

// The slot of the loop that this turn repeats.
pub spec fn place_of(pattern: Pattern, turn: Int) -> Slot {
  require turn >= 0
  claim result < pattern.landings.size

  turn % pattern.landings.size
}

// The turn on which this turn's throw is caught. It flies as far as the throw that it repeats.
pub spec fn catch_of(pattern: Pattern, turn: Int) -> Int {
  require turn >= 0
  claim result / 2 > turn / 2

  turn + pattern.landings[place_of(pattern, turn)] - place_of(pattern, turn)
}

pub spec fn is_passed_on(pattern: Pattern, turn: Int) -> Bool {
  require turn >= 0

  juggler_on(catch_of(pattern, turn)) != juggler_on(turn)
}

// The turn that the club from `start` has come to, once it has been thrown `throws` times.
pub spec fn turn_after(pattern: Pattern, start: Slot, throws: Int) -> Int {
  claim result >= 0

  if throws <= 0 { start } else { catch_of(pattern, turn_after(pattern, start, throws - 1)) }
}

// Whether the club that's thrown from `start` is ever thrown from `slot`, in any lap.
pub spec fn comes_to(pattern: Pattern, start: Slot, slot: Slot) -> Bool {
  any throws: Int {
    place_of(pattern, turn_after(pattern, start, throws)) == slot
  }
}

// Whether this slot's club is never thrown from an earlier one. Each circuit has one such slot.
pub spec fn leads_a_circuit(pattern: Pattern, slot: Slot) -> Bool {
  every earlier in 0..slot { not comes_to(pattern, slot, earlier) }
}

pub spec fn is_ever_in(pattern: Pattern, start: Slot, hand: Hand) -> Bool {
  any throws: Int { is_turn_of(hand, turn_after(pattern, start, throws)) }
}

// How many of a club's first `throws` throws are caught by this juggler.
pub spec fn catches_in(pattern: Pattern, start: Slot, throws: Int, juggler: Juggler) -> Int {
  if throws <= 0 { return 0 }
  catches_in(pattern, start, throws - 1, juggler)
    + Int(juggler_on(turn_after(pattern, start, throws)) == juggler)
}

pub spec fn passes_in(pattern: Pattern, lap: Size) -> Int {
  size = pattern.landings.size
  range_list(0, size).count(slot => is_passed_on(pattern, lap * size + slot))
}

// Whether no earlier throw lands on this turn, so that it takes a club which hasn't yet been seen.
pub spec fn needs_a_new_club(pattern: Pattern, turn: Int) -> Bool {
  every earlier in 0..turn { catch_of(pattern, earlier) != turn }
}

// Two different throws are never caught by one hand on one beat.
pub proof fn one_catch_a_beat(pattern: Pattern, a: Size, b: Size, hand: Hand) {
  require a != b

  spec (first, second) = (catch_of(pattern, a), catch_of(pattern, b))
  claim not (is_turn_of(hand, first) and is_turn_of(hand, second) and first / 2 == second / 2)
}

// What the code says of a slot is true of that slot's turn in every lap.
pub proof fn every_lap_is_alike(pattern: Pattern, turn: Int) {
  require turn >= 0

  spec slot = place_of(pattern, turn)
  claim every hand: Hand { is_turn_of(hand, turn) == (hand == hand_of(slot)) }
  claim pattern.next(slot) == place_of(pattern, catch_of(pattern, turn))
  claim pattern.is_pass(slot) == is_passed_on(pattern, turn)
  claim pattern.height(slot) == catch_of(pattern, turn) / 2 - turn / 2
}
