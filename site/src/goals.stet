// What a puzzle can ask for. Each goal is judged over whole circuits, which may take many laps.
import ./circuits { all_circuits, circuit_from, share_circuit, slot_after, stays_on_circuit }
import ./hands { Hand, Juggler, Side, Slot, hand_of, juggler_of }
import ./pattern { Pattern }

// Each juggler opens the pattern with a prize club, whatever swaps have been made.
pub table Prize | title: Str | owner: Juggler | start: Slot {
  gold          | "Gold"     | :ada           | 0
  ruby          | "Ruby"     | :bo            | 1
}

pub type Goal =
  | reaches(prize: Prize, hand: Hand)
  | tours(prize: Prize)
  | avoids(prize: Prize, side: Side)
  | stays_home(prize: Prize)
  | always_passed(prize: Prize)
  | stolen(prize: Prize, times: u8)
  | prizes_apart
  | every_club_tours
  | circuit_count(count: Size)
  | pass_count(count: Size)

pub fn Goal.is_met(self, pattern: Pattern) -> Bool {
  match self {
    :reaches(prize, hand) => visits(prize.circuit(pattern), hand)
    :tours(prize) => visits_every_hand(prize.circuit(pattern))
    :avoids(prize, side) => prize.circuit(pattern).all(slot => hand_of(slot).side != side)
    :stays_home(prize) => prize.circuit(pattern).all(slot => juggler_of(slot) == prize.owner)
    :always_passed(prize) => prize.circuit(pattern).all(slot => pattern.is_pass(slot))
    :stolen(prize, times) => prize.catches_by(prize.owner.partner(), pattern)
      >= times * prize.catches_by(prize.owner, pattern)
    :prizes_apart => not share_circuit(pattern, Prize.gold.start, Prize.ruby.start)
    :every_club_tours => all_circuits(pattern).all(circuit => visits_every_hand(circuit))
    :circuit_count(count) => all_circuits(pattern).size == count
    :pass_count(count) => passes_among(pattern.slots(), pattern) == count
  }
}

pub fn are_met(goals: [Goal], pattern: Pattern) -> Bool { goals.all(goal => goal.is_met(pattern)) }

pub fn Prize.circuit(self, pattern: Pattern) -> List<Slot> { circuit_from(pattern, @start) }

// How often a juggler catches this club on one trip round its circuit.
pub fn Prize.catches_by(self, juggler: Juggler, pattern: Pattern) -> Int {
  @circuit(pattern).count(slot => juggler_of(slot) == juggler)
}

pub fn visits(circuit: [Slot], hand: Hand) -> Bool { circuit.any(slot => hand_of(slot) == hand) }

pub fn visits_every_hand(circuit: [Slot]) -> Bool { Hand.all.all(hand => visits(circuit, hand)) }

pub fn passes_among(slots: [Slot], pattern: Pattern) -> Int {
  slots.count(slot => pattern.is_pass(slot))
}

// Whether the club is ever in this hand, if the jugglers go on for ever.
spec fn is_ever_in(pattern: Pattern, prize: Prize, hand: Hand) -> Bool {
  any throws: Int { hand_of(slot_after(pattern, prize.start, throws)) == hand }
}

proof fn one_circuit_shows_every_visit(pattern: Pattern, prize: Prize, hand: Hand) {
  claim visits(prize.circuit(pattern), hand) == is_ever_in(pattern, prize, hand)

  prove every throws: Int {
    prize.circuit(pattern).has(slot_after(pattern, prize.start, throws))
  } by {
    stays_on_circuit(pattern, prize.start, throws)
  }
}

// A goal about where a prize club goes gets the verdict that watching for ever would give.
pub proof fn verdicts_hold_for_ever(pattern: Pattern, prize: Prize, wanted: Hand, side: Side) {
  claim Goal.reaches(prize, wanted).is_met(pattern) == is_ever_in(pattern, prize, wanted)
  claim Goal.tours(prize).is_met(pattern) == every hand: Hand { is_ever_in(pattern, prize, hand) }
  claim Goal.avoids(prize, side).is_met(pattern)
    == every hand: Hand { hand.side != side or not is_ever_in(pattern, prize, hand) }
  claim Goal.stays_home(prize).is_met(pattern) == every hand: Hand {
    hand.juggler == prize.owner or not is_ever_in(pattern, prize, hand)
  }

  claim Goal.always_passed(prize).is_met(pattern)
    == every throws: Int { pattern.is_pass(slot_after(pattern, prize.start, throws)) }

  prove every hand: Hand {
    visits(prize.circuit(pattern), hand) == is_ever_in(pattern, prize, hand)
  } by {
    one_circuit_shows_every_visit(pattern, prize, hand)
  }

  prove every throws: Int {
    prize.circuit(pattern).has(slot_after(pattern, prize.start, throws))
  } by {
    stays_on_circuit(pattern, prize.start, throws)
  }
}
