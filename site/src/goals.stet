// What a puzzle can ask for. Each goal is judged over whole circuits, which may take many laps.
import ./circuits { all_circuits, circuit_from, share_circuit, slot_after }
import ./endless {
  catches_in, comes_to, is_ever_in, is_passed_on, juggler_on, leads_a_circuit, passes_in, place_of,
  turn_after,
}
import ./hands { Hand, Juggler, Side, Slot, hand_of, juggler_of }
import ./pattern { Pattern }

part proofs/goals

// Each juggler opens the pattern with a prize club, whatever swaps have been made.
pub table Prize | title: Str | owner: Juggler | start: Slot {
  gold          | "Gold"     | :ada           | 0
  ruby          | "Ruby"     | :bo            | 1
}

// A prize is its owner's throw on the first beat.
claim every prize: Prize {
  prize.start / 2 == 0 and juggler_on(prize.start) == prize.owner
}

pub type Goal =
  | reaches(prize: Prize, hand: Hand)
  | tours(prize: Prize)
  | avoids(prize: Prize, side: Side)
  | stays_home(prize: Prize)
  | always_passed(prize: Prize)
  | stolen(prize: Prize, times: u8)
  | prizes_apart
  | every_club_tours
  | circuit_count(count: Size)
  | pass_count(count: Size)

// The verdict of someone who watched the show for ever.
pub spec fn Goal.is_seen_in(self, pattern: Pattern) -> Bool {
  match self {
    :reaches(prize, hand) => is_ever_in(pattern, prize.start, hand)
    :tours(prize) => every hand: Hand { is_ever_in(pattern, prize.start, hand) }
    :avoids(prize, side) => every hand: Hand {
      hand.side != side or not is_ever_in(pattern, prize.start, hand)
    }
    :stays_home(prize) => every hand: Hand {
      hand.juggler == prize.owner or not is_ever_in(pattern, prize.start, hand)
    }
    :always_passed(prize) => every throws: Int {
      is_passed_on(pattern, turn_after(pattern, prize.start, throws))
    }
    // The score is taken each time that the club is back where it began.
    :stolen(prize, times) => every throws: Size {
      if place_of(pattern, turn_after(pattern, prize.start, throws)) == prize.start {
        is_stolen_after(pattern, prize, times, throws)
      }
    }
    :prizes_apart => every slot: Slot {
      not (comes_to(pattern, Prize.gold.start, slot) and comes_to(pattern, Prize.ruby.start, slot))
    }
    :every_club_tours => every start in 0..pattern.landings.size {
      every hand: Hand { is_ever_in(pattern, start, hand) }
    }
    :circuit_count(count) =>
      range_list(0, pattern.landings.size).count(slot => leads_a_circuit(pattern, slot)) == count
    :pass_count(count) => every lap: Size { passes_in(pattern, lap) == count }
  }
}

spec fn is_stolen_after(pattern: Pattern, prize: Prize, times: u8, throws: Int) -> Bool {
  thief = if prize.owner == :ada { Juggler.bo } else { Juggler.ada }
  catches_in(pattern, prize.start, throws, thief)
    >= times * catches_in(pattern, prize.start, throws, prize.owner)
}

pub fn Goal.is_met(self, pattern: Pattern) -> Bool {
  claim result == @is_seen_in(pattern)
  claim never panics
  claim terminates

  proof {
    match self {
      :reaches(prize, _) | :tours(prize) | :avoids(prize, _) | :stays_home(prize) =>
        circuit_shows_every_visit(pattern, prize.start)
      :always_passed(prize) => circuit_shows_every_throw(pattern, prize.start)
      :stolen(prize, times) => one_trip_settles_a_theft(pattern, prize, times)
      :prizes_apart => circuits_meet_or_never_do(pattern, Prize.gold.start, Prize.ruby.start)
      :every_club_tours => circuits_show_every_tour(pattern)
      :circuit_count(_) => {}
      :pass_count(_) => one_lap_shows_every_pass(pattern)
    }
  }

  match self {
    :reaches(prize, hand) => visits(prize.circuit(pattern), hand)
    :tours(prize) => visits_every_hand(prize.circuit(pattern))
    :avoids(prize, side) => prize.circuit(pattern).all(slot => hand_of(slot).side != side)
    :stays_home(prize) => prize.circuit(pattern).all(slot => juggler_of(slot) == prize.owner)
    :always_passed(prize) => prize.circuit(pattern).all(slot => pattern.is_pass(slot))
    :stolen(prize, times) => prize.catches_by(prize.owner.partner(), pattern)
      >= times * prize.catches_by(prize.owner, pattern)
    :prizes_apart => not share_circuit(pattern, Prize.gold.start, Prize.ruby.start)
    :every_club_tours => all_circuits(pattern).all(circuit => visits_every_hand(circuit))
    :circuit_count(count) => all_circuits(pattern).size == count
    :pass_count(count) => passes_among(pattern.slots(), pattern) == count
  }
}

pub fn are_met(goals: [Goal], pattern: Pattern) -> Bool {
  claim result == every goal in goals { goal.is_seen_in(pattern) }

  goals.all(goal => goal.is_met(pattern))
}

pub fn Prize.circuit(self, pattern: Pattern) -> List<Slot> { circuit_from(pattern, @start) }

// How often a juggler catches this club on one trip round its circuit.
pub fn Prize.catches_by(self, juggler: Juggler, pattern: Pattern) -> Int {
  @circuit(pattern).count(slot => juggler_of(slot) == juggler)
}

pub fn visits(circuit: [Slot], hand: Hand) -> Bool { circuit.any(slot => hand_of(slot) == hand) }

pub fn visits_every_hand(circuit: [Slot]) -> Bool { Hand.all.all(hand => visits(circuit, hand)) }

pub fn passes_among(slots: [Slot], pattern: Pattern) -> Int {
  proved require every slot in slots { slot < pattern.size() }
  claim never panics

  slots.count(slot => pattern.is_pass(slot))
}
