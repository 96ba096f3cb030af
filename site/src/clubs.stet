// The clubs themselves: what color each one is, and where it is at any moment.
import ./circuits { circuit_from, lap_count }
import ./endless { catch_of, needs_a_new_club }
import ./goals { Prize }
import ./hands { Slot, beat_of }
import ./pattern { Pattern }

part proofs/clubs

// A circuit's color.
pub type Dye = gold | ruby | teal | blue | violet | green | silver | orchid

// The circuit begins with the club's first throw of the show.
pub data Club { circuit: List<Slot>, dye: Dye, prize: Prize? }

// A club that was thrown from `slot`, `elapsed` beats ago.
pub data Flight { slot: Slot, elapsed: F64 }

// The clubs, in the order that they're first thrown. A circuit takes its color from its first club,
// so a swap seldom recolors the circuits that it leaves alone.
pub fn clubs_of(pattern: Pattern) -> List<Club> {
  claim result.size == pattern.club_count() by {
    each_landing_saves_a_club(pattern, pattern.size())
  }

  var clubs = List<Club>()
  for first in 0..pattern.size() {
    invariant clubs.size == range_list(0, first).count(slot => not pattern.landings.has(slot))

    if pattern.landings.has(first) { continue }

    leader = clubs.find_where(club => club.circuit.has(first)) else clubs.size
    prize = Prize.all.first_where(candidate => candidate.start == first)
    clubs.push(Club { circuit: circuit_from(pattern, first), dye: Dye.all[leader], prize })
  }

  clubs
}

// The count that a swap keeps is the number of clubs that it takes to juggle the pattern for ever.
pub proof fn count_is_the_clubs_needed(pattern: Pattern, later: Int) {
  require later >= pattern.size()
  claim pattern.club_count()
    == range_list(0, pattern.size()).count(turn => needs_a_new_club(pattern, turn))
  claim not needs_a_new_club(pattern, later)

  each_landing_saves_a_club(pattern, pattern.size())
  prove every turn in 0..pattern.size() {
    needs_a_new_club(pattern, turn) == not pattern.landings.has(turn)
  } by {
    first_lap_is_as_listed(pattern, turn)
  }

  later_laps_are_fed(pattern, later)
}

pub fn dye_of(slot: Slot, clubs: [Club]) -> Dye {
  clubs.first_where(club => club.circuit.has(slot))?.dye else panic("a throw has no club")
}

// `time` is in beats since the show began.
pub fn Club.flight_at(self, pattern: Pattern, time: F64) -> Flight {
  round_trip = lap_count(pattern, @circuit) * pattern.beats
  var beats = (time.floor().to_int_clamped() - beat_of(@circuit[0])).floor_mod(round_trip)
  for slot in @circuit {
    if beats < pattern.height(slot) {
      return Flight { slot, elapsed: F64(beats) + (time - time.floor()) }
    }

    beats -= pattern.height(slot)
  }

  panic("a circuit is shorter than its round trip")
}
