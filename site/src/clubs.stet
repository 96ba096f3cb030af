// The clubs themselves: what color each one is, and where it is at any moment.
import ./circuits { circuit_from, lap_count }
import ./goals { Prize }
import ./hands { Slot, beat_of }
import ./pattern { Pattern }

// A circuit's color.
pub type Dye = gold | ruby | teal | blue | violet | green | silver | orchid

// The circuit begins with the club's first throw of the show.
pub data Club { circuit: List<Slot>, dye: Dye, prize: Prize? }

// A club that was thrown from `slot`, `elapsed` beats ago.
pub data Flight { slot: Slot, elapsed: F64 }

// The clubs, in the order that they're first thrown. A circuit takes its color from its first club,
// so a swap seldom recolors the circuits that it leaves alone.
pub fn clubs_of(pattern: Pattern) -> List<Club> {
  var clubs = List<Club>()
  for first in pattern.slots() {
    if pattern.landings.has(first) { continue }

    leader = clubs.find_where(club => club.circuit.has(first)) else clubs.size
    prize = Prize.all.first_where(candidate => candidate.start == first)
    clubs.push(Club { circuit: circuit_from(pattern, first), dye: Dye.all[leader], prize })
  }

  clubs
}

pub fn dye_of(slot: Slot, clubs: [Club]) -> Dye {
  clubs.first_where(club => club.circuit.has(slot))?.dye else panic("a throw has no club")
}

// `time` is in beats since the show began.
pub fn Club.flight_at(self, pattern: Pattern, time: F64) -> Flight {
  round_trip = lap_count(pattern, @circuit) * pattern.beats
  var beats = (time.floor().to_int_clamped() - beat_of(@circuit[0])).floor_mod(round_trip)
  for slot in @circuit {
    if beats < pattern.height(slot) {
      return Flight { slot, elapsed: F64(beats) + (time - time.floor()) }
    }

    beats -= pattern.height(slot)
  }

  panic("a circuit is shorter than its round trip")
}
