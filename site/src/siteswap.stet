// A siteswap as someone wrote it, and the loop that it stands for.
import ./clubs { Dye }
import ./hands { Hand, Slot, beat_of, hand_of, juggler_of }
import ./pattern { Beats, Pattern }

// The tent has room for a 6.
pub const max_height = 6

// Each club may end up on a circuit of its own, which needs a color.
pub const max_clubs = Dye.all.size

pub data Throw { height: u8, is_pass: Bool }
pub type Row = List<Throw> where not it.is_empty()
pub data Siteswap { adas: Row, bos: Row }

// Why a siteswap is refused. Only the first of these that applies is given.
pub type Fault =
  | malformed
  | uneven(adas: Size, bos: Size)
  | bad_length(length: Size)
  | bad_height(slot: Slot, height: u8)
  | collision(earlier: Slot, later: Slot, hand: Hand)
  | too_many_clubs(count: Int)

// The throw that's made from a slot, as the rows repeat for ever.
fn Siteswap.throw_from(self, slot: Slot) -> Throw {
  row = if juggler_of(slot) == :ada { @adas } else { @bos }
  row[beat_of(slot) % row.size]
}

inline fn Siteswap.landing(self, slot: Slot) -> Slot {
  throw = @throw_from(slot)
  catcher = if throw.is_pass { juggler_of(slot).partner() } else { juggler_of(slot) }
  2 * (beat_of(slot) + throw.height) + Int(catcher)
}

fn Siteswap.fills(self, beats: Int) -> Bool {
  beats % @adas.size == 0
    and @adas.all(throw => throw.height <= beats)
    and @bos.all(throw => throw.height <= beats)
}

// The shortest loop that the rows fill.
fn Siteswap.beats(self) -> Beats {
  claim if has_good_rows(self) { is_shortest_loop(self, result) }

  if @fills(4) { 4 } else if @fills(6) { 6 } else { 8 }
}

pub fn Siteswap.pattern(self) -> Pattern fails Fault {
  claim if succeeds { has_good_rows(self) and is_written_as(result, self) }
  claim if succeeds {
    result.ceiling == min(result.beats, 6) and result.club_count() <= 8
  }

  // A fault is true, and none that comes before it applies.
  claim if fails fault {
    match fault {
      :malformed => false
      :uneven(adas, bos) => adas == @adas.size and bos == @bos.size and adas != bos
      :bad_length(count) => count == @adas.size == @bos.size and not has_good_length(self)
      :bad_height(slot, height) =>
        has_good_length(self) and height == written_at(self, slot).height and not (1 <= height <= 6)
      :collision(a, b, hand) => has_good_rows(self) and any loop_beats: Beats {
        is_shortest_loop(self, loop_beats)
          and a < b < 2 * loop_beats
          and caught_at(self, a, loop_beats) == caught_at(self, b, loop_beats)
          and caught_at(self, a, loop_beats).0 == Int(hand.juggler)
          and caught_at(self, a, loop_beats).1 % 2 == Int(hand.side)
      }
      :too_many_clubs(count) => has_good_rows(self)
        and count > 8
        and any whole: Pattern { is_written_as(whole, self) and whole.club_count() == count }
    }
  }

  claim never panics

  length = @adas.size
  if length != @bos.size { fail Fault.uneven(length, @bos.size) }
  if length is not 1..=4 | 6 | 8 { fail Fault.bad_length(length) }
  for slot in 0..2 * length {
    invariant every beat in 0..(slot + 1) / 2 { 1 <= @adas[beat].height <= 6 }
    invariant every beat in 0..slot / 2 { 1 <= @bos[beat].height <= 6 }

    height = @throw_from(slot).height
    if height == 0 or height > max_height { fail Fault.bad_height(slot, height) }
  }

  beats = @beats()
  landings = List.filled_by(2 * beats, slot => @landing(slot))
  if collision_in(landings) is some((earlier, later)) {
    fail Fault.collision(earlier, later, hand_of(landings[later]))
  }

  pattern = Pattern.of(landings, min(beats, max_height)) else panic("a fault was missed")
  if pattern.club_count() > max_clubs { fail Fault.too_many_clubs(pattern.club_count()) }
  pattern
}

// The same throws under free play's ceiling.
pub fn unrestricted(pattern: Pattern) -> Pattern {
  claim result.landings == pattern.landings and result.ceiling == min(pattern.beats, 6)

  Pattern.of(pattern.landings, min(pattern.beats, max_height)) else panic("a throw is over a 6")
}

// Two throws that land at the same place in the loop.
fn collision_in(landings: [Slot]) -> (Slot, Slot)? {
  spec size = landings.size
  claim match result {
    some((a, b)) => a < b < size and landings[a] % size == landings[b] % size
    none => every b in 0..size {
      every a in 0..b { landings[a] % size != landings[b] % size }
    }
  }

  for later in 0..landings.size {
    for earlier in 0..later {
      if landings[earlier] % landings.size == landings[later] % landings.size {
        return (earlier, later)
      }
    }
  }

  none
}

// The claims above are measured against these definitions, which share nothing with the code.

// Whether a pattern is exactly what's written, repeated to fill the shortest loop.
spec fn is_written_as(pattern: Pattern, siteswap: Siteswap) -> Bool {
  is_shortest_loop(siteswap, pattern.beats) and every slot, landing in pattern.landings {
    landing / 2 - slot / 2 == written_at(siteswap, slot).height
      and (landing % 2 != slot % 2) == written_at(siteswap, slot).is_pass
  }
}

// What's written for a slot, as the rows repeat for ever.
spec fn written_at(siteswap: Siteswap, slot: Slot) -> Throw {
  if slot % 2 == 0 {
    siteswap.adas[slot / 2 % siteswap.adas.size]
  } else {
    siteswap.bos[slot / 2 % siteswap.bos.size]
  }
}

// Who catches that throw, as 0 for Ada or 1 for Bo, and on which beat of a loop.
spec fn caught_at(siteswap: Siteswap, slot: Slot, beats: Beats) -> (Int, Int) {
  throw = written_at(siteswap, slot)
  (if throw.is_pass { 1 - slot % 2 } else { slot % 2 }, (slot / 2 + throw.height) % beats)
}

spec fn has_good_length(siteswap: Siteswap) -> Bool {
  length = siteswap.adas.size
  length == siteswap.bos.size and length != 5 and length != 7 and length <= 8
}

spec fn has_good_rows(siteswap: Siteswap) -> Bool {
  has_good_length(siteswap)
    and (every throw in siteswap.adas { 1 <= throw.height <= 6 })
    and (every throw in siteswap.bos { 1 <= throw.height <= 6 })
}

spec fn is_shortest_loop(siteswap: Siteswap, beats: Beats) -> Bool {
  holds(siteswap, beats)
    and every other in [4, 6, 8] { other >= beats or not holds(siteswap, other) }
}

spec fn holds(siteswap: Siteswap, beats: Int) -> Bool {
  beats % siteswap.adas.size == 0
    and (every throw in siteswap.adas { throw.height <= beats })
    and (every throw in siteswap.bos { throw.height <= beats })
}
