// A siteswap as someone wrote it, and the loop that it stands for.
import ./clubs { Dye }
import ./hands { Hand, Slot, beat_of, hand_of, juggler_of }
import ./pattern { Beats, Pattern }

// The tent has room for a 6.
pub const max_height = 6

// Each club may end up on a circuit of its own, which needs a color.
pub const max_clubs = Dye.all.size

pub data Throw { height: u8, is_pass: Bool }
pub type Row = List<Throw> where not it.is_empty()
pub data Siteswap { adas: Row, bos: Row }

// Why a siteswap is refused. Only the first of these that applies is given.
pub type Fault =
  | malformed
  | uneven(adas: Size, bos: Size)
  | bad_length(length: Size)
  | bad_height(slot: Slot, height: u8)
  | collision(earlier: Slot, later: Slot, hand: Hand)
  | too_many_clubs(count: Int)

// The throw that's made from a slot, as the rows repeat for ever.
fn Siteswap.throw_from(self, slot: Slot) -> Throw {
  row = if juggler_of(slot) == :ada { @adas } else { @bos }
  row[beat_of(slot) % row.size]
}

fn Siteswap.landing(self, slot: Slot) -> Slot {
  throw = @throw_from(slot)
  catcher = if throw.is_pass { juggler_of(slot).partner() } else { juggler_of(slot) }
  2 * (beat_of(slot) + throw.height) + Int(catcher)
}

fn Siteswap.fills(self, beats: Int) -> Bool {
  beats % @adas.size == 0
    and @adas.all(throw => throw.height <= beats)
    and @bos.all(throw => throw.height <= beats)
}

// The shortest loop that the rows fill.
fn Siteswap.beats(self) -> Beats {
  if @fills(4) { 4 } else if @fills(6) { 6 } else { 8 }
}

pub fn Siteswap.pattern(self) -> Pattern fails Fault {
  length = @adas.size
  if length != @bos.size { fail Fault.uneven(length, @bos.size) }
  if length is not 1..=4 | 6 | 8 { fail Fault.bad_length(length) }
  for slot in 0..2 * length {
    height = @throw_from(slot).height
    if height == 0 or height > max_height { fail Fault.bad_height(slot, height) }
  }

  beats = @beats()
  landings = List.filled_by(2 * beats, slot => @landing(slot))
  if collision_in(landings) is some((earlier, later)) {
    fail Fault.collision(earlier, later, hand_of(landings[later]))
  }

  pattern = Pattern.of(landings, min(beats, max_height)) else panic("a fault was missed")
  if pattern.club_count() > max_clubs { fail Fault.too_many_clubs(pattern.club_count()) }
  pattern
}

// Two throws that land at the same place in the loop.
fn collision_in(landings: [Slot]) -> (Slot, Slot)? {
  for later in 0..landings.size {
    for earlier in 0..later {
      if landings[earlier] % landings.size == landings[later] % landings.size {
        return (earlier, later)
      }
    }
  }

  none
}
