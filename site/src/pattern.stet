// A repeating pattern of throws, and the swap, which is the only way to change one.
import ./hands { Slot, beat_of, juggler_of }

// A loop has an even number of beats, so that each lap begins with the right hands. The chart has
// room for eight.
pub type Beats = Int where it == 4 or it == 6 or it == 8

// The throw from slot i lands in slot `landings[i]`. A landing past the end of the list is in the
// next lap. A throw's height is the number of beats that it takes.
pub type Pattern {
  pub readonly beats: Beats,
  pub readonly ceiling: Int,
  pub readonly landings: List<Slot>,
}
  claim @landings.size == 2 * @beats
  // With no throw longer than a lap, there's at most one way to swap two throws.
  claim @ceiling <= @beats
  // Every throw lands after it leaves, and none is higher than the ceiling.
  claim every slot, landing in @landings { 1 <= beat_of(landing) - beat_of(slot) <= @ceiling }
  // No two throws land at the same place in the loop.
  claim are_distinct_in_loop(@landings)

fn are_distinct_in_loop(landings: [Slot]) -> Bool {
  every a in 0..landings.size {
    every b in 0..landings.size {
      a == b or in_loop(landings[a], landings.size) != in_loop(landings[b], landings.size)
    }
  }
}

fn in_loop(landing: Slot, size: Size) -> Slot {
  if landing < size { landing } else { landing - size }
}

// Returns none if those throws can't be juggled.
pub fn Pattern.of(landings: [Slot], ceiling: Int) -> Pattern? {
  claim if result is some(pattern) { pattern.landings == landings and pattern.ceiling == ceiling }

  beats = try Beats.of(landings.size / 2)
  if landings.size != 2 * beats or ceiling > beats { return none }
  heights_fit = every slot, landing in landings { 1 <= beat_of(landing) - beat_of(slot) <= ceiling }
  if not heights_fit or not are_distinct_in_loop(landings) { return none }
  Pattern { beats, ceiling, landings }
}

// None that can be juggled is turned away.
pub proof fn every_pattern_is_accepted(pattern: Pattern) {
  claim Pattern.of(pattern.landings, pattern.ceiling) == pattern
}

// The number of throws in one lap.
pub fn Pattern.size(self) -> Size {
  claim result == 2 * @beats

  @landings.size
}

pub fn Pattern.slots(self) -> List<Slot> { List.filled_by(@size(), slot => slot) }

pub fn Pattern.height(self, slot: Slot) -> Int { beat_of(@landings[slot]) - beat_of(slot) }

pub fn Pattern.highest_throw(self) -> Int {
  @slots().map(slot => @height(slot)).max() else panic("a pattern has no throws")
}

// The same throws under a ceiling that's no higher, or none if they don't fit under it.
pub fn Pattern.lowered_to(self, ceiling: Int) -> Pattern? {
  claim match result {
    some(lowered) =>
      lowered.landings == @landings and lowered.ceiling == ceiling and ceiling <= @ceiling
    none => ceiling > @ceiling or any slot in 0..@size() { @height(slot) > ceiling }
  }

  if ceiling > @ceiling { none } else { Pattern.of(@landings, ceiling) }
}

pub fn Pattern.is_pass(self, slot: Slot) -> Bool {
  require slot < @size()
  claim never panics

  juggler_of(@landings[slot]) != juggler_of(slot)
}

// The slot of the loop from which this slot's club is thrown next.
pub fn Pattern.next(self, slot: Slot) -> Slot {
  require slot < @size()
  claim never panics

  in_loop(@landings[slot], @size())
}

// Each club crosses from one lap into the next exactly once.
pub fn Pattern.club_count(self) -> Int { @landings.count(landing => landing >= 2 * @beats) }

// What stops a swap. The slot is that of the throw which would go wrong.
pub type Refusal = same_throw | too_early(slot: Slot) | too_high(slot: Slot, height: Int)

// The throws repeat, so `a` trades with the repeat of `b` that's this many slots from the one in
// its own lap. That's the repeat which makes a legal swap, or else the nearest.
fn Pattern.partner_shift(self, a: Slot, b: Slot) -> Int {
  across = if a < b { -@size() } else { @size() }
  if @refusal_with(a, b, 0) is none { return 0 }
  if @refusal_with(a, b, across) is none { return across }
  if 2 * (beat_of(a) - beat_of(b)).abs() <= @beats { 0 } else { across }
}

fn Pattern.refusal_with(self, a: Slot, b: Slot, shift: Int) -> Refusal? {
  gap = beat_of(b) + shift / 2 - beat_of(a)
  (height_a, height_b) = (@height(b) + gap, @height(a) - gap)
  if height_a < 1 { return :too_early(a) }
  if height_b < 1 { return :too_early(b) }
  if height_a > @ceiling { return :too_high(a, height_a) }
  if height_b > @ceiling { return :too_high(b, height_b) }
  none
}

// Whether a throw from `slot` would reach `landing` after it leaves, and stay under the ceiling.
spec fn can_reach(pattern: Pattern, slot: Int, landing: Int) -> Bool {
  1 <= landing / 2 - slot / 2 <= pattern.ceiling
}

// Whether `a`, and the repeat of `b` that's `laps` later, can each reach the other's landing.
spec fn can_trade(pattern: Pattern, a: Slot, b: Slot, laps: Int) -> Bool {
  require a < pattern.size() and b < pattern.size()

  can_reach(pattern, a, pattern.landings[b] + laps * pattern.size())
    and can_reach(pattern, b, pattern.landings[a] - laps * pattern.size())
}

pub spec fn can_swap(pattern: Pattern, a: Slot, b: Slot) -> Bool {
  require a < pattern.size() and b < pattern.size()

  a != b and any laps in -1..=1 { can_trade(pattern, a, b, laps) }
}

// The pattern in which two throws have exchanged where and when they land.
pub fn Pattern.swapped(self, a: Slot, b: Slot) -> Pattern fails Refusal {
  require a < @size() and b < @size()
  claim succeeds == can_swap(self, a, b)
  claim if succeeds { result.beats == @beats and result.ceiling == @ceiling }
  claim if succeeds {
    any laps in -1..=1 {
      result.landings[a] == @landings[b] + laps * @size()
        and result.landings[b] == @landings[a] - laps * @size()
    }
  }

  claim if succeeds {
    every other in 0..@size() {
      other == a or other == b or result.landings[other] == @landings[other]
    }
  }

  claim if succeeds { result.club_count() == @club_count() }
  claim never panics

  if a == b { fail Refusal.same_throw }
  shift = @partner_shift(a, b)
  if @refusal_with(a, b, shift) is some(refusal) { fail refusal }
  var landings = copy @landings
  landings[a] = @landings[b] + shift
  landings[b] = @landings[a] - shift
  Pattern { ..self, landings }
}

pub proof fn swapping_again_undoes_it(pattern: Pattern, a: Slot, b: Slot) {
  require a < pattern.size() and b < pattern.size()
  claim if pattern.swapped(a, b) returns once {
    once.swapped(a, b) == pattern and pattern.swapped(b, a) == once
  }
}

// However long the pattern runs, two different throws never land in one hand on one beat.
pub proof fn catches_never_collide(pattern: Pattern, a: Slot, lap_a: Size, b: Slot, lap_b: Size) {
  require a < pattern.size() and b < pattern.size()
  require a != b or lap_a != lap_b
  claim pattern.landings[a] + lap_a * pattern.size() != pattern.landings[b] + lap_b * pattern.size()
}

// `swapped` looks one lap each way, and misses nothing by that.
pub proof fn trades_are_within_a_lap(pattern: Pattern, a: Slot, b: Slot, laps: Int) {
  require a < pattern.size() and b < pattern.size()
  claim if can_trade(pattern, a, b, laps) { -1 <= laps <= 1 }
}
