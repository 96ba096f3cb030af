// A slow, plain model of the rules, written from the brief. It calls none of the code, and works on
// throws as a juggler would describe them.
import ./pattern { Pattern }

// Juggler 0 is Ada, and juggler 1 is Bo.
pub data Toss { beat: Int, thrower: Int, height: Int, catcher: Int }

// The tosses are one lap, in the order of the chart's slots.
pub data Plain { beats: Int, ceiling: Int, tosses: List<Toss> }

pub fn Plain.of(pattern: Pattern) -> Plain {
  var tosses = List<Toss>()
  for slot, landing in pattern.landings {
    tosses.push(Toss {
      beat: slot / 2,
      thrower: slot % 2,
      height: landing / 2 - slot / 2,
      catcher: landing % 2,
    })
  }

  Plain { beats: pattern.beats, ceiling: pattern.ceiling, tosses }
}

pub fn Toss.label(self) -> Text { "{["Ada", "Bo"][@thrower]}, beat {@beat + 1}" }

pub fn Toss.number(self) -> Text {
  if @catcher == @thrower { "{@height}" } else { "{@height}p" }
}

pub fn Plain.siteswap(self) -> Text {
  rows = [0, 1].map(
    row => @tosses.filter(toss => toss.thrower == row).map(toss => toss.number()).join(" ")
  )
  rows.join(" | ")
}

// Tries `a` with the repeats of `b` in the laps round about.
pub fn Plain.swapped(self, a: Int, b: Int) -> Plain? {
  if a == b { return none }
  (first, second) = (@tosses[a], @tosses[b])
  for lap in -3..=3 {
    second_beat = second.beat + lap * @beats
    first_height = second_beat + second.height - first.beat
    second_height = first.beat + first.height - second_beat
    if 1 <= first_height <= @ceiling and 1 <= second_height <= @ceiling {
      var tosses = @tosses
      tosses[a] = Toss { ..first, height: first_height, catcher: second.catcher }
      tosses[b] = Toss { ..second, height: second_height, catcher: first.catcher }
      return Plain { ..self, tosses }
    }
  }

  none
}

// Every two throws that can be swapped, the earlier first.
pub fn Plain.legal_swaps(self) -> List<(Int, Int)> {
  var swaps = List<(Int, Int)>()
  for a in 0..@tosses.size {
    for b in a + 1..@tosses.size {
      if @swapped(a, b) is not none { swaps.push((a, b)) }
    }
  }

  swaps
}

// Whether the club from toss `a` goes on to make toss `b`.
pub fn Plain.leads_to(self, a: Int, b: Int) -> Bool {
  var toss = @tosses[a]
  for _ in @tosses {
    toss = @tosses[2 * ((toss.beat + toss.height) % @beats) + toss.catcher]
    if toss == @tosses[b] { return true }
  }

  false
}

// Whether the club from toss `a` is never passed.
pub fn Plain.keeps_to_itself(self, a: Int) -> Bool {
  every b, toss in @tosses { toss.catcher == toss.thrower or not @leads_to(a, b) }
}

// What a player can do. `swap` lets go of any throw that's held, and picks two that can be swapped.
pub type Move = pick(u8) | swap(u8) | let_go | undo | redo | start_over

// The line has every pattern that Undo and Redo can reach, each with the swaps that led to it.
pub data Game { line: List<(Plain, Int)>, at: Int = 0, held: Int? = none }

pub fn Game.new(start: Pattern) -> Game { Game { line: [(Plain.of(start), 0)] } }

pub fn Game.pattern(self) -> Plain { @line[@at].0 }
pub fn Game.swaps(self) -> Int { @line[@at].1 }
pub fn Game.can_undo(self) -> Bool { @at > 0 }
pub fn Game.can_redo(self) -> Bool { @at + 1 < @line.size }

pub fn Game.offer(self, slot: Int) -> Plain? { @pattern().swapped(try @held, slot) }

// Returns the throws that the move picked, in order.
pub fn Game.play(edit self, move: Move) -> List<Int> {
  if move is not :pick(_) { @held = none }
  var picks = List<Int>()
  match move {
    :pick(number) => picks = [number % @pattern().tosses.size]
    :swap(number) => {
      swaps = @pattern().legal_swaps()
      (a, b) = swaps[number / 2 % swaps.size]
      picks = if number % 2 == 0 { [a, b] } else { [b, a] }
    }
    :let_go => {}
    :undo => if @can_undo() { @at -= 1 }
    :redo => if @can_redo() { @at += 1 }
    :start_over => if @swaps() > 0 { @go_on_to(@line[0].0, 0) }
  }

  for slot in picks { @pick(slot) }

  picks
}

// The game that's left if only the latest `swaps` can still be undone, and none can be redone.
pub fn Game.keeping(self, swaps: Int) -> Game {
  Game { line: List.filled_by(swaps + 1, made => (@line[@at - swaps + made].0, made)), at: swaps }
}

fn Game.pick(edit self, slot: Int) {
  if @offer(slot) is some(swapped) {
    @go_on_to(swapped, @swaps() + 1)
  } else if @held is none {
    @held = slot
  } else if @held == slot {
    @held = none
  }
}

fn Game.go_on_to(edit self, take pattern: Plain, swaps: Int) {
  @at += 1
  @line.truncate(@at)
  @line.push((pattern, swaps))
  @held = none
}
