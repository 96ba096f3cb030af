// One go at a pattern: the swaps made so far, and the one that's half chosen.
import extra/undo
import ./circuits { share_circuit }
import ./goals { Goal }
import ./hands { Slot }
import ./pattern { Pattern, Refusal }
import ./solver { Swap, solve }

type Position { pattern: Pattern, swaps: Int = 0 }

// What the last thing that the player did came to.
pub type News =
  | split
  | joined
  | refused(Refusal)
  | hint(swap: Swap, to_go: Int)
  | strayed(limit: Int)

pub type Attempt {
  start: Pattern,
  position: Position,
  history: undo.History<Position> = undo.History<Position>.new(),
  pub readonly picked: Slot? = none,
  pub readonly hinted: List<Slot> = [],
  pub readonly news: News? = none,
}

pub fn Attempt.new(start: Pattern) -> Attempt {
  Attempt { start, position: Position { pattern: start } }
}

pub fn Attempt.pattern(self) -> Pattern { @position.pattern }
pub fn Attempt.swaps(self) -> Int { @position.swaps }
pub fn Attempt.can_undo(self) -> Bool { @history.can_undo() }
pub fn Attempt.can_redo(self) -> Bool { @history.can_redo() }

// The pattern that picking this slot would make, if that swap is on offer.
pub fn Attempt.offer(self, slot: Slot) -> Pattern? {
  @position.pattern.swapped(try @picked, slot) catch _ { return none }
}

// The first pick holds a throw, and the second swaps with it. A refused swap keeps hold of the
// first.
pub fn Attempt.pick(edit self, slot: Slot) {
  @news = none
  match @picked {
    none => @picked = slot
    some(first) if first == slot => @picked = none
    some(first) => @swap(first, slot) catch refusal { @news = :refused(refusal) }
  }
}

fn Attempt.swap(edit self, a: Slot, b: Slot) {
  pattern = @position.pattern.swapped(a, b)
  @move_to(Position { pattern, swaps: @swaps() + 1 })
  @news = if share_circuit(pattern, a, b) { :joined } else { :split }
}

fn Attempt.move_to(edit self, take position: Position) {
  @history.record(replace(edit @position, position))
  @let_go()
}

// Marks the first swap of a shortest way to meet the goals, if that takes at most `limit`.
pub fn Attempt.hint(edit self, goals: [Goal], limit: Int) {
  @let_go()
  swaps = solve(@position.pattern, goals, limit) else {
    @news = :strayed(limit)
    return
  }

  swap = swaps.first() else return
  @hinted = [swap.0, swap.1]
  @news = :hint(swap, swaps.size)
}

pub fn Attempt.let_go(edit self) {
  @hinted = []
  @picked = none
  @news = none
}

pub fn Attempt.undo(edit self) {
  @history.undo(edit @position)
  @let_go()
}

pub fn Attempt.redo(edit self) {
  @history.redo(edit @position)
  @let_go()
}

// Starting over is a step like any other, so it can be undone.
pub fn Attempt.start_over(edit self) {
  if @swaps() > 0 { @move_to(Position { pattern: @start }) } else { @let_go() }
}
