// One go at a pattern: the swaps made so far, and the one that's half chosen.
import extra/undo
import ./circuits { share_circuit, swap_splits_or_joins }
import ./hands { Slot }
import ./pattern { Pattern, Refusal, can_swap }
import ./solver { Swap, one_swap_further, pattern_after }

// The route is the swaps that led here from the start.
type Position { pattern: Pattern, route: List<Swap> = [] }

// What the last thing that the player did came to.
pub type News =
  | split
  | joined
  | refused(Refusal)
  | searching
  | hint(swap: Swap, to_go: Int)
  | strayed(limit: Int)

pub type Attempt {
  start: Pattern,
  position: Position,
  history: undo.History<Position> = undo.History<Position>.new(),
  pub readonly picked: Slot? = none,
  pub readonly hinted: List<Slot> = [],
  pub readonly news: News? = none,
}
  claim if @picked is some(slot) { slot < @position.pattern.size() }

pub fn Attempt.new(start: Pattern) -> Attempt {
  claim result.pattern() == start and result.swaps() == 0

  Attempt { start, position: Position { pattern: start } }
}

// Makes a saved route's swaps again, so that each can be undone. The route may have been saved for
// another pattern, so this stops at the first swap that can't be made.
pub fn Attempt.resumed(start: Pattern, route: [Swap]) -> Attempt {
  claim pattern_after(start, result.route()) == result.pattern()
  claim result.swaps() <= route.size and result.route() == route[..result.swaps()]
  claim if route.get(result.swaps()) is some((a, b)) {
    max(a, b) >= result.pattern().size() or not can_swap(result.pattern(), a, b)
  }

  var attempt = Attempt(start)
  for made, (a, b) in route {
    invariant attempt.route() == route[..made]
      and pattern_after(start, route[..made]) == attempt.pattern()
    invariant attempt.pattern().size() == start.size()

    proof one_swap_further(start, route, made)
    if max(a, b) >= start.size() { break }
    attempt.swap(a, b) catch _ { break }
  }

  attempt.let_go()
  attempt
}

pub fn Attempt.pattern(self) -> Pattern { @position.pattern }
pub fn Attempt.route(self) -> [Swap] { @position.route }
pub fn Attempt.swaps(self) -> Int { @position.route.size }
pub fn Attempt.can_undo(self) -> Bool { @history.can_undo() }
pub fn Attempt.can_redo(self) -> Bool { @history.can_redo() }

// The pattern that picking this slot would make, if that swap is on offer.
pub fn Attempt.offer(self, slot: Slot) -> Pattern? {
  require slot < @pattern().size()
  claim (result is not none) == (@picked is some(first) and can_swap(@pattern(), first, slot))
  claim if result is some(pattern) and @picked is some(first) {
    @pattern().swapped(first, slot) == pattern
  }

  @position.pattern.swapped(try @picked, slot) catch _ { return none }
}

// The first pick holds a throw, and the second swaps with it. A refused swap keeps hold of the
// first.
pub fn Attempt.pick(edit self, slot: Slot) {
  require slot < @pattern().size()

  // A pick makes just the swap that was on offer, which counts as one. Any other pick is free.
  claim if old @picked is some(first) and (old self).offer(slot) is some(pattern) {
    @pattern() == pattern
      and @route() == old @position.route + [(first, slot)]
      and @swaps() == old @swaps() + 1
  } else {
    @position == old @position
  }

  // A throw can always be picked up. It's held until it's picked again, or swapped.
  claim @picked == match old @picked {
    none => some(slot)
    some(first) => if first == slot or can_swap(old @pattern(), first, slot) {
      none
    } else {
      some(first)
    }
  }

  // The news of a swap is what it did to the circuits.
  claim if old @picked is some(first) and can_swap(old @pattern(), first, slot) {
    @news == if share_circuit(old @pattern(), first, slot) { News.split } else { News.joined }
  }

  @news = none
  match @picked {
    none => @picked = slot
    some(first) if first == slot => @picked = none
    some(first) => @swap(first, slot) catch refusal { @news = :refused(refusal) }
  }
}

fn Attempt.swap(edit self, a: Slot, b: Slot) {
  pattern = @position.pattern.swapped(a, b)
  proof swap_splits_or_joins(@position.pattern, a, b, pattern, a)
  @move_to(Position { pattern, route: @position.route + [(a, b)] })
  @news = if share_circuit(pattern, a, b) { :joined } else { :split }
}

fn Attempt.move_to(edit self, take position: Position) {
  @let_go()
  @history.record(replace(edit @position, position))
}

// Any other move changes the news, and so takes the request back.
pub fn Attempt.ask_for_hint(edit self) {
  claim @position == old @position

  @let_go()
  @news = :searching
}

// Marks the first swap of `route`, which is a shortest way to meet the goals. It's none if they
// take more than `limit`.
pub fn Attempt.give_hint(edit self, route: List<Swap>?, limit: Int) {
  claim @position == old @position

  @let_go()
  swaps = route else {
    @news = :strayed(limit)
    return
  }

  swap = swaps.first() else return
  @hinted = [swap.0, swap.1]
  @news = :hint(swap, swaps.size)
}

pub fn Attempt.let_go(edit self) {
  claim @position == old @position and @picked is none

  @hinted = []
  @picked = none
  @news = none
}

pub fn Attempt.undo(edit self) {
  @let_go()
  @history.undo(edit @position)
}

pub fn Attempt.redo(edit self) {
  @let_go()
  @history.redo(edit @position)
}

// Starting over is a step like any other, so it can be undone.
pub fn Attempt.start_over(edit self) {
  claim @position == if old @swaps() > 0 { Position { pattern: @start } } else { old @position }

  if @swaps() > 0 { @move_to(Position { pattern: @start }) } else { @let_go() }
}
