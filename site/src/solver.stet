// The search for the fewest swaps, which gives the hints and each puzzle's par.
import ./goals { Goal, are_met }
import ./hands { Slot }
import ./pattern { Pattern, swapping_again_undoes_it }

pub type Swap = (Slot, Slot)

// Whether these swaps can be made one after another, and leave every goal met.
pub spec fn wins(pattern: Pattern, goals: [Goal], route: [Swap]) -> Bool {
  decreases route.size

  (a, b) = route.first() else return every goal in goals { goal.is_seen_in(pattern) }
  if a >= pattern.size() or b >= pattern.size() { return false }
  swapped = pattern.swapped(a, b) catch _ { return false }
  wins(swapped, goals, route[1..])
}

// Where these swaps lead, if they can be made one after another.
pub spec fn pattern_after(pattern: Pattern, route: [Swap]) -> Pattern? {
  decreases route.size

  (a, b) = route.first() else return pattern
  if a >= pattern.size() or b >= pattern.size() { return none }
  swapped = pattern.swapped(a, b) catch _ { return none }
  pattern_after(swapped, route[1..])
}

pub proof fn wins_where_it_ends(start: Pattern, goals: [Goal], route: [Swap]) {
  decreases route.size
  claim wins(start, goals, route)
    == (pattern_after(start, route) is some(end) and are_met(goals, end))

  if route.first() is some((a, b))
      and max(a, b) < start.size()
      and start.swapped(a, b) returns next {
    wins_where_it_ends(next, goals, route[1..])
  }
}

pub proof fn one_swap_further(start: Pattern, route: [Swap], made: Size) {
  require made < route.size
  decreases made
  claim if pattern_after(start, route[..made]) is some(reached) {
    pattern_after(start, route[..made + 1]) == pattern_after(reached, route[made..made + 1])
  }

  spec (a, b) = route[0]
  if made > 0 and max(a, b) < start.size() and start.swapped(a, b) returns next {
    one_swap_further(next, route[1..], made - 1)
  }
}

// Whether no run of that many swaps or fewer wins.
pub spec fn takes_more_than(pattern: Pattern, goals: [Goal], swaps: Int) -> Bool {
  every route: List<Swap> { route.size > swaps or not wins(pattern, goals, route) }
}

// The fewest swaps that meet the goals, or none if that's more than `limit`.
pub fn solve(start: Pattern, goals: [Goal], limit: Size) -> List<Swap>? {
  claim match result {
    some(route) => route.size <= limit
      and wins(start, goals, route)
      and takes_more_than(start, goals, route.size - 1)
    none => takes_more_than(start, goals, limit)
  }

  var dead_ends = Map<Pattern, Size>()
  for swaps in 0..=limit {
    // Every shorter run has been ruled out, so the first route that's found is a shortest.
    invariant takes_more_than(start, goals, swaps - 1)

    if route_within(start, goals, swaps, edit dead_ends) is some(route) { return route }
  }

  none
}

spec fn are_dead_ends(dead_ends: Map<Pattern, Size>, goals: [Goal]) -> Bool {
  every pattern, swaps in dead_ends { takes_more_than(pattern, goals, swaps) }
}

// Many runs lead to one pattern, so `dead_ends` has the most swaps that each was tried with in
// vain.
fn route_within(
  pattern: Pattern,
  goals: [Goal],
  swaps: Size,
  edit dead_ends: Map<Pattern, Size>,
) -> List<Swap>? {
  proved require are_dead_ends(dead_ends, goals)
  claim are_dead_ends(dead_ends, goals)
  claim match result {
    some(route) => route.size <= swaps and wins(pattern, goals, route)
    none => takes_more_than(pattern, goals, swaps)
  }

  if are_met(goals, pattern) { return [] }
  if swaps == 0 or (dead_ends.get(pattern) is some(tried) and tried >= swaps) { return none }
  for a in 0..pattern.size() {
    invariant every x in 0..a {
      every y in x + 1..pattern.size() { is_no_use(pattern, goals, swaps, x, y) }
    }

    for b in a + 1..pattern.size() {
      invariant every y in a + 1..b { is_no_use(pattern, goals, swaps, a, y) }

      swapped = pattern.swapped(a, b) catch _ { continue }
      rest = route_within(swapped, goals, swaps - 1, edit dead_ends) else continue
      return [(a, b)] + rest
    }
  }

  prove every route: List<Swap> { route.size > swaps or not wins(pattern, goals, route) } by {
    if route.first() is some((a, b)) and max(a, b) < pattern.size() {
      // Only one order of each two throws was tried, and the other makes the same swap.
      swapping_again_undoes_it(pattern, a, b)
    }
  }

  dead_ends[pattern] = swaps
  none
}

// Whether no run of that many swaps wins if it begins with these two throws.
spec fn is_no_use(pattern: Pattern, goals: [Goal], swaps: Int, a: Slot, b: Slot) -> Bool {
  require a < pattern.size() and b < pattern.size()

  if pattern.swapped(a, b) returns swapped { takes_more_than(swapped, goals, swaps - 1) }
}
