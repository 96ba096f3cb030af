// A breadth-first search over swaps, which gives the hints and checks each act's par.
import ./goals { Goal, are_met }
import ./hands { Slot }
import ./pattern { Pattern }

pub type Swap = (Slot, Slot)

type Route { pattern: Pattern, swaps: List<Swap> }

// The fewest swaps that meet the goals, or none if that's more than `limit`.
pub fn solve(start: Pattern, goals: [Goal], limit: Int) -> List<Swap>? {
  if are_met(goals, start) { return [] }

  var seen = Set.of([start.landings])
  var routes: List<Route> = [Route { pattern: start, swaps: [] }]
  for depth in 1..=limit {
    for route in replace(edit routes, []) {
      for (swap, pattern) in neighbors(route.pattern) {
        if seen.has(pattern.landings) { continue }
        if are_met(goals, pattern) { return route.swaps + [swap] }

        // The last round is by far the largest, and nothing follows from it.
        if depth == limit { continue }
        seen.add(pattern.landings)
        routes.push(Route { pattern, swaps: route.swaps + [swap] })
      }
    }
  }

  none
}

fn neighbors(pattern: Pattern) -> List<(Swap, Pattern)> {
  var found = List<(Swap, Pattern)>()
  for a in 0..pattern.size() {
    for b in a + 1..pattern.size() {
      swapped = pattern.swapped(a, b) catch _ { continue }
      found.push(((a, b), swapped))
    }
  }

  found
}
