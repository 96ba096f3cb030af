// Why a best that outlasts an edit is still a number of swaps that wins.
part of revision

proof fn easier_keeps_a_best(before: Draft, after: Draft, best: Int?) {
  claim if is_no_harder(after, before) and is_earned(best, before) { is_earned(best, after) }

  if is_no_harder(after, before) {
    prove every route: List<Swap> {
      if wins(before.start, before.goals, route) { wins(after.start, after.goals, route) }
    } by {
      easier_keeps_a_win(before.start, before.goals, after.start, after.goals, route)
    }
  }
}

proof fn easier_keeps_a_win(
  low: Pattern,
  more: [Goal],
  high: Pattern,
  fewer: [Goal],
  route: [Swap],
) {
  require high.landings == low.landings and high.ceiling >= low.ceiling
  require every goal in fewer { more.has(goal) }
  decreases route.size
  claim if wins(low, more, route) { wins(high, fewer, route) }

  if route.first() is some((a, b)) {
    if max(a, b) < low.size()
        and low.swapped(a, b) returns next_low
        and high.swapped(a, b) returns next_high {
      easier_keeps_a_win(next_low, more, next_high, fewer, route[1..])
    }
  } else {
    prove every goal in fewer { goal.is_seen_in(low) == goal.is_seen_in(high) } by {
      goals_ignore_the_ceiling(low, high, goal)
    }
  }
}

proof fn goals_ignore_the_ceiling(low: Pattern, high: Pattern, goal: Goal) {
  require high.landings == low.landings
  claim goal.is_seen_in(low) == goal.is_seen_in(high)

  prove every start: Slot {
    every throws: Int {
      turn_after(low, start, throws) == turn_after(high, start, throws)
    }
  }

  prove every slot: Slot { leads_a_circuit(low, slot) == leads_a_circuit(high, slot) }
}
