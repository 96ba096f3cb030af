import ./goals { are_met }
import ./solver { solve }

expect Set.of(program.map(act => act.id)).size == program.size
expect [2, 3, 4, 5].map(swaps => stars_for(swaps, program[2].par)) == [3, 2, 2, 1]
expect [4, 5, 6, 7, 99].map(swaps => stars_for(swaps, program[15].par)) == [3, 2, 2, 1, 1]

test "each act can be solved in par, and in no fewer swaps" {
  act = program[each(0..program.size)]
  swaps = solve(act.start, act.goals, act.par) else panic("{act.id} has no solution")
  expect swaps.size == act.par

  var pattern = act.start
  for (a, b) in swaps { pattern = pattern.swapped(a, b) }
  expect are_met(act.goals, pattern)
}
