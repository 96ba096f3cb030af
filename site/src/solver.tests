import ./acts { program }
import ./dealer { Level, deal }
import ./samples { Sample, known }

const cascades = known("3 3 3 3 3 3 | 3 3 3 3 3 3", 3)

expect solve(cascades, [:stays_home(:gold)], 0) == some([])

// Gold is thrown on beats 1 and 4, and each of those has to become a pass.
expect solve(cascades, [:always_passed(:gold)], 5) == some([(0, 1), (6, 7)])
expect solve(cascades, [:always_passed(:gold)], 1) is none

// Under this ceiling every throw is a 3, which changes sides.
expect solve(cascades, [:avoids(:gold, :left)], 20) is none

// Tries every run of swaps, and remembers nothing.
fn can_win_within(pattern: Pattern, goals: [Goal], swaps: Int) -> Bool {
  if are_met(goals, pattern) { return true }
  if swaps <= 0 { return false }
  for a in 0..pattern.size() {
    for b in 0..a {
      swapped = pattern.swapped(a, b) catch _ { continue }
      if can_win_within(swapped, goals, swaps - 1) { return true }
    }
  }

  false
}

test "trying every run of swaps finds none that beats an act's par" {
  act = program[each(0..program.size)]
  expect not can_win_within(act.start, act.goals, act.par - 1)
}

test "nor any that beats a dealt puzzle's" {
  set_time_limit(120s)
  puzzle = deal(each(Level.all), [], each(0..3))
  expect not can_win_within(puzzle.draft.start, puzzle.draft.goals, puzzle.par - 1)
}

test "from any pattern, the solver finds a shortest way if there is one" (
  sample: Sample,
  number: u8,
) {
  (start, goals) = (sample.pattern(), program[number % program.size].goals)
  swaps = solve(start, goals, 2) else {
    expect not can_win_within(start, goals, 2)
    return
  }

  var pattern = start
  for (a, b) in swaps { pattern = pattern.swapped(a, b) }
  expect are_met(goals, pattern) and swaps.size <= 2
  expect swaps.is_empty() or not can_win_within(start, goals, swaps.size - 1)
}
