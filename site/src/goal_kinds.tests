import ./acts { program }

// The six kinds that name a prize have 4 + 1 + 2 + 1 + 1 + 4 goals for each.
expect settable_goals.size == 2 * 13 + 2 + 8 + 17 and Set.of(settable_goals).size == 53
expect program.all(act => act.goals.all(goal => settable_goals.has(goal)))

test "each number goes as far as a setter may take it, and no further" {
  n = each(0..20)
  expect settable_goals.has(:stolen(each(Prize.all), u8(n))) == (2 <= n <= 5)
  expect settable_goals.has(:circuit_count(n)) == (1 <= n <= 8)
  expect settable_goals.has(:pass_count(n)) == (n <= 16)
}
