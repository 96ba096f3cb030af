import ./acts { program }
import ./classics { Classic }
import ./samples { known }

fn outcome(start: Pattern, goals: Goals) -> Text {
  draft = Draft { start, goals }
  match draft.judge() {
    :accepted(puzzle) => "par {puzzle.par}"
    :refused(objection) => objection.name
  }
}

const four_count = Classic.four_count.under(4)

expect outcome(Classic.three_count.under(6), [:tours(:gold), :stays_home(:ruby)]) == "par 3"
expect outcome(four_count, [:always_passed(:gold)]) == "par 2"
expect outcome(Classic.four_count.under(3), [:always_passed(:gold)]) == "par 3"
expect outcome(four_count, [:circuit_count(5)]) == "par 4"
expect outcome(four_count, [:circuit_count(6)]) == "too_far"
expect solve(four_count, [:circuit_count(6)], 5)?.size == 5
expect outcome(four_count, [:tours(:gold)]) == "already_met"
expect outcome(four_count, [:tours(:gold), :tours(:gold)]) == "repeated_goal"
expect outcome(four_count, [:tours(:gold), :stays_home(:gold), :tours(:gold)]) == "repeated_goal"
expect outcome(four_count, [:tours(:gold), :stays_home(:gold)]) == "too_far"

test "a copy of an act has the act's par" {
  act = program[each(0..program.size)]
  expect outcome(act.start, act.goals) == "par {act.par}"
}

test "a title has room for forty characters in any language" {
  character = each("a", "ë", "e\u{308}", "語", "कि", "🤹", "👩‍👩‍👧", "🇳🇿")
  expect title_of(" {character.repeat(40)}\u{3000}") == character.repeat(40)
  expect title_of(character.repeat(41)) is none
}

test "a ceiling goes from the highest throw up to the pattern's own" {
  pattern = known("3 3 3 3 3 3 | 3 3 3 3 4 2", 5)
  ceiling = each(-1..9)
  expect pattern.highest_throw() == 4
  expect (pattern.lowered_to(ceiling) is not none) == (4 <= ceiling <= 5)
}
