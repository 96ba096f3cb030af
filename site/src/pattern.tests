import ./notation { of_pattern }
import ./samples { Sample, known, slot_in }

const cascades = known("3 3 3 3 3 3 | 3 3 3 3 3 3", 4)

test "two throws on one beat become passes" {
  expect of_pattern(cascades.swapped(0, 1)) == "3p 3 3 3 3 3 | 3p 3 3 3 3 3"
}

test "the earlier of two throws goes higher, whichever is named first" {
  expect of_pattern(cascades.swapped(0, 2)) == "4 2 3 3 3 3 | 3 3 3 3 3 3"
  expect of_pattern(cascades.swapped(3, 0)) == "4p 3 3 3 3 3 | 3 2p 3 3 3 3"
}

test "the last beat trades with the first beat of the next lap" {
  expect of_pattern(cascades.swapped(0, 10)) == "2 3 3 3 3 4 | 3 3 3 3 3 3"
}

test "a refusal names the throw that would go wrong" {
  expect cascades.swapped(4, 4) fails :same_throw
  expect cascades.swapped(0, 6) fails :too_early(6)
  expect cascades.swapped(0, 4) fails :too_high(0, 5)
  expect cascades.swapped(0, 8) fails :too_high(8, 5)
}

test "the number of clubs is the sum of the jugglers' average heights" (sample: Sample) {
  pattern = sample.pattern()
  expect pattern.slots().sum(slot => pattern.height(slot)) == pattern.club_count() * pattern.beats
}

test "making a swap again undoes it" (sample: Sample, first: u8, second: u8) {
  pattern = sample.pattern()
  (a, b) = (slot_in(pattern, first), slot_in(pattern, second))
  once = pattern.swapped(a, b) catch _ { return }
  expect once != pattern and once.swapped(b, a) == pattern
}

test "a pattern with a throw over the ceiling is refused" {
  expect Pattern.of(known("4 2 3 3 | 3 3 3 3", 4).landings, 3) is none
}
