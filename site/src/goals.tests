import ./samples { known }

const cascades = known("3 3 3 3 | 3 3 3 3", 4)
const four_count = known("3p 3 3 3 | 3p 3 3 3", 4)

// Gold goes back and forth between Ada's right hand and Bo's left.
const three_count = known("3p 3 3 3p 3 3 | 3p 3 3 3p 3 3", 5)

test "a hand counts even if the club takes four laps to reach it" {
  expect Prize.gold.circuit(four_count) == [0, 7, 5, 3, 1, 6, 4, 2]
  expect Goal.reaches(:gold, :ada_left).is_met(four_count)
  expect Goal.tours(:gold).is_met(four_count)
  expect not Goal.reaches(:gold, :ada_left).is_met(three_count)
  expect not Goal.tours(:gold).is_met(three_count)
}

test "one stray throw spoils a goal about all of a club's throws" {
  expect Goal.stays_home(:ruby).is_met(cascades) and not Goal.stays_home(:ruby).is_met(four_count)
  expect Goal.always_passed(:gold).is_met(three_count)
  expect not Goal.always_passed(:gold).is_met(four_count)
  expect Goal.avoids(:gold, :left).is_met(known("4p 2 3 3 | 4p 2 3 3", 4))
  expect not Goal.avoids(:gold, :left).is_met(three_count)
}

test "a club is stolen when the thief has at least that many catches to each of its owner's" {
  pattern = known("3p 3p 3 3 | 3p 3p 3 3", 4)
  expect Prize.gold.circuit(pattern) == [0, 7, 5, 3]
  expect Goal.stolen(:gold, 3).is_met(pattern) and Goal.stolen(:ruby, 3).is_met(pattern)
  expect not Goal.stolen(:gold, 4).is_met(pattern)
}

test "goals about the whole pattern" {
  expect are_met([:prizes_apart, :circuit_count(6), :pass_count(4)], three_count)
  expect are_met([:every_club_tours, :circuit_count(1), :pass_count(2)], four_count)
  expect not Goal.prizes_apart.is_met(four_count)
  expect not Goal.circuit_count(each(5, 7)).is_met(three_count)
  expect not Goal.pass_count(each(3, 5)).is_met(three_count)
}

test "one club that stays put stops every club from touring" {
  pattern = known("3p 3 4 2 | 3p 3 3 3", 4)
  expect are_met([:tours(:gold), :tours(:ruby)], pattern)
  expect not are_met([:tours(:gold), :every_club_tours], pattern)
}
