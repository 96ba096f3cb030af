import ./samples { known }

// Gold goes Ada right, Bo left, Bo right, Bo left, Bo right and Ada left twice. One club stays put.
const sample = known("3p 3 4 2 | 3p 3 3 3", 4)

expect standing(:reaches(:gold, :ada_right), sample) == "Catches there: 1 (needs at least 1)"
expect standing(:tours(:gold), sample) == "Hands visited: 4 of 4"
expect standing(:tours(:gold), known("3p 3p 3 3 | 3p 3p 3 3", 4)) == "Hands visited: 3 of 4"
expect standing(:avoids(:gold, :left), sample) == "Catches there: 4 (must be 0)"
expect standing(:stolen(:gold, 3), sample) == "Catches: Ada 3, Bo 4"
expect standing(:always_passed(:gold), sample) == "Passes: 2 of 7"
expect standing(:prizes_apart, sample) == "They share a circuit"
expect standing(:every_club_tours, sample) == "Clubs that do: 5 of 6"
expect standing(:circuit_count(1), sample) == "Circuits: 2"
expect standing(:pass_count(6), sample) == "Passes: 2"

// Gold stays in Ada's right hand. Ruby goes Bo right, Ada left, Bo left twice and Bo right.
const apart = known("4 4p 4 4 | 1p 2 2 3", 4)

test "each goal is told how its own prize stands" {
  expect standing(:reaches(:ruby, :bo_left), apart) == "Catches there: 2 (needs at least 1)"
  expect standing(:tours(:ruby), apart) == "Hands visited: 3 of 4"
  expect standing(:avoids(:ruby, :right), apart) == "Catches there: 2 (must be 0)"
  expect standing(:stays_home(:ruby), apart) == "Catches: Ada 1, Bo 4"
  expect standing(:stays_home(:gold), apart) == "Catches: Ada 1, Bo 0"
  expect standing(:stolen(:ruby, 3), apart) == "Catches: Ada 1, Bo 4"
  expect standing(:always_passed(:ruby), apart) == "Passes: 2 of 5"
  expect standing(:prizes_apart, apart) == "They’re apart"
  expect standing(:every_club_tours, apart) == "Clubs that do: 0 of 6"
  expect standing(:circuit_count(1), apart) == "Circuits: 4"
}

test demand {
  :reaches(:gold, :ada_right) => "Get the gold club into Ada’s right hand"
  :reaches(:ruby, :ada_left)  => "Get the ruby club into Ada’s left hand"
  :reaches(:ruby, :bo_right)  => "Get the ruby club into Bo’s right hand"
  :reaches(:gold, :bo_left)   => "Get the gold club into Bo’s left hand"
  :tours(:gold)               => "Send the gold club through all four hands"
  :tours(:ruby)               => "Send the ruby club through all four hands"
  :avoids(:gold, :left)       => "Keep the gold club out of both left hands"
  :avoids(:ruby, :right)      => "Keep the ruby club out of both right hands"
  :stays_home(:gold)          => "Keep the gold club with Ada"
  :stays_home(:ruby)          => "Keep the ruby club with Bo"
  :always_passed(:gold)       => "Make every throw of the gold club a pass"
  :always_passed(:ruby)       => "Make every throw of the ruby club a pass"
  :stolen(:gold, 4)           => "Have Bo catch gold at least 4 times as often as Ada"
  :stolen(:ruby, 3)           => "Have Ada catch ruby at least 3 times as often as Bo"
  :prizes_apart               => "Keep gold and ruby on separate circuits"
  :every_club_tours           => "Send every club through all four hands"
  :circuit_count(1)           => "End up with exactly 1 circuit"
  :circuit_count(6)           => "End up with exactly 6 circuits"
  :pass_count(1)              => "Have exactly 1 pass in each lap"
  :pass_count(6)              => "Have exactly 6 passes in each lap"
}
