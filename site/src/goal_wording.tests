import ./notation { known }

// Gold goes Ada right, Bo left, Bo right, Bo left, Bo right and Ada left twice. One club stays put.
const sample = known("3p 3 4 2 | 3p 3 3 3", 4)

expect standing(:reaches(:gold, :ada_right), sample) == "Catches there: 1 of 7"
expect standing(:tours(:gold), sample) == "Hands visited: 4 of 4"
expect standing(:tours(:gold), known("3p 3p 3 3 | 3p 3p 3 3", 4)) == "Hands visited: 3 of 4"
expect standing(:avoids(:gold, :left), sample) == "Catches there: 4 of 7"
expect standing(:stolen(:gold, 3), sample) == "Catches: Ada 3, Bo 4"
expect standing(:always_passed(:gold), sample) == "Passes: 2 of 7"
expect standing(:prizes_apart, sample) == "They share a circuit"
expect standing(:every_club_tours, sample) == "Clubs that do: 5 of 6"
expect standing(:circuit_count(1), sample) == "Circuits: 2"
expect standing(:pass_count(6), sample) == "Passes: 2"
expect demand(:stolen(:ruby, 3)) == "Have Ada catch ruby at least 3 times as often as Bo"
