import ./notation { known }

const cascades = known("3 3 3 3 3 3 | 3 3 3 3 3 3", 3)

expect solve(cascades, [:stays_home(:gold)], 0) == some([])

// Gold is thrown on beats 1 and 4, and each of those has to become a pass.
expect solve(cascades, [:always_passed(:gold)], 5) == some([(0, 1), (6, 7)])
expect solve(cascades, [:always_passed(:gold)], 1) is none

// Under this ceiling every throw is a 3, which changes sides.
expect solve(cascades, [:avoids(:gold, :left)], 20) is none
