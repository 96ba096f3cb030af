import ./samples { known }

// Beats are 100 apart, from x = 150. Ada's row is at y = 106 and Bo's at 222.
const layout = Layout { width: 600.0, margin: 100.0, beats: 4, ceiling: 4 }
const four_count = known("3p 3 3 3 | 3p 3 3 3", 4)

test "a line runs from a throw to its catch, even in the next lap" {
  expect layout.path(four_count, 0).contains("M 150 106 C 250 164 350 164 450 222")
  expect layout.path(four_count, 7).contains("M 450 222 C 550 291.3 650 291.3 750 222")
  expect layout.path(four_count, 7).contains("M 50 222 C 150 291.3 250 291.3 350 222")
}

expect [0.0, 3.25, 3.5, 5.0].map(time => layout.playhead(time)) == [150.0, 475.0, 100.0, 250.0]
expect layout.rider_y(four_count, Flight { slot: 0, elapsed: 1.5 }) == 164.0
