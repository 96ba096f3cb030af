import ./samples { Sample }

expect read("4 4 4 4 | 4 4 4 4")?.ceiling == 4
expect read("3P 3 3 3 3 3 | 3P 3 3 3 3 3")?.ceiling == 6
expect read("5 5 5 5 5 5 | 4 4 4 4 4 4") is none
expect read("3 3 3 -3 | 3 3 3 3") is none

test "a link reads back as the same throws" (sample: Sample) {
  expect read(encode(sample.pattern()))?.landings == sample.pattern().landings
}
