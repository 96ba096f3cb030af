expect known("3p 3 4 2 | 3p 3 3 3", 4).landings == [7, 6, 8, 9, 12, 11, 10, 13]
expect of_pattern(known(" 3p 3  4 2|3p 3 3 3", 4)) == "3p 3 4 2 | 3p 3 3 3"

test "text that isn't a pattern is refused" {
  text = each("", "|", "3 3 3 3", "3 3 3 3 | 3 3 3", "3 3 3 x | 3 3 3 3", "3 3 3 +3 | 3 3 3 p")
  expect parse(text, 4) is none
}

test "throws that can't be juggled are refused" {
  expect parse("4 3 3 2 | 3 3 3 3", 4) is none      // Ada's first two throws collide.
  expect parse("3p 3 3 3 | 3 3 3 3", 4) is none     // Her pass collides with Bo's first throw.
  expect parse("4 4 4 0 | 3 3 3 3", 4) is none      // A throw lands as it leaves.
  expect parse("4 2 3 3 | 3 3 3 3", 3) is none      // A throw is over the ceiling.
  expect parse("3 3 3 3 3 | 3 3 3 3 3", 4) is none  // The loop is odd.
}
