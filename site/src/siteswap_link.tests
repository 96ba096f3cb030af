import ./plain { Plain, Toss }
import ./samples { Sample, slot_in }

expect read("4 4 4 4 | 4 4 4 4")?.ceiling == 4
expect read("3P 3 3 3 3 3 | 3P 3 3 3 3 3")?.ceiling == 6
expect read("5 5 5 5 5 5 | 4 4 4 4 4 4") is none
expect read("3 3 3 -3 | 3 3 3 3") is none

test "a link reads back as the same throws" (sample: Sample) {
  expect read(encode(sample.pattern()))?.landings == sample.pattern().landings
}

// The other throws leave only one landing free, so any other throw in this place is a mistake.
test "a siteswap is read as it's written, and is refused if any one throw is wrong" (
  sample: Sample,
  number: u8,
) {
  (right, slot) = (Plain.of(sample.pattern()), slot_in(sample.pattern(), number))
  for height in -12..=12 {
    for catcher in [0, 1] {
      var written = copy right
      written.tosses[slot] = Toss { ..right.tosses[slot], height, catcher }
      typed = written.siteswap()
      for text in [typed, typed.replace(" | ", "_").replace(" ", "-")] {
        tosses = read(text).map(pattern => Plain.of(pattern).tosses)
        expect tosses == if written == right { some(right.tosses) } else { none }
      }
    }
  }
}
