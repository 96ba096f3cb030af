// Written and generated patterns for other files' tests.
import ./hands { Slot }
import ./notation
import ./pattern { Pattern }

pub fn known(siteswap: Str, ceiling: Int) -> Pattern {
  :accepted(pattern) = notation.read(siteswap) else panic("this pattern can't be juggled")
  pattern.lowered_to(ceiling) else panic("this ceiling doesn't suit the pattern")
}

const starts = [
  known("1 1 1 1 | 1 1 1 1", 4),
  known("2 2 2 2 | 2 2 2 2", 4),
  known("3p 3 3p 3 | 3p 3 3p 3", 4),
  known("3 3 3 3 3 3 | 3 3 3 3 3 3", 5),
  known("4p 3 4p 3 4p 3 | 3 4p 3 4p 3 4p", 6),
  known("3p 3 3 3 3p 3 3 3 | 3p 3 3 3 3p 3 3 3", 6),
  known("2p 2 2 2 2 2 | 2p 2 2 2 2 2", 3),
  known("4 4 4 4 4 4 4 4 | 4 4 4 4 4 4 4 4", 6),
]

pub data Sample { start: u8, swaps: List<(u8, u8)> }

pub fn Sample.pattern(self) -> Pattern {
  var pattern = starts[@start % starts.size]
  for (a, b) in @swaps {
    pattern = pattern.swapped(slot_in(pattern, a), slot_in(pattern, b)) catch _ { continue }
  }

  pattern
}

pub fn slot_in(pattern: Pattern, number: u8) -> Slot { number % pattern.size() }
