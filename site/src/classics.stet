// The well-known passing patterns that the acts and deals start from.
import ./notation
import ./pattern { Pattern }

pub table Classic | title: Str              | siteswap: Str {
  flips           | "Four-club warm-up"     | "2p 2 2p 2 | 2p 2 2p 2"
  four_count      | "Four-count"            | "3p 3 3 3 | 3p 3 3 3"
  short_two_count | "Two-count, short loop" | "3p 3 3p 3 | 3p 3 3p 3"
  cascades        | "Two cascades"          | "3 3 3 3 3 3 | 3 3 3 3 3 3"
  three_count     | "Three-count"           | "3p 3 3 3p 3 3 | 3p 3 3 3p 3 3"
  two_count       | "Two-count"             | "3p 3 3p 3 3p 3 | 3p 3 3p 3 3p 3"
  one_count       | "One-count"             | "3p 3p 3p 3p 3p 3p | 3p 3p 3p 3p 3p 3p"
  pass_pass_self  | "Pass pass self"        | "3p 3p 3 3p 3p 3 | 3p 3p 3 3p 3p 3"
  seven_clubs     | "Seven-club two-count"  | "4p 3 4p 3 4p 3 | 3 4p 3 4p 3 4p"
  chocolate_bar   | "Chocolate bar"         | "3p 3p 3 3 3p 3p 3 3 | 3p 3p 3 3 3p 3p 3 3"
}

// Under the highest ceiling that it can have.
pub fn Classic.pattern(self) -> Pattern {
  :accepted(pattern) = notation.read(@siteswap) else panic("a classic can't be juggled")
  pattern
}

pub fn Classic.under(self, ceiling: Int) -> Pattern {
  @pattern().lowered_to(ceiling) else panic("this ceiling doesn't suit the classic")
}
