// Patterns that come from outside, in an address or a field.
import ./notation
import ./pattern { Pattern }
import ./siteswap { Fault }

pub type Reading = accepted(Pattern) | refused(Fault)

pub fn read(text: Str) -> Reading {
  written = notation.parse(text.lower_ascii().replace("_", "|")) else return :refused(:malformed)
  :accepted(written.pattern() catch fault { return :refused(fault) })
}

// This uses only characters that an address doesn't have to escape.
pub fn encode(pattern: Pattern) -> Text {
  notation.of_pattern(pattern).replace(" | ", "_").replace(" ", "-")
}
