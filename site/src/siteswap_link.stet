// Patterns that come from outside, in an address or a field.
import ./clubs { Dye }
import ./notation
import ./pattern { Pattern }

// The tent has room for a 6, but no throw may be longer than its loop.
pub fn read(text: Str) -> Pattern? {
  if has_stray_dash(text) { return none }
  siteswap = text.lower_ascii().replace("-", " ").replace("_", "|")
  pattern = try [6, 4].filter_map(ceiling => notation.parse(siteswap, ceiling)).first()

  // Each club may end up on a circuit of its own, which needs a color.
  if pattern.club_count() <= Dye.all.size { pattern } else { none }
}

// A dash only goes between two throws. Any other may be a minus sign, which mustn't be skipped.
fn has_stray_dash(text: Str) -> Bool {
  runs = text.replace("_", " ").replace("|", " ")
  runs.words().list().any(run => run.starts_with("-") or run.ends_with("-") or run.contains("--"))
}

// This uses only characters that an address doesn't have to escape.
pub fn encode(pattern: Pattern) -> Text {
  notation.of_pattern(pattern).replace(" | ", "_").replace(" ", "-")
}
