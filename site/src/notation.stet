// Passing siteswap, in which jugglers write patterns down. In "<3p 3 3|3p 3 3>", Ada's throws come
// before the bar and Bo's after it. A digit is a height, and a p makes the throw a pass.
import ./hands { Juggler, Slot, juggler_of }
import ./pattern { Pattern }
import ./siteswap { Row, Siteswap, Throw }

// Returns none if the text isn't in that form.
pub fn parse(text: Str) -> Siteswap? {
  whole = text.trim()
  rows = if whole.strip_prefix("<") is some(rest) { try rest.strip_suffix(">") } else { whole }
  (adas, some(bos)) = rows.cut('|') else return none
  Siteswap { adas: try parse_row(adas), bos: try parse_row(bos) }
}

// For a pattern that's written in the source.
pub fn known(text: Str, ceiling: Int) -> Pattern {
  written = parse(text) else panic("this isn't a siteswap")
  pattern = written.pattern() catch _ { panic("this pattern can't be juggled") }
  Pattern.of(pattern.landings, ceiling) else panic("this ceiling doesn't suit the pattern")
}

fn parse_row(text: Str) -> Row? {
  var throws = List<Throw>()
  for word in text.words() {
    for run in word.split('-') {
      // A dash only goes between two throws. Any other may be a minus sign, which mustn't be
      // skipped.
      if run.is_empty() { return none }
      var at = 0
      while at < run.size {
        is_pass = run.bytes.get(at + 1) == 'p'
        throws.push(Throw { height: u8(try run[at].to_digit(10)), is_pass })
        at += if is_pass { 2 } else { 1 }
      }
    }
  }

  Row.of(throws)
}

pub fn of_throw(pattern: Pattern, slot: Slot) -> Text {
  if pattern.is_pass(slot) { "{pattern.height(slot)}p" } else { "{pattern.height(slot)}" }
}

pub fn of_pattern(pattern: Pattern) -> Text {
  "{of_juggler(pattern, :ada)} | {of_juggler(pattern, :bo)}"
}

fn of_juggler(pattern: Pattern, juggler: Juggler) -> Text {
  slots = pattern.slots().filter(slot => juggler_of(slot) == juggler)
  slots.map(slot => of_throw(pattern, slot)).join(" ")
}
