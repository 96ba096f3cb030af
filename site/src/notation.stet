// Passing siteswap, in which jugglers write patterns down. In "<3p 3 3|3p 3 3>", Ada's throws come
// before the bar and Bo's after it. A digit is a height, and a p makes the throw a pass. Links,
// free play's field and the classics are all read here, and README.md gives the whole form.
import ./hands { Juggler, Slot, juggler_of }
import ./pattern { Pattern }
import ./siteswap { Fault, Row, Siteswap, Throw }

pub type Reading = accepted(Pattern) | refused(Fault)

pub fn read(text: Str) -> Reading {
  written = parse(text) else return :refused(:malformed)
  :accepted(written.pattern() catch fault { return :refused(fault) })
}

// Returns none if the text isn't in the form.
fn parse(text: Str) -> Siteswap? {
  // A P is as good as a p, and an underscore as a bar.
  spelled = text.lower_ascii().replace("_", "|")
  whole = spelled.trim()
  rows = if whole.strip_prefix("<") is some(rest) { try rest.strip_suffix(">") } else { whole }
  (adas, some(bos)) = rows.cut('|') else return none
  Siteswap { adas: try parse_row(adas), bos: try parse_row(bos) }
}

fn parse_row(text: Str) -> Row? {
  var throws = List<Throw>()
  for word in text.words() {
    for run in word.split('-') {
      // A dash only goes between two throws. Any other may be a minus sign, which mustn't be
      // skipped.
      if run.is_empty() { return none }
      var at = 0
      while at < run.size {
        is_pass = run.bytes.get(at + 1) == 'p'
        throws.push(Throw { height: u8(try run[at].to_digit(10)), is_pass })
        at += if is_pass { 2 } else { 1 }
      }
    }
  }

  Row.of(throws)
}

pub fn of_throw(pattern: Pattern, slot: Slot) -> Text {
  if pattern.is_pass(slot) { "{pattern.height(slot)}p" } else { "{pattern.height(slot)}" }
}

pub fn of_pattern(pattern: Pattern) -> Text {
  "{of_juggler(pattern, :ada)} | {of_juggler(pattern, :bo)}"
}

// This uses only characters that an address doesn't have to escape.
pub fn for_link(pattern: Pattern) -> Text {
  of_pattern(pattern).replace(" | ", "_").replace(" ", "-")
}

fn of_juggler(pattern: Pattern, juggler: Juggler) -> Text {
  slots = pattern.slots().filter(slot => juggler_of(slot) == juggler)
  slots.map(slot => of_throw(pattern, slot)).join(" ")
}
