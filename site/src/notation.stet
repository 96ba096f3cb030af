// Passing siteswap, in which jugglers write patterns down. In "3p 3 3 3 | 3p 3 3 3", Ada's throws
// come before the bar and Bo's after it. A number is a height, and a p makes the throw a pass.
import ./hands { Juggler, Slot, juggler_of }
import ./pattern { Pattern }

pub fn parse(text: Str, ceiling: Int) -> Pattern? {
  (before, some(after)) = text.cut('|') else return none
  (adas, bos) = (before.words().list(), after.words().list())
  if adas.size != bos.size { return none }
  var landings = List<Slot>()
  for beat in 0..adas.size {
    landings.push(try parse_landing(adas[beat], beat, :ada))
    landings.push(try parse_landing(bos[beat], beat, :bo))
  }

  Pattern.of(landings, ceiling)
}

// For a pattern that's written in the source.
pub fn known(text: Str, ceiling: Int) -> Pattern {
  parse(text, ceiling) else panic("this pattern can't be juggled")
}

fn parse_landing(word: Str, beat: Size, thrower: Juggler) -> Slot? {
  digit = word.strip_suffix("p") else word
  if digit.size != 1 { return none }
  height = try digit.to_int()
  catcher = if word.ends_with("p") { thrower.partner() } else { thrower }
  Slot.of(2 * (beat + height) + Int(catcher))
}

pub fn of_throw(pattern: Pattern, slot: Slot) -> Text {
  if pattern.is_pass(slot) { "{pattern.height(slot)}p" } else { "{pattern.height(slot)}" }
}

pub fn of_pattern(pattern: Pattern) -> Text {
  "{of_juggler(pattern, :ada)} | {of_juggler(pattern, :bo)}"
}

fn of_juggler(pattern: Pattern, juggler: Juggler) -> Text {
  slots = pattern.slots().filter(slot => juggler_of(slot) == juggler)
  slots.map(slot => of_throw(pattern, slot)).join(" ")
}
