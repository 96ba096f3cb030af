import ./plain { Plain, Toss }
import ./samples { Sample, slot_in }

const names: List<Text> = ["Ada", "Bo"]

fn name_of(toss: Toss) -> Text { "{names[toss.thrower]}’s throw on beat {toss.beat + 1}" }

fn change_of(was: Toss, becomes: Toss) -> Text {
  "{names[was.thrower]}’s {was.number()} becomes a {becomes.number()}"
}

// All that's wrong with giving `toss` the landing of the nearest repeat of `other`.
fn objections(pattern: Plain, toss: Toss, other: Toss) -> List<Text> {
  var found = List<Text>()
  for lap in -1..=1 {
    gap = other.beat + lap * pattern.beats - toss.beat
    if 2 * gap.abs() > pattern.beats { continue }
    height = gap + other.height
    if height < 1 {
      found.push("No swap: {name_of(toss)} wouldn’t land after it leaves.")
    }

    if height > pattern.ceiling {
      found.push(
        "No swap: {name_of(toss)} would be {height} high, and the ceiling is {pattern.ceiling}."
      )
    }
  }

  found
}

test "the preview and the news both say what a swap does, or why it can't" (
  sample: Sample,
  first: u8,
) {
  pattern = sample.pattern()
  (before, a) = (Plain.of(pattern), slot_in(pattern, first))
  for b in pattern.slots() {
    if b == a { continue }
    var attempt = Attempt(pattern)
    attempt.pick(a)
    preview = commentary(attempt, b)
    attempt.pick(b)
    news = commentary(attempt, none)

    (held, other) = (before.tosses[a], before.tosses[b])
    after = before.swapped(a, b) else {
      expect (objections(before, held, other) + objections(before, other, held)).has(preview)
      expect news == preview
      continue
    }

    changes = "{change_of(held, after.tosses[a])}, and {change_of(other, after.tosses[b])}."
    if before.leads_to(a, b) {
      expect preview == "Splits a circuit: {changes}" and news == "That split one circuit in two."
    } else {
      expect preview == "Joins two circuits: {changes}"
        and news == "That joined two circuits into one."
    }
  }
}

test "a held throw is said to land where it does" (sample: Sample) {
  pattern = sample.pattern()
  for slot, toss in Plain.of(pattern).tosses {
    var attempt = Attempt(pattern)
    attempt.pick(slot)
    beat = toss.beat + toss.height
    hand = "{names[toss.catcher]}’s {if beat % 2 == 0 { "right" } else { "left" }} hand"
    time = if beat < pattern.beats {
      "{beat + 1}"
    } else {
      "{beat + 1 - pattern.beats} of the next lap"
    }

    expect commentary(attempt, slot)
      == "{name_of(toss)} lands in {hand} on beat {time}. Now pick a ringed throw."
  }
}
