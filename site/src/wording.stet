// The sentences that describe throws, swaps and refused siteswaps.
import ./attempt { Attempt, News }
import ./circuits { share_circuit }
import ./hands { Slot, beat_of, hand_of, juggler_of }
import ./notation
import ./pattern { Pattern, Refusal }
import ./siteswap { Fault, max_clubs, max_height }

pub fn slot_label(slot: Slot) -> Text { "{juggler_of(slot).title}, beat {beat_of(slot) + 1}" }

fn throw_name(slot: Slot) -> Text {
  "{juggler_of(slot).title}’s throw on beat {beat_of(slot) + 1}"
}

pub fn describe_throw(pattern: Pattern, slot: Slot) -> Text {
  next = pattern.next(slot)
  lap = if next == pattern.landings[slot] { "" } else { " of the next lap" }
  "{throw_name(slot)} lands in {hand_of(next).title()} on beat {beat_of(next) + 1}{lap}."
}

// The line under the chart. `pointed` is the throw that has the pointer or the focus.
pub fn commentary(attempt: Attempt, pointed: Slot?) -> Text {
  pattern = attempt.pattern()
  match (attempt.picked, pointed, attempt.news) {
    (some(first), some(second), _) if first != second => describe_swap(pattern, first, second)
    (_, _, some(news)) => describe_news(pattern, news)
    (some(first), _, none) => "{describe_throw(pattern, first)} Now pick a ringed throw."
    (none, _, none) => "Pick two throws to swap where and when they land."
  }
}

fn describe_swap(pattern: Pattern, a: Slot, b: Slot) -> Text {
  swapped = pattern.swapped(a, b) catch refusal { return describe_refusal(pattern, refusal) }
  effect = if share_circuit(pattern, a, b) { "Splits a circuit" } else { "Joins two circuits" }
  "{effect}: {describe_change(pattern, swapped, a)}, and {describe_change(pattern, swapped, b)}."
}

fn describe_change(before: Pattern, after: Pattern, slot: Slot) -> Text {
  (was, becomes) = (notation.of_throw(before, slot), notation.of_throw(after, slot))
  "{juggler_of(slot).title}’s {was} becomes a {becomes}"
}

fn describe_news(pattern: Pattern, news: News) -> Text {
  match news {
    :split => "That split one circuit in two."
    :joined => "That joined two circuits into one."
    :searching => "Searching for a hint…"
    :hint((a, b), to_go) =>
      "Swap {throw_name(a)} with {throw_name(b)}. You’re {to_go.with_noun("swap", "swaps")} away."
    :strayed(limit) =>
      "It’s more than {limit.with_noun("swap", "swaps")} from here, so starting over is shorter."
    :refused(refusal) => describe_refusal(pattern, refusal)
  }
}

fn describe_refusal(pattern: Pattern, refusal: Refusal) -> Text {
  match refusal {
    :same_throw => "No swap: it takes two different throws."
    :too_early(slot) => "No swap: {throw_name(slot)} wouldn’t land after it leaves."
    :too_high(slot, height) =>
      "No swap: {throw_name(slot)} would be {height} high, and the ceiling is {pattern.ceiling}."
  }
}

pub fn describe_fault(fault: Fault) -> Text {
  match fault {
    :malformed => "That isn’t in the form <3p 3 3|3p 3 3>, with Ada’s throws, a | and then Bo’s."
    :uneven(adas, bos) =>
      "The rows differ in length: Ada has {adas.with_noun("throw", "throws")} and Bo has {bos}."
    :bad_length(length) =>
      "Each row has {length} throws, but its length must be 1, 2, 3, 4, 6 or 8."
    :bad_height(slot, height) =>
      "{throw_name(slot)} is {height} high, but a height must be from 1 to {max_height}."
    :collision(earlier, later, hand) => "{pair_name(earlier, later)} meet in {hand.title()}."
    :too_many_clubs(count) => "It takes {count} clubs, and {max_clubs} is the most."
  }
}

fn pair_name(a: Slot, b: Slot) -> Text {
  if juggler_of(a) == juggler_of(b) {
    "{juggler_of(a).title}’s throws on beats {beat_of(a) + 1} and {beat_of(b) + 1}"
  } else if beat_of(a) == beat_of(b) {
    "Ada’s and Bo’s throws on beat {beat_of(a) + 1}"
  } else {
    "{throw_name(a)} and {throw_name(b)}"
  }
}
