// The sentences that describe throws and swaps.
import ./attempt { Attempt, News }
import ./circuits { share_circuit }
import ./hands { Slot, beat_of, hand_of, juggler_of }
import ./notation
import ./pattern { Pattern, Refusal }

pub fn slot_label(slot: Slot) -> Text { "{juggler_of(slot).title}, beat {beat_of(slot) + 1}" }

fn throw_name(slot: Slot) -> Text {
  "{juggler_of(slot).title}’s throw on beat {beat_of(slot) + 1}"
}

pub fn describe_throw(pattern: Pattern, slot: Slot) -> Text {
  next = pattern.next(slot)
  lap = if next == pattern.landings[slot] { "" } else { " of the next lap" }
  "{throw_name(slot)} lands in {hand_of(next).title()} on beat {beat_of(next) + 1}{lap}."
}

// The line under the chart. `pointed` is the throw that has the pointer or the focus.
pub fn commentary(attempt: Attempt, pointed: Slot?) -> Text {
  pattern = attempt.pattern()
  match (attempt.picked, pointed, attempt.news) {
    (some(first), some(second), _) if first != second => describe_swap(pattern, first, second)
    (_, _, some(news)) => describe_news(pattern, news)
    (some(first), _, none) => "{describe_throw(pattern, first)} Now pick a ringed throw."
    (none, _, none) => "Pick two throws to swap where and when they land."
  }
}

fn describe_swap(pattern: Pattern, a: Slot, b: Slot) -> Text {
  swapped = pattern.swapped(a, b) catch refusal { return describe_refusal(pattern, refusal) }
  effect = if share_circuit(pattern, a, b) { "Splits a circuit" } else { "Joins two circuits" }
  "{effect}: {describe_change(pattern, swapped, a)}, and {describe_change(pattern, swapped, b)}."
}

fn describe_change(before: Pattern, after: Pattern, slot: Slot) -> Text {
  (was, becomes) = (notation.of_throw(before, slot), notation.of_throw(after, slot))
  "{juggler_of(slot).title}’s {was} becomes a {becomes}"
}

fn describe_news(pattern: Pattern, news: News) -> Text {
  match news {
    :split => "That split one circuit in two."
    :joined => "That joined two circuits into one."
    :hint((a, b), to_go) =>
      "Swap {throw_name(a)} with {throw_name(b)}. You’re {to_go.with_noun("swap", "swaps")} away."
    :strayed(limit) =>
      "It’s more than {limit.with_noun("swap", "swaps")} from here, so starting over is shorter."
    :refused(refusal) => describe_refusal(pattern, refusal)
  }
}

fn describe_refusal(pattern: Pattern, refusal: Refusal) -> Text {
  match refusal {
    :same_throw => "No swap: it takes two different throws."
    :too_early(slot) => "No swap: {throw_name(slot)} wouldn’t land after it leaves."
    :too_high(slot, height) =>
      "No swap: {throw_name(slot)} would be {height} high, and the ceiling is {pattern.ceiling}."
  }
}
