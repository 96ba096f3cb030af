// The sentences that name a puzzle, say why one is refused, and what an edit would cost.
import ./puzzle { Objection, max_goals, max_par, max_title }
import ./puzzle_link { Flaw }
import ./revision { Cost }
import ./wording

pub const searching = "Searching for par…"

pub fn heading(title: Str) -> Text {
  if title.is_empty() { "Untitled puzzle" } else { title }
}

pub fn describe_objection(objection: Objection) -> Text {
  match objection {
    :repeated_goal => "The same goal is there twice."
    :already_met => "The pattern already meets all the goals."
    :too_far => "There’s no way in {max_par} swaps or fewer."
  }
}

pub fn describe_flaw(flaw: Flaw) -> Text {
  match flaw {
    :repeated_part(name) => "The link has “{name}” more than once."
    :siteswap(fault) => wording.describe_fault(fault)
    :ceiling(lowest, highest) if lowest == highest =>
      "For this pattern, the ceiling must be {lowest}."
    :ceiling(lowest, highest) =>
      "The ceiling must be from {lowest}, which is the highest throw, up to {highest}."
    :unknown_goal(number) => "The link’s goal number {number} doesn’t exist."
    :goal_count(count) => "It has {count} goals, but a puzzle has from 1 to {max_goals}."
    :long_title => "A title can have {max_title} characters at most."
  }
}

pub fn describe_cost(cost: Cost) -> Text {
  match cost {
    :joins_rows(
      other, takes_its_swaps,
    ) => "You already have this puzzle as “{heading(other)}”. Saving makes them one row"
      + if takes_its_swaps { ", with that one’s swaps." } else { "." }
    :fewer_stars(had, left) =>
      "This changes what it takes to win, so your stars would go from {had} to {left}."
    :fewer_swaps(had, left) =>
      "Your swap number {left + 1} goes over this ceiling, so you’d keep {left} of {had}."
  }
}
