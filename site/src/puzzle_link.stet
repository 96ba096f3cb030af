// Puzzles in an address. README.md gives the form.
import url { Param }
import ./goal_kinds { settable_goals }
import ./goals { Goal }
import ./notation
import ./puzzle { Draft, Goals, Title, title_of }
import ./siteswap { Fault }

// What's wrong with a link, short of what it takes a search to find. Goals count from 1.
pub type Flaw =
  | repeated_part(name: Text)
  | siteswap(Fault)
  | ceiling(lowest: Int, highest: Int)
  | unknown_goal(number: Int)
  | goal_count(count: Size)
  | long_title

pub data Link { draft: Draft, title: Title }
pub type Reading = accepted(Link) | refused(Flaw)

const needed_parts: List<Text> = ["puzzle", "goals", "ceiling"]

// One part is enough, so that a link which has lost the others is refused.
pub fn is_meant(query: Str) -> Bool {
  url.parse_query(query).any(param => needed_parts.has(param.name))
}

pub fn read(query: Str) -> Reading {
  :accepted(parse(query) catch flaw { return :refused(flaw) })
}

fn parse(query: Str) -> Link fails Flaw {
  params = url.parse_query(query)
  (throws, codes) = (part_of(params, "puzzle"), part_of(params, "goals"))
  (title, ceiling) = (part_of(params, "title"), part_of(params, "ceiling"))

  pattern = match notation.read(throws) {
    :accepted(found) => found
    :refused(fault) => fail Flaw.siteswap(fault)
  }

  misfit = Flaw.ceiling(pattern.highest_throw(), pattern.ceiling)
  start = pattern.lowered_to(ceiling.to_int() else fail misfit) else fail misfit
  Link {
    draft: Draft { start, goals: parse_goals(codes) },
    title: title_of(title) else fail Flaw.long_title,
  }
}

// A part that's left out is empty.
fn part_of(params: [Param], name: Str) -> Text fails Flaw {
  found = params.filter(param => param.name == name)
  if found.size > 1 { fail Flaw.repeated_part(name) }
  found.first()?.value else ""
}

fn parse_goals(codes: Str) -> Goals fails Flaw {
  if codes.is_empty() { fail Flaw.goal_count(0) }
  var found = List<Goal>()
  for code in codes.split('_') {
    goal = settable_goals.first_where(candidate => code_of(candidate) == code)
    found.push(goal else fail Flaw.unknown_goal(found.size + 1))
  }

  Goals.of(found) else fail Flaw.goal_count(found.size)
}

// The ceiling is last, so that a link which has been cut short can't be another puzzle's.
pub fn Link.query(self) -> Text {
  var query = ""
  url.add_param(edit query, "puzzle", notation.for_link(@draft.start))
  url.add_param(edit query, "goals", @draft.goals.map(goal => code_of(goal)).join("_"))
  if not @title.is_empty() { url.add_param(edit query, "title", @title) }
  url.add_param(edit query, "ceiling", "{@draft.start.ceiling}")
  query
}

pub fn Link.address(self) -> Href {
  Href.on_this_site("/?{@query()}") else panic("a query wasn't escaped")
}

// Two puzzles are the same just when they have the same id. Saved puzzles are found by it.
pub fn id_of(draft: Draft) -> Text {
  codes = draft.goals.map(goal => code_of(goal)).sorted()
  "{notation.for_link(draft.start)} {draft.start.ceiling} {codes.join(" ")}"
}

// These are in links that have been sent, and in saved puzzles, so they can't change.
fn code_of(goal: Goal) -> Text {
  match goal {
    :reaches(prize, hand) => "{prize.name}-reaches-{hand.juggler.name}-{hand.side.name}"
    :tours(prize) => "{prize.name}-tours"
    :avoids(prize, side) => "{prize.name}-avoids-{side.name}"
    :stays_home(prize) => "{prize.name}-home"
    :always_passed(prize) => "{prize.name}-passed"
    :stolen(prize, times) => "{prize.name}-stolen-{times}"
    :prizes_apart => "apart"
    :every_club_tours => "all-tour"
    :circuit_count(count) => "circuits-{count}"
    :pass_count(count) => "passes-{count}"
  }
}
