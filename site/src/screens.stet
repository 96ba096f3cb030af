// Going to a screen, and starting one afresh.
import router
import ./puzzle { Draft, Puzzle, Title, Verdict }
import ./puzzle_link { Link, id_of }
import ./revision { Revision }

pub live shown_query = router.shown_url().cut('#').0.cut('?').1 else ""

// Free play and puzzles have this in their keys, so they can be made anew at the same address.
pub var fresh_starts = 0

// This applies to whichever screen has the address once the present event is over.
pub fn start_afresh() { @fresh_starts += 1 }

// The puzzle that was last set, dealt or edited, which needs no second search.
var last_judged: Puzzle? = none

pub fn known_verdict(draft: Draft) -> Verdict? {
  if @last_judged is some(puzzle) and puzzle.draft == draft { :accepted(puzzle) } else { none }
}

pub fn play(puzzle: Puzzle, title: Title) {
  @last_judged = puzzle
  router.push(Link { draft: puzzle.draft, title }.address())
}

pub fn play_revised(revision: Revision) {
  @last_judged = revision.after

  // An edit can change a puzzle's swaps and not its address.
  start_afresh()

  // Back shouldn't lead to the puzzle that was just edited, as it was before.
  ids = [id_of(revision.before), id_of(revision.after.draft)]
  if puzzle_link.read(@shown_query) is :accepted(shown) and ids.has(id_of(shown.draft)) {
    router.replace(revision.link().address())
  } else {
    router.push(revision.link().address())
  }
}
