// An edit to a listed puzzle, and what becomes of that puzzle's best and swaps.
import ./attempt { Attempt }
import ./endless { leads_a_circuit, turn_after }
import ./goals { Goal, are_met }
import ./hands { Slot }
import ./pattern { Pattern }
import ./puzzle { Draft, Puzzle, Title }
import ./puzzle_link { Link, id_of }
import ./shelf { Entry, Shelf, is_no_worse }
import ./solver { Swap, wins, wins_where_it_ends }

part proofs/revision

pub data Revision { before: Draft, after: Puzzle, title: Title }

pub fn Revision.link(self) -> Link { Link { draft: @after.draft, title: @title } }

pub fn Revision.apply(self, edit shelf: Shelf) {
  spec from = id_of(@before)
  spec to = id_of(@after.draft)
  spec row = old shelf.entries.get(from)
  spec twin = old shelf.entries.get(to)
  spec is_easier = @before.start.landings == @after.draft.start.landings
    and @before.start.ceiling <= @after.draft.start.ceiling
    and not any goal in @after.draft.goals { not @before.goals.has(goal) }

  // The edited puzzle takes the row's place, and no other puzzle is touched.
  claim shelf.entries.get(to) is some(saved)
    and saved.query == @link().query()
    and saved.saved_title == @title
    and saved.par == @after.par
    and if row is some(listed) { saved.turn == listed.turn }
  claim from == to or not shelf.entries.has(from)
  claim every other: Text {
    other == from or other == to or shelf.entries.get(other) == old shelf.entries.get(other)
  }

  // Touching up costs nothing, and nor does making it easier cost the best.
  claim if row is some(listed) and shelf.entries.get(to) is some(saved) {
    (from != to or (saved.best == listed.best and saved.route == listed.route))
      and (not is_easier or is_no_worse(saved.best, listed.best))
  }

  // No edit makes up a score, or beats par.
  claim if is_earned(row?.best, @before) and is_earned(twin?.best, @after.draft) {
    shelf.entries.get(to) is some(saved)
      and is_earned(saved.best, @after.draft)
      and (saved.best else @after.par) >= @after.par
  }

  (id, new_id, query) = (id_of(@before), id_of(@after.draft), @link().query())

  // Another tab may have removed the row, which is no reason to lose the edit.
  if not shelf.entries.has(id) { shelf.put_first(id, query, @after.par) }
  shelf.save_title(id, @title)
  if id == new_id { return shelf.keep_link(id, query, @after.par) }

  entry = shelf.entries.get(id) else panic("the row wasn't listed")
  shelf.replace(id, new_id, Entry { ..@carry_over(entry), query, par: @after.par })
}

// What the player is told before saving.
pub type Cost =
  | joins_rows(other: Title, takes_its_swaps: Bool)
  | fewer_stars(had: Int, left: Int)
  | fewer_swaps(had: Size, left: Size)

pub fn Revision.costs(self, shelf: Shelf) -> List<Cost> {
  (id, new_id) = (id_of(@before), id_of(@after.draft))
  had = shelf.entries.get(id) else return []
  var trial = shelf
  @apply(edit trial)
  left = trial.entries.get(new_id) else panic("the edit wasn't listed")

  var costs = List<Cost>(), takes_its_swaps = false
  if id != new_id and shelf.entries.get(new_id) is some(twin) and twin.link() is some(link) {
    takes_its_swaps = not twin.route.is_empty()
    costs.push(:joins_rows(link.title, takes_its_swaps))
  }

  if left.stars() < had.stars() { costs.push(:fewer_stars(had.stars(), left.stars())) }
  if left.route.size < had.route.size and not takes_its_swaps {
    costs.push(:fewer_swaps(had.route.size, left.route.size))
  }

  costs
}

// Keeps as much of the best and the swaps as is true of the edited puzzle.
fn Revision.carry_over(self, entry: Entry) -> Entry {
  claim if is_earned(entry.best, @before) { is_earned(result.best, @after.draft) }
  claim if is_no_harder(@after.draft, @before) { is_no_worse(result.best, entry.best) }
  claim result.turn == entry.turn and result.saved_title == entry.saved_title

  attempt = Attempt.resumed(@after.draft.start, entry.route)
  proof easier_keeps_a_best(@before, @after.draft, entry.best)
  proof wins_where_it_ends(@after.draft.start, @after.draft.goals, attempt.route())
  var best = if is_no_harder(@after.draft, @before) { entry.best } else { none }
  if are_met(@after.draft.goals, attempt.pattern()) {
    best = min(attempt.swaps(), best else attempt.swaps())
  }

  Entry { ..entry, best, route: attempt.route() }
}

// The swaps behind a best aren't kept, so it only stands if any that won before would still win.
fn is_no_harder(after: Draft, before: Draft) -> Bool {
  after.start.landings == before.start.landings
    and after.start.ceiling >= before.start.ceiling
    and after.goals.all(goal => before.goals.has(goal))
}

// Whether the puzzle can really be won in that many swaps.
spec fn is_earned(best: Int?, draft: Draft) -> Bool {
  if best is some(swaps) {
    any route: List<Swap> {
      route.size == swaps and wins(draft.start, draft.goals, route)
    }
  }
}
