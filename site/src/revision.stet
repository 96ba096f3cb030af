// An edit to a listed puzzle, and what becomes of that puzzle's best and swaps.
import ./attempt { Attempt }
import ./goals { are_met }
import ./puzzle { Draft, Puzzle, Title }
import ./puzzle_link { Link, id_of }
import ./shelf { Entry, Shelf }

pub data Revision { before: Draft, after: Puzzle, title: Title }

pub fn Revision.link(self) -> Link { Link { draft: @after.draft, title: @title } }

pub fn Revision.apply(self, edit shelf: Shelf) {
  (id, new_id, query) = (id_of(@before), id_of(@after.draft), @link().query())

  // Another tab may have removed the row, which is no reason to lose the edit.
  if not shelf.entries.has(id) { shelf.note_swap(id, query, @after.par) }
  if id == new_id { return shelf.note_opening(id, query, @after.par) }

  entry = shelf.entries.get(id) else panic("the row wasn't listed")
  shelf.replace(id, new_id, Entry { ..@carry_over(entry), query, par: @after.par })
}

// What the player is told before saving.
pub type Cost =
  | joins_rows(other: Title, takes_its_swaps: Bool)
  | fewer_stars(had: Int, left: Int)
  | fewer_swaps(had: Size, left: Size)

pub fn Revision.costs(self, shelf: Shelf) -> List<Cost> {
  (id, new_id) = (id_of(@before), id_of(@after.draft))
  had = shelf.entries.get(id) else return []
  var trial = shelf
  @apply(edit trial)
  left = trial.entries.get(new_id) else panic("the edit wasn't listed")

  var costs = List<Cost>(), takes_its_swaps = false
  if id != new_id
      and shelf.entries.get(new_id) is some(twin)
      and puzzle_link.read(twin.query) is :accepted(link) {
    takes_its_swaps = not twin.route.is_empty()
    costs.push(:joins_rows(link.title, takes_its_swaps))
  }

  if left.stars() < had.stars() { costs.push(:fewer_stars(had.stars(), left.stars())) }
  if left.route.size < had.route.size and not takes_its_swaps {
    costs.push(:fewer_swaps(had.route.size, left.route.size))
  }

  costs
}

// Keeps as much of the best and the swaps as is true of the edited puzzle.
fn Revision.carry_over(self, entry: Entry) -> Entry {
  attempt = Attempt.resumed(@after.draft.start, entry.route)
  var best = if is_no_harder(@after.draft, @before) { entry.best } else { none }
  if are_met(@after.draft.goals, attempt.pattern()) {
    best = min(attempt.swaps(), best else attempt.swaps())
  }

  Entry { ..entry, best, route: attempt.route() }
}

// The swaps behind a best aren't kept, so it only stands if any that won before would still win.
fn is_no_harder(after: Draft, before: Draft) -> Bool {
  after.start.landings == before.start.landings
    and after.start.ceiling >= before.start.ceiling
    and after.goals.all(goal => before.goals.has(goal))
}
