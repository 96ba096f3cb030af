import ./classics { Classic }
import ./goals { Goal }
import ./plain { Plain }
import ./puzzle { Goals }
import ./solver { Swap, solve }

const hot_gold = Goal.always_passed(:gold)
const ruby_home = Goal.stays_home(:ruby)

// These win `hot_gold` on Four-count, and make no throw over a 3.
const three_passes: List<Swap> = [(2, 3), (4, 5), (6, 7)]

fn four_count(ceiling: Int, goals: Goals) -> Puzzle {
  :accepted(puzzle) = Draft { start: Classic.four_count.under(ceiling), goals }.judge()
    else panic("that puzzle has no par")
  puzzle
}

fn list(edit shelf: Shelf, puzzle: Puzzle, best: Int?, route: List<Swap>) {
  query = Link { draft: puzzle.draft, title: "Old" }.query()
  (id, turn) = (id_of(puzzle.draft), shelf.entries.size)
  shelf.replace(id, id, Entry { query, par: puzzle.par, turn, best, route, saved_title: "Old" })
}

// The only row that's left, which has to be the edited puzzle's.
fn save(take shelf: Shelf, before: Puzzle, after: Puzzle) -> Entry {
  revision = Revision { before: before.draft, after, title: "New" }
  revision.apply(edit shelf)
  expect shelf.entries.keys() == [id_of(after.draft)]
  entry = shelf.entries.values()[0]
  expect entry.par == after.par and puzzle_link.read(entry.query) == :accepted(revision.link())
  expect entry.link() == revision.link()
  entry
}

fn kept(before: Puzzle, best: Int?, route: List<Swap>, after: Puzzle) -> (Int?, List<Swap>) {
  var shelf = Shelf()
  list(edit shelf, before, best, route)
  entry = save(shelf, before, after)
  (entry.best, entry.route)
}

test "the same goals in another order keep the best and the swaps" {
  (before, after) = (four_count(4, [hot_gold, ruby_home]), four_count(4, [ruby_home, hot_gold]))
  expect kept(before, 5, [(2, 4)], after) == (some(5), [(2, 4)])
}

test "a best outlasts a higher ceiling or a goal less, but not the reverse" {
  easier = four_count(4, [hot_gold])
  harder = each(four_count(3, [hot_gold]), four_count(4, [hot_gold, ruby_home]))
  expect kept(harder, 3, [(2, 3)], easier) == (some(3), [(2, 3)])
  expect kept(easier, 2, [(2, 3)], harder) == (none, [(2, 3)])
}

test "kept swaps that win the edited puzzle are its best" {
  expect kept(four_count(4, [hot_gold]), 2, three_passes, four_count(3, [hot_gold]))
    == (some(3), three_passes)
}

test "swaps are kept up to the first that's over the ceiling" {
  expect kept(four_count(4, [hot_gold]), none, [(2, 3), (3, 5), (6, 7)], four_count(3, [hot_gold]))
    == (none, [(2, 3)])
}

test "two rows for one puzzle become one, with the better best and the other's swaps if any" {
  (before, after) = (four_count(3, [hot_gold]), four_count(4, [hot_gold]))
  (own_best, other_best, best) =
    each<(Int?, Int?, Int?)>((3, 2, 2), (3, 4, 3), (none, 4, 4), (3, none, 3), (none, none, none))
  has_swaps = each(true, false)
  var shelf = Shelf()
  list(edit shelf, before, own_best, [(2, 3)])
  list(edit shelf, after, other_best, if has_swaps { [(2, 4)] } else { [] })
  entry = save(shelf, before, after)
  expect entry.turn == 0 and entry.best == best
  expect entry.route == if has_swaps { [(2, 4)] } else { [(2, 3)] }
}

test "a row that has gone is listed afresh" {
  entry = save(Shelf(), four_count(each(3, 4), [hot_gold]), four_count(4, [hot_gold]))
  expect entry.best is none and entry.route.is_empty()
}

test "no edit beats par, or keeps other swaps than the plain model could make" {
  set_time_limit(120s)
  puzzles = [
    four_count(3, [hot_gold]),
    four_count(4, [hot_gold]),
    four_count(4, [ruby_home]),
    four_count(4, [ruby_home, hot_gold]),
    four_count(4, [:circuit_count(5)]),
    four_count(4, [:pass_count(4)]),
  ]
  for before in puzzles {
    route = solve(before.draft.start, before.draft.goals, before.par) else panic("it has a par")
    for after in puzzles {
      var plain = Plain.of(after.draft.start), legal = List<Swap>()
      for (a, b) in route {
        plain = plain.swapped(a, b) else break
        legal.push((a, b))
      }

      (best, swaps) = kept(before, before.par, route, after)
      expect swaps == legal and (best else after.par) >= after.par
    }
  }
}
