// The player's best scores and latest swaps, which the browser keeps.
import json { Json }
import storage
import ./acts { Act, program, stars_for }
import ./puzzle_link { Link, id_of }
import ./revision { Cost, Revision }
import ./shelf { Entry, Shelf }
import ./solver { Swap }

// The keys are acts' ids.
data Scores { fewest_swaps: Map<Text, Int> = Map() }
Scores is Json

// These are saved apart from the scores, so that a route which can't be read costs no stars.
data Routes { by_act: Map<Text, List<Swap>> = Map() }
Routes is Json

live scores = storage.slot("steal-my-clubs.scores", Scores {})
live routes = storage.slot("steal-my-clubs.routes", Routes {})

// Puzzles are saved apart from the acts, so one that copies an act shares nothing with it.
live shelf = storage.slot("steal-my-clubs.puzzles", Shelf())

pub live puzzles = @shelf.value.entries
pub live total_stars = program.sum(act => stars(act))

pub fn best(act: Act) -> Int? { @scores.value.fewest_swaps.get(act.id) }

pub fn stars(act: Act) -> Int { best(act).map(swaps => stars_for(swaps, act.par)) else 0 }

pub fn first_unsolved() -> Int? { program.find_where(act => best(act) is none) }

pub fn record(act: Act, swaps: Int) {
  @scores.change(it => it.fewest_swaps[act.id] = min(swaps, it.fewest_swaps.get(act.id) else swaps))
}

// The swaps that were on the act's chart when the player left it.
pub fn route(act: Act) -> List<Swap> { @routes.value.by_act.get(act.id) else [] }

pub fn keep_route(act: Act, swaps: [Swap]) {
  if swaps != route(act) { @routes.change(it => it.by_act[act.id] = copy swaps) }
}

pub fn entry(link: Link) -> Entry? { @puzzles.get(id_of(link.draft)) }

pub fn titled(link: Link) -> Link { @shelf.value.titled(link) }

// A listed puzzle takes the title of the link that was last opened, unless it has a saved one.
pub fn open_puzzle(link: Link, par: Int) {
  if entry(link) is none { return }
  @shelf.change(it => it.note_opening(id_of(link.draft), link.query(), par))
}

// `is_swap` is false if the route came from Undo, Redo or Start over, or was already kept.
pub fn keep_puzzle(link: Link, par: Int, route: [Swap], is_swap: Bool, is_won: Bool) {
  if not is_swap and entry(link) is none { return }
  id = id_of(link.draft)
  @shelf.change(it => {
    if is_swap { it.note_swap(id, link.query(), par) }
    it.keep_route(id, route, is_won)
  })
}

pub fn set_puzzle(link: Link) {
  if entry(link) is none { return }
  @shelf.change(it => it.note_setting(id_of(link.draft), link.title))
}

pub fn costs_of(revision: Revision) -> List<Cost> { revision.costs(@shelf.value) }

pub fn revise_puzzle(revision: Revision) { @shelf.change(it => revision.apply(edit it)) }

pub fn remove_puzzle(id: Str) { @shelf.change(it => it.remove(id)) }
