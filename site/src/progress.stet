// The player's best score and latest swaps in each act, which the browser keeps.
import json { Json }
import storage
import ./acts { Act, program, stars_for }
import ./solver { Swap }

// The keys are acts' ids.
data Scores { fewest_swaps: Map<Text, Int> = Map() }
Scores is Json

// These are saved apart from the scores, so that a route which can't be read costs no stars.
data Routes { by_act: Map<Text, List<Swap>> = Map() }
Routes is Json

live scores = storage.slot("steal-my-clubs.scores", Scores {})
live routes = storage.slot("steal-my-clubs.routes", Routes {})

pub live total_stars = program.sum(act => stars(act))

pub fn best(act: Act) -> Int? { @scores.value.fewest_swaps.get(act.id) }

pub fn stars(act: Act) -> Int { best(act).map(swaps => stars_for(swaps, act.par)) else 0 }

pub fn first_unsolved() -> Int? { program.find_where(act => best(act) is none) }

pub fn record(act: Act, swaps: Int) {
  @scores.change(it => it.fewest_swaps[act.id] = min(swaps, it.fewest_swaps.get(act.id) else swaps))
}

// The swaps that were on the act's chart when the player left it.
pub fn route(act: Act) -> List<Swap> { @routes.value.by_act.get(act.id) else [] }

pub fn keep_route(act: Act, swaps: [Swap]) {
  if swaps != route(act) { @routes.change(it => it.by_act[act.id] = copy swaps) }
}
