// The player's best scores, which the browser keeps.
import json { Json }
import storage
import ./acts { Act, program }

// The keys are acts' ids.
data Scores { fewest_swaps: Map<Text, Int> = Map() }
Scores is Json

live scores = storage.slot("steal-my-clubs.scores", Scores {})

pub live total_stars = program.sum(act => stars(act))

pub fn best(act: Act) -> Int? { @scores.value.fewest_swaps.get(act.id) }

pub fn stars(act: Act) -> Int { best(act).map(swaps => act.stars_for(swaps)) else 0 }

pub fn first_unsolved() -> Int? { program.find_where(act => best(act) is none) }

pub fn record(act: Act, swaps: Int) {
  @scores.change(it => it.fewest_swaps[act.id] = min(swaps, it.fewest_swaps.get(act.id) else swaps))
}
