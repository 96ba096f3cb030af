// Drawing a new puzzle at random.
import random { Rng }
import ./acts { program }
import ./classics { Classic }
import ./goal_kinds { Kind }
import ./goals { Goal, Prize }
import ./hands { hand_of }
import ./pattern { Pattern }
import ./puzzle { Draft, Goals, Puzzle }
import ./puzzle_link { id_of }
import ./solver { solve }

pub table Level | title: Str | par: Size {
  easy          | "Easy"     | 2
  medium        | "Medium"   | 3
  hard          | "Hard"     | 4
}

// The level that a puzzle's applause offers.
pub table level_after(par: Int) -> Level {
  4    => :hard
  3    => :medium
  else => :easy
}

const act_ids: List<Text> = program.map(act => id_of(Draft { start: act.start, goals: act.goals }))

// A count of circuits is the easiest goal to make hard. If each try drew its own kinds, nine deals
// in ten would ask for one.
const tries_for_kinds = 1000

// `listed` has the ids of the player's puzzles. This can take seconds.
pub fn deal(level: Level, listed: [Text], seed: Int) -> Puzzle {
  claim result.par == level.par and is_dealable(result.draft)
  claim not act_ids.has(id_of(result.draft)) and not listed.has(id_of(result.draft))
  claim not result.draft.goals.has(:reaches(:gold, :ada_right))
  claim not result.draft.goals.has(:reaches(:ruby, :bo_right))

  var rng = random.new(seed)
  loop {
    kinds = rng.sample(Kind.all, 2 + rng.below(2))
    for _ in 0..tries_for_kinds {
      draft = propose(kinds, level.par, edit rng) else continue
      id = id_of(draft)
      if not is_dealable(draft) or act_ids.has(id) or listed.has(id) { continue }

      // Most proposals are too easy, which is quick to find out.
      if solve(draft.start, draft.goals, level.par - 1) is not none { continue }
      if draft.judge() is :accepted(puzzle) and puzzle.par == level.par { return puzzle }
    }
  }
}

fn is_dealable(draft: Draft) -> Bool {
  goals = draft.goals
  goals.size >= 2
    and goals.any(goal => names_a_prize(goal))
    and not goals.any(goal => is_met_on_setting_off(goal))
    and not goals.any(goal => goals.any(other => plainly_implies(goal, other)))
}

fn names_a_prize(goal: Goal) -> Bool {
  goal is not :every_club_tours | :circuit_count(_) | :pass_count(_)
}

// No swap can fail such a goal.
fn is_met_on_setting_off(goal: Goal) -> Bool {
  goal is :reaches(prize, hand) and hand == hand_of(prize.start)
}

// A goal that comes free with another would only be padding.
fn plainly_implies(goal: Goal, other: Goal) -> Bool {
  match (goal, other) {
    (:every_club_tours, :tours(_) | :reaches(_, _)) => true
    (:tours(a), :reaches(b, _)) => a == b
    (:circuit_count(1), :every_club_tours | :tours(_) | :reaches(_, _)) => true
    else => false
  }
}

// The goals are read off a pattern that's a few swaps from a classic, so no search for them is in
// vain. Those are the slow ones.
fn propose(kinds: [Kind], swaps: Size, edit rng: Rng) -> Draft? {
  free = (try rng.choice(Classic.all)).pattern()
  start = try free.lowered_to(rng.between(free.highest_throw(), free.ceiling))
  target = shuffled(start, swaps, edit rng)

  var goals = List<Goal>()
  for kind in kinds {
    met = kind.goals(try rng.choice(Prize.all)).filter(goal => goal.is_met(target))
    goals.push(try rng.choice(met))
  }

  Draft { start, goals: try Goals.of(goals) }
}

fn shuffled(start: Pattern, swaps: Size, edit rng: Rng) -> Pattern {
  var pattern = start, made = 0
  while made < swaps {
    pattern = pattern.swapped(rng.below(start.size()), rng.below(start.size())) catch _ { continue }
    made += 1
  }

  pattern
}
