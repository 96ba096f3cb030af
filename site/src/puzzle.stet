// A puzzle that someone sets, and the search that gives it a par or refuses it.
import unicode
import ./goals { Goal, are_met }
import ./pattern { Pattern }
import ./solver { Swap, solve, takes_more_than, wins }

pub const max_goals = 3
pub const max_par = 4
pub const max_title = 40

pub type Goals = List<Goal> where 1 <= it.size <= max_goals

// An untitled puzzle's is empty.
pub type Title = Text where title_length(it) <= max_title

// Characters are counted as a reader sees them, so that a title has as much room in any language.
pub fn title_length(text: Str) -> Int { unicode.grapheme_count(text) }

pub fn title_of(text: Str) -> Title? { Title.of(unicode.trim(text)) }

// What a setter chooses, apart from the title. The ceiling is the start's.
pub data Draft { start: Pattern, goals: Goals }

// Only `judge` makes one, so however a draft came to the page, it's never played for a false par.
pub type Puzzle { pub readonly draft: Draft, pub readonly par: Size }
  claim 1 <= @par <= 4
  claim any route: List<Swap> {
    route.size == @par and wins(@draft.start, @draft.goals, route)
  }
  claim takes_more_than(@draft.start, @draft.goals, @par - 1)

pub type Objection = repeated_goal | already_met | too_far
pub type Verdict = accepted(Puzzle) | refused(Objection)

// This can take seconds.
pub fn Draft.judge(self) -> Verdict {
  spec has_repeat = any later in 0..@goals.size {
    any earlier in 0..later { @goals[earlier] == @goals[later] }
  }

  spec is_met = every goal in @goals { goal.is_seen_in(@start) }

  // An objection is true, and none that comes before it applies.
  claim match result {
    :refused(:repeated_goal) => has_repeat
    :refused(:already_met) => not has_repeat and is_met
    :refused(:too_far) => not has_repeat and not is_met and takes_more_than(@start, @goals, 4)
    :accepted(puzzle) => not has_repeat and not is_met and puzzle.draft == self
  }

  for later, goal in @goals {
    if @goals[..later].has(goal) { return :refused(:repeated_goal) }
  }

  if are_met(@goals, @start) { return :refused(:already_met) }
  route = solve(@start, @goals, max_par) else return :refused(:too_far)
  :accepted(Puzzle { draft: self, par: route.size })
}
