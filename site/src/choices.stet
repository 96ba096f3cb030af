// What's been chosen in the form that sets or edits a puzzle.
import ./goal_kinds { Kind }
import ./goals { Goal, Prize }
import ./pattern { Pattern }
import ./puzzle { Draft, Goals, Title, title_of }
import ./puzzle_link { Link }
import ./siteswap { unrestricted }

// `detail` is a position among the kind's goals.
pub data GoalChoice { kind: Kind, prize: Prize = :gold, detail: Int = 0 }

pub fn GoalChoice.goal(self) -> Goal { @kind.goals(@prize)[@detail] }

fn GoalChoice.of(goal: Goal) -> GoalChoice {
  for kind in Kind.all {
    for prize in Prize.all {
      if kind.goals(prize).find(goal) is some(detail) { return GoalChoice { kind, prize, detail } }
    }
  }

  panic("that goal can't be set")
}

// `pattern` has the highest ceiling that can be chosen.
pub data Choices { pattern: Pattern, goals: List<GoalChoice>, ceiling: Int, typed_title: Text }

pub fn Choices.new(link: Link) -> Choices {
  Choices {
    pattern: unrestricted(link.draft.start),
    goals: link.draft.goals.map(goal => GoalChoice.of(goal)),
    ceiling: link.draft.start.ceiling,
    typed_title: link.title,
  }
}

pub fn Choices.draft(self) -> Draft {
  Draft {
    start: @pattern.lowered_to(@ceiling) else panic("that ceiling isn't on offer"),
    goals: Goals.of(@goals.map(choice => choice.goal())) else panic("a goal too many or too few"),
  }
}

// This is none if what's been typed is too long.
pub fn Choices.title(self) -> Title? { title_of(@typed_title) }

pub fn Choices.add_goal(edit self) {
  unused = Kind.all.first_where(kind => not @goals.any(choice => choice.kind == kind))
  @goals.push(GoalChoice { kind: unused else panic("every kind is in use") })
}
