// One puzzle.
import icons { Icon }
import ./acts { Act, program }
import ./applause { Applause }
import ./attempt { Attempt }
import ./goal_wording
import ./goals { Goal, are_met }
import ./pattern { Pattern }
import ./progress
import ./theater { Theater }

pub view ActScreen(index: Int, on.finale) {
  live act = program[index]
  var attempt = Attempt.resumed(program[index].start, progress.route(program[index]))
  live is_solved = are_met(@act.goals, @attempt.pattern())

  task keep_route {
    restart on @attempt.route()

    progress.keep_route(@act, @attempt.route())
  }

  task keep_score {
    run while @is_solved
    restart on @attempt.swaps()

    progress.record(@act, @attempt.swaps())
  }

  <title>"{@act.title} · Steal My Clubs"</title>
  <Theater attempt={edit @attempt}>
    view brief() {
      <hgroup>
        <p class="eyebrow">"Act {index + 1} of {program.size}"</p>
        <h1>{@act.title}</h1>
        <p>{@act.story}</p>
      </hgroup>
      <ul class="goals">
        for i, goal in @act.goals key i { <GoalRow goal={goal} pattern={@attempt.pattern()}/> }
      </ul>
      <p class="score">
        <strong>{@attempt.swaps().with_noun("swap", "swaps")}</strong>" · par {@act.par}"
        if progress.best(@act) is some(best) { " · your best {best}" }
      </p>
      <p class="tip">{@act.tip}</p>
    }
    view tools() {
      <button class="ghost" disabled={@is_solved} on.click={@attempt.hint(@act.goals, @act.par)}>
        <Icon name={icons.lightbulb}/>"Hint"
      </button>
    }
    if @is_solved {
      <Applause act={@act} swaps={@attempt.swaps()}>
        if program.get(index + 1) is some(next) {
          <a class="button primary small" href="/?act={next.id}">"Next act"</a>
        } else {
          <button class="primary small" on.click={on.finale()}>"Count your stars"</button>
        }
      </Applause>
    }
  </Theater>
}

view GoalRow(goal: Goal, pattern: Pattern) {
  live is_met = goal.is_met(pattern)

  <li class="goal" class.met={@is_met}>
    <span class="mark" role="img" aria-label={if @is_met { "Met" } else { "Not met" }}>
      <Icon name={if @is_met { icons.circle_check } else { icons.circle_dashed }}/>
    </span>
    <div>
      <strong>{goal_wording.demand(goal)}</strong>
      <small>{goal_wording.standing(goal, pattern)}</small>
    </div>
  </li>
}
