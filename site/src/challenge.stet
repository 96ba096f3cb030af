// Playing for goals, against a par. Acts and puzzles both do.
import icons { Icon }
import ./applause { Applause }
import ./attempt { Attempt }
import ./background
import ./goal_wording
import ./goals { Goal, are_met }
import ./pattern { Pattern }
import ./performance { Performance }
import ./solver { solve }
import ./theater { Theater }

// `encore` goes in the applause, and the children go beside Hint.
pub view Challenge(
  edit attempt: Attempt,
  goals: List<Goal>,
  par: Size,
  best: Int?,
  heading: view(),
  encore: view(),
  children: view(),
  tip: Str = "",
) {
  live is_solved = are_met(goals, @attempt.pattern())

  task find_hint {
    run while @attempt.news is :searching

    (pattern, wanted, limit) = (@attempt.pattern(), goals, par)
    route = await background.run(() => solve(pattern, wanted, limit))
    @attempt.give_hint(route, par)
  }

  <Performance>
    <Theater attempt={edit @attempt}>
      view brief() {
        heading()
        <ul class="goals">
          for i, goal in goals key i { <GoalRow goal={goal} pattern={@attempt.pattern()}/> }
        </ul>
        <p class="score">
          <strong>{@attempt.swaps().with_noun("swap", "swaps")}</strong>" · par {par}"
          if best is some(fewest) { " · your best {fewest}" }
        </p>
        if not tip.is_empty() { <p class="tip">{tip}</p> }
      }
      view tools() {
        children()
        <button class="ghost" disabled={@is_solved} on.click={@attempt.ask_for_hint()}>
          <Icon name={icons.lightbulb}/>"Hint"
        </button>
      }
      if @is_solved {
        <Applause par={par} swaps={@attempt.swaps()}>encore()</Applause>
      }
    </Theater>
  </Performance>
}

view GoalRow(goal: Goal, pattern: Pattern) {
  live is_met = goal.is_met(pattern)

  <li class="goal" class.met={@is_met}>
    <span class="mark" role="img" aria-label={if @is_met { "Met" } else { "Not met" }}>
      <Icon name={if @is_met { icons.circle_check } else { icons.circle_dashed }}/>
    </span>
    <div>
      <strong>{goal_wording.demand(goal)}</strong>
      <small>{goal_wording.standing(goal, pattern)}</small>
    </div>
  </li>
}
