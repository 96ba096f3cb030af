// The fields in which a puzzle's goals, ceiling and title are chosen.
import icons { Icon }
import ./choices { Choices, GoalChoice }
import ./goal_kinds { Kind }
import ./goal_wording
import ./goals { Prize }
import ./puzzle { max_goals }
import ./puzzle_wording

pub view GoalList(edit choices: Choices) {
  fn add_goal() {
    @choices.add_goal()
    Window.focus("goal-{@choices.goals.size}")
  }

  fn remove_goal(index: Int) {
    _ = @choices.goals.remove(index)
    Window.focus("goal-{min(index + 1, @choices.goals.size)}")
  }

  for index, _ in @choices.goals key index {
    <GoalFields
      choice={edit @choices.goals[index]}
      number={index + 1}
      can_remove={@choices.goals.size > 1}
      on.remove={remove_goal(index)}
    />
  }
  if @choices.goals.size < max_goals {
    <button type="button" class="ghost small add" on.click={add_goal()}>
      <Icon name={icons.plus}/>"Add a goal"
    </button>
  }
}

view GoalFields(edit choice: GoalChoice, number: Int, can_remove: Bool, on.remove) {
  live name = "Goal {number}"

  <div class="choice" role="group" aria-label="{@name}: {goal_wording.demand(@choice.goal())}">
    <div class="fields">
      <select
        id="goal-{number}"
        aria-label={@name}
        value={@choice.kind}
        on.change={@choice = GoalChoice { kind: value, prize: @choice.prize }}
      >
        for kind in Kind.all { <option value={kind.name}>{kind.label}</option> }
      </select>
      if can_remove {
        <button
          type="button"
          class="ghost icon"
          aria-label="Remove goal {number}"
          on.click={on.remove()}
        >
          <Icon name={icons.x}/>
        </button>
      }
    </div>
    <div class="fields">
      if @choice.kind.has_prize {
        <select aria-label="{@name}: Club" value={edit @choice.prize}>
          for prize in Prize.all { <option value={prize.name}>{prize.title}</option> }
        </select>
      }
      if not @choice.kind.detail.is_empty() {
        <select aria-label="{@name}: {@choice.kind.detail}" value={edit @choice.detail}>
          for detail, goal in @choice.kind.goals(@choice.prize) key detail {
            <option value={detail}>{goal_wording.detail(goal)}</option>
          }
        </select>
      }
    </div>
    <small>{goal_wording.demand(@choice.goal())}</small>
  </div>
}

pub view CeilingAndTitle(edit choices: Choices) {
  live is_too_long = @choices.title() is none

  <div class="fields">
    <label>
      "Ceiling"
      <select value={edit @choices.ceiling}>
        for height in @choices.pattern.highest_throw()..=@choices.pattern.ceiling {
          <option value={height}>{height}</option>
        }
      </select>
    </label>
    <label class="title">
      "Title (optional)"
      <input
        dir="auto"
        autocomplete="off"
        aria-invalid={@is_too_long}
        aria-describedby={if @is_too_long { "long-title" }}
        value={edit @choices.typed_title}
      />
    </label>
  </div>
  if @is_too_long {
    <small id="long-title" class="danger" role="alert">
      {puzzle_wording.describe_flaw(:long_title)}
    </small>
  }
}
