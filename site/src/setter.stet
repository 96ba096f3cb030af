// Setting a puzzle from the pattern in free play, and the form that editing shares.
import icons { Icon }
import ./background
import ./goal_kinds { Kind }
import ./goal_wording
import ./goals { Goal, Prize }
import ./notation
import ./pattern { Pattern }
import ./progress
import ./puzzle { Draft, Goals, Puzzle, Title, Verdict, max_goals, title_of }
import ./puzzle_link { Link }
import ./puzzle_screen
import ./puzzle_wording
import ./sharing { CopyLink, WithCopyNotice }
import ./siteswap { unrestricted }
import ./theater { Rehearsal }

// `detail` is a position among the kind's goals.
data Choice { kind: Kind, prize: Prize = :gold, detail: Int = 0 }

fn Choice.goal(self) -> Goal { @kind.goals(@prize)[@detail] }

fn Choice.of(goal: Goal) -> Choice {
  for kind in Kind.all {
    for prize in Prize.all {
      if kind.goals(prize).find(goal) is some(detail) { return Choice { kind, prize, detail } }
    }
  }

  panic("that goal can't be set")
}

// What's in the form's fields.
pub type Fields { choices: List<Choice>, ceiling: Int, text: Text }

pub fn Fields.new(link: Link) -> Fields {
  Fields {
    choices: link.draft.goals.map(goal => Choice.of(goal)),
    ceiling: link.draft.start.ceiling,
    text: link.title,
  }
}

pub view Setter(pattern: Pattern, on.cancel) {
  var fields = Fields(Link { draft: Draft { start: pattern, goals: [:tours(:gold)] }, title: "" })

  fn play(puzzle: Puzzle, title: Title) {
    progress.set_puzzle(Link { draft: puzzle.draft, title })
    puzzle_screen.open(puzzle, title)
  }

  <PuzzleForm
    heading="Set a puzzle"
    start={pattern}
    fields={edit @fields}
    on.accept={play(value.0, value.1)}
    on.cancel={on.cancel()}
  >
    view offer(puzzle, title) {
      <button class="primary">"Play it"</button>
      <CopyLink query={Link { draft: puzzle.draft, title }.query()}/>
    }
  </PuzzleForm>
}

// `offer` goes beside Cancel while the choices have a par and the title fits, and has the button
// that submits them.
pub view PuzzleForm(
  heading: Str,
  start: Pattern,
  edit fields: Fields,
  offer: view(Puzzle, Title),
  on.accept: (Puzzle, Title),
  on.cancel,
  is_editor: Bool = false,
) {
  live pattern = unrestricted(start)
  live title = title_of(@fields.text)
  live draft = Draft {
    start: @pattern.lowered_to(@fields.ceiling) else panic("that ceiling isn't on offer"),
    goals: Goals.of(@fields.choices.map(choice => choice.goal()))
      else panic("a goal too many or too few"),
  }

  // A verdict is kept with its draft, so that it's never shown for other choices.
  var judged: (Draft, Verdict)? = none
  live verdict = if @judged is some((asked, answer)) and asked == @draft {
    some(answer)
  } else {
    none
  }

  live chosen = if @verdict is some(:accepted(puzzle)) and @title is some(title) {
    some((puzzle, title))
  } else {
    none
  }

  task judge {
    restart on @draft

    asked = @draft
    @judged = (asked, await background.run(() => asked.judge()))
  }

  fn add_goal() {
    unused = Kind.all.first_where(kind => not @fields.choices.any(choice => choice.kind == kind))
    @fields.choices.push(Choice { kind: unused else panic("every kind is in use") })
    Window.focus("goal-{@fields.choices.size}")
  }

  fn remove_goal(index: Int) {
    _ = @fields.choices.remove(index)
    Window.focus("goal-{min(index + 1, @fields.choices.size)}")
  }

  <Rehearsal pattern={@draft.start} is_editor={is_editor}>
    <hgroup>
      <h1>{heading}</h1>
      <p>"From {notation.of_pattern(@pattern)}"</p>
    </hgroup>
    <form class="setter" on.submit={if @chosen is some(chosen) { on.accept(chosen) }}>
      for index, _ in @fields.choices key index {
        <GoalFields
          choice={edit @fields.choices[index]}
          number={index + 1}
          can_remove={@fields.choices.size > 1}
          on.remove={remove_goal(index)}
        />
      }
      if @fields.choices.size < max_goals {
        <button type="button" class="ghost small" on.click={add_goal()}>
          <Icon name={icons.plus}/>"Add a goal"
        </button>
      }
      <div class="fields">
        <label>
          "Ceiling"
          <select value={edit @fields.ceiling}>
            for height in @pattern.highest_throw()..=@pattern.ceiling {
              <option value={height}>{height}</option>
            }
          </select>
        </label>
        <label class="title">
          "Title (optional)"
          <input
            dir="auto"
            autocomplete="off"
            aria-invalid={@title is none}
            aria-describedby={if @title is none { "long-title" }}
            value={edit @fields.text}
          />
        </label>
      </div>
      if @title is none {
        <small id="long-title" class="danger" role="alert">
          {puzzle_wording.describe_flaw(:long_title)}
        </small>
      }
      <WithCopyNotice subject={(@draft, @fields.text)}>
        <p class="verdict" role="status">
          match @verdict {
            none => { <span class="spinner"></span>{puzzle_wording.searching} }
            some(:accepted(puzzle)) => <strong>"Par is {puzzle.par}."</strong>
            some(:refused(objection)) => "{puzzle_wording.describe_objection(objection)}"
          }
        </p>
      </WithCopyNotice>
      <div class="actions">
        if @chosen is some((puzzle, title)) { offer(puzzle, title) }
        <button type="button" class="ghost cancel" on.click={on.cancel()}>"Cancel"</button>
      </div>
    </form>
  </Rehearsal>
}

view GoalFields(edit choice: Choice, number: Int, can_remove: Bool, on.remove) {
  live name = "Goal {number}"

  <div class="choice" role="group" aria-label="{@name}: {goal_wording.demand(@choice.goal())}">
    <div class="fields">
      <select
        id="goal-{number}"
        aria-label={@name}
        value={@choice.kind}
        on.change={@choice = Choice { kind: value, prize: @choice.prize }}
      >
        for kind in Kind.all { <option value={kind.name}>{kind.label}</option> }
      </select>
      if can_remove {
        <button
          type="button"
          class="ghost icon"
          aria-label="Remove goal {number}"
          on.click={on.remove()}
        >
          <Icon name={icons.x}/>
        </button>
      }
    </div>
    <div class="fields">
      if @choice.kind.has_prize {
        <select aria-label="{@name}: Club" value={edit @choice.prize}>
          for prize in Prize.all { <option value={prize.name}>{prize.title}</option> }
        </select>
      }
      if not @choice.kind.detail.is_empty() {
        <select aria-label="{@name}: {@choice.kind.detail}" value={edit @choice.detail}>
          for detail, goal in @choice.kind.goals(@choice.prize) key detail {
            <option value={detail}>{goal_wording.detail(goal)}</option>
          }
        </select>
      }
    </div>
    <small>{goal_wording.demand(@choice.goal())}</small>
  </div>
}
