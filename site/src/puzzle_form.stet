// The form that setting and editing a puzzle share.
import ./background
import ./choice_fields { CeilingAndTitle, GoalList }
import ./choices { Choices }
import ./notation
import ./puzzle { Draft, Puzzle, Title, Verdict }
import ./puzzle_wording
import ./sharing { WithCopyNotice }
import ./theater { Rehearsal }

// Judges each draft that it's given. The verdict is none until that's done.
pub helper par_search(draft: Draft) {
  // A verdict is kept with its draft, so that it's never shown for other choices.
  var judged: (Draft, Verdict)? = none

  pub live verdict = if @judged is some((asked, answer)) and asked == draft {
    some(answer)
  } else {
    none
  }

  task judge {
    restart on draft

    asked = draft
    @judged = (asked, await background.run(() => asked.judge()))
  }
}

// `offer` goes beside Cancel while the choices have a par and the title fits, and has the button
// that submits them.
pub view PuzzleForm(
  heading: Str,
  edit choices: Choices,
  verdict: Verdict?,
  offer: view(Puzzle, Title),
  on.accept: (Puzzle, Title),
  on.cancel,
) {
  live draft = @choices.draft()
  live chosen = if verdict is some(:accepted(puzzle)) and @choices.title() is some(title) {
    some((puzzle, title))
  } else {
    none
  }

  <Rehearsal pattern={@draft.start}>
    <hgroup>
      <h1>{heading}</h1>
      <p>"From {notation.of_pattern(@choices.pattern)}"</p>
    </hgroup>
    <form class="setter" on.submit={if @chosen is some(chosen) { on.accept(chosen) }}>
      <GoalList choices={edit @choices}/>
      <CeilingAndTitle choices={edit @choices}/>
      <WithCopyNotice subject={(@draft, @choices.typed_title)}>
        <VerdictLine verdict={verdict}/>
      </WithCopyNotice>
      <div class="actions">
        if @chosen is some((puzzle, title)) { offer(puzzle, title) }
        <button type="button" class="ghost cancel" on.click={on.cancel()}>"Cancel"</button>
      </div>
    </form>
  </Rehearsal>
}

view VerdictLine(verdict: Verdict?) {
  <p class="verdict" role="status">
    match verdict {
      none => { <span class="spinner"></span>{puzzle_wording.searching} }
      some(:accepted(puzzle)) => <strong>"Par is {puzzle.par}."</strong>
      some(:refused(objection)) => "{puzzle_wording.describe_objection(objection)}"
    }
  </p>
}
