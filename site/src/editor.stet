// Editing a listed puzzle.
import ./choices { Choices }
import ./puzzle { Draft, Puzzle, Title, Verdict }
import ./puzzle_form { PuzzleForm }
import ./puzzle_wording
import ./revision { Revision }
import ./saved_puzzles
import ./screens

pub view Editor(before: Draft, edit choices: Choices, verdict: Verdict?, on.save, on.cancel) {
  fn save(after: Puzzle, title: Title) {
    revision = Revision { before, after, title }
    saved_puzzles.revise(revision)
    screens.play_revised(revision)
    on.save()
    Window.focus("acts")
  }

  <title>"Edit a puzzle · Steal My Clubs"</title>
  <PuzzleForm
    heading="Edit a puzzle"
    choices={edit @choices}
    verdict={verdict}
    on.accept={save(value.0, value.1)}
    on.cancel={on.cancel()}
  >
    view offer(after, title) {
      costs = Revision { before: copy before, after, title }.costs(saved_puzzles.shelf)
      <div id="costs" class="costs">
        for index, cost in costs key index { <p>{puzzle_wording.describe_cost(cost)}</p> }
      </div>
      <button class="primary" aria-describedby="costs">"Save"</button>
    }
  </PuzzleForm>
}
