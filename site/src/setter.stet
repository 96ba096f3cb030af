// Setting a puzzle from the pattern in free play.
import ./choices { Choices }
import ./pattern { Pattern }
import ./progress
import ./puzzle { Draft, Puzzle, Title }
import ./puzzle_form { PuzzleForm }
import ./puzzle_link { Link }
import ./screens
import ./sharing { CopyLink }

pub view Setter(pattern: Pattern, on.cancel) {
  var choices = Choices(Link { draft: Draft { start: pattern, goals: [:tours(:gold)] }, title: "" })

  fn play(puzzle: Puzzle, title: Title) {
    progress.set_puzzle(Link { draft: puzzle.draft, title })
    screens.play(puzzle, title)
  }

  <PuzzleForm
    heading="Set a puzzle"
    choices={edit @choices}
    on.accept={play(value.0, value.1)}
    on.cancel={on.cancel()}
  >
    view offer(puzzle, title) {
      <button class="primary">"Play it"</button>
      <CopyLink query={Link { draft: puzzle.draft, title }.query()}/>
    }
  </PuzzleForm>
}
