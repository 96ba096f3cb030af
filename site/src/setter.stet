// Setting a puzzle from the pattern in free play.
import ./choices { Choices }
import ./puzzle { Puzzle, Title, Verdict }
import ./puzzle_form { PuzzleForm }
import ./puzzle_link { Link }
import ./saved_puzzles
import ./screens
import ./sharing { CopyLink }

pub view Setter(edit choices: Choices, verdict: Verdict?, on.cancel) {
  fn play(puzzle: Puzzle, title: Title) {
    saved_puzzles.replace_saved_title(Link { draft: puzzle.draft, title })
    screens.play(puzzle, title)
  }

  <PuzzleForm
    heading="Set a puzzle"
    choices={edit @choices}
    verdict={verdict}
    on.accept={play(value.0, value.1)}
    on.cancel={on.cancel()}
  >
    view offer(puzzle, title) {
      <button class="primary">"Play it"</button>
      <CopyLink query={Link { draft: puzzle.draft, title }.query()}/>
    }
  </PuzzleForm>
}
