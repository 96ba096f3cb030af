// Editing a listed puzzle. The form covers the screen that's on stage, which keeps its state and
// its address, so going back to it neither loses nor saves anything.
import router
import ./choices { Choices }
import ./playback { Bookmark }
import ./progress
import ./puzzle { Puzzle, Title }
import ./puzzle_form { PuzzleForm }
import ./puzzle_link { Link }
import ./puzzle_wording
import ./revision { Revision }
import ./screens

type Edit { link: Link, choices: Choices, covered: Bookmark }

// The last is on screen. Any before it had been changed when Edit was pressed on another row.
var edits: List<Edit> = []
pub live is_open = not @edits.is_empty()

pub fn open(link: Link) {
  if @edits.last()?.link != link {
    if @edits.last() is some(last) and last.choices == Choices(last.link) { cancel() }
    covered = playback.set_aside()
    @edits.push(Edit { link, choices: Choices(link), covered })
  }

  Window.focus("goal-1")
}

fn cancel() {
  if @edits.pop() is some(last) { playback.resume(last.covered) }
}

pub fn close() { @edits = [] }

task close_on_leaving {
  restart on router.url

  close()
}

pub view Editor() {
  link = @edits.last()?.link else return

  // allow(old-index): edits only come and go at the end, and the form never writes after a wait.
  <EditForm key={link.query()} link={link} choices={edit @edits[@edits.size - 1].choices}/>
}

view EditForm(link: Link, edit choices: Choices) {
  fn save(after: Puzzle, title: Title) {
    revision = Revision { before: link.draft, after, title }
    progress.revise_puzzle(revision)
    screens.play_revised(revision)
    close()
    Window.focus("acts")
  }

  fn go_back() {
    cancel()
    Window.focus("acts")
  }

  <title>"Edit a puzzle · Steal My Clubs"</title>
  <PuzzleForm
    heading="Edit a puzzle"
    choices={edit @choices}
    is_editor={true}
    on.accept={save(value.0, value.1)}
    on.cancel={go_back()}
  >
    view offer(after, title) {
      costs = progress.costs_of(Revision { before: copy link.draft, after, title })
      <div id="costs" class="costs">
        for index, cost in costs key index { <p>{puzzle_wording.describe_cost(cost)}</p> }
      </div>
      <button class="primary" aria-describedby="costs">"Save"</button>
    }
  </PuzzleForm>
}
