// Editing a listed puzzle. The form covers the screen that's on stage, which keeps its state and
// its address, so going back to it neither loses nor saves anything.
import router
import ./playback { Bookmark }
import ./progress
import ./puzzle { Puzzle, Title }
import ./puzzle_link { Link }
import ./puzzle_screen
import ./puzzle_wording
import ./revision { Revision }
import ./setter { Fields, PuzzleForm }

type Edit { link: Link, fields: Fields, covered: Bookmark }

// The last is on screen. Any before it had been changed when Edit was pressed on another row.
var edits: List<Edit> = []
pub live is_open = not @edits.is_empty()

pub fn open(link: Link) {
  if @edits.last()?.link != link {
    if @edits.last() is some(last) and last.fields == Fields(last.link) { cancel() }
    covered = playback.set_aside()
    @edits.push(Edit { link, fields: Fields(link), covered })
  }

  Window.focus("goal-1")
}

fn cancel() {
  if @edits.pop() is some(last) { playback.resume(last.covered) }
}

pub fn close() { @edits = [] }

task close_on_leaving {
  restart on router.url

  close()
}

pub view Editor() {
  link = @edits.last()?.link else return

  // allow(old-index): edits only come and go at the end, and the form never writes after a wait.
  <EditForm key={link.query()} link={link} fields={edit @edits[@edits.size - 1].fields}/>
}

view EditForm(link: Link, edit fields: Fields) {
  fn save(after: Puzzle, title: Title) {
    revision = Revision { before: link.draft, after, title }
    progress.revise_puzzle(revision)
    puzzle_screen.open_revised(revision)
    close()
    Window.focus("acts")
  }

  fn go_back() {
    cancel()
    Window.focus("acts")
  }

  <title>"Edit a puzzle · Steal My Clubs"</title>
  <PuzzleForm
    heading="Edit a puzzle"
    start={link.draft.start}
    fields={edit @fields}
    is_editor={true}
    on.accept={save(value.0, value.1)}
    on.cancel={go_back()}
  >
    view offer(after, title) {
      costs = progress.costs_of(Revision { before: copy link.draft, after, title })
      <div id="costs" class="costs">
        for index, cost in costs key index { <p>{puzzle_wording.describe_cost(cost)}</p> }
      </div>
      <button class="primary" aria-describedby="costs">"Save"</button>
    }
  </PuzzleForm>
}
