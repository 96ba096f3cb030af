// Editing a listed puzzle. The form covers the screen that's on stage, which keeps its state and
// its address, so going back to it neither loses nor saves anything.
import router
import ./progress
import ./puzzle { Puzzle, Title }
import ./puzzle_link { Link }
import ./puzzle_screen
import ./puzzle_wording
import ./revision { Revision }
import ./setter { PuzzleForm }

var edited: Link? = none
pub live is_open = @edited is not none

pub fn open(link: Link) {
  @edited = link
  Window.focus("goal-1")
}

pub fn close() { @edited = none }

task close_on_leaving {
  restart on router.url

  close()
}

pub view Editor() {
  link = @edited else return

  <EditForm key={link.query()} link={link}/>
}

view EditForm(link: Link) {
  fn save(after: Puzzle, title: Title) {
    revision = Revision { before: link.draft, after, title }
    progress.revise_puzzle(revision)
    puzzle_screen.open_revised(revision)
    leave()
  }

  fn leave() {
    close()
    Window.focus("acts")
  }

  <title>"Edit a puzzle · Steal My Clubs"</title>
  <PuzzleForm
    heading="Edit a puzzle"
    initial={link}
    is_editor={true}
    on.accept={save(value.0, value.1)}
    on.cancel={leave()}
  >
    view offer(after, title) {
      costs = progress.costs_of(Revision { before: copy link.draft, after, title })
      <div id="costs" class="costs">
        for index, cost in costs key index { <p>{puzzle_wording.describe_cost(cost)}</p> }
      </div>
      <button class="primary" aria-describedby="costs">"Save"</button>
    }
  </PuzzleForm>
}
