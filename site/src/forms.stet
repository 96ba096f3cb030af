// The forms that cover a screen, which are for setting a puzzle and for editing one. The screen
// keeps its state and its address, so going back to it neither loses nor saves anything.
import router
import ./choices { Choices }
import ./editor { Editor }
import ./pattern { Pattern }
import ./playback { Bookmark }
import ./puzzle { Draft }
import ./puzzle_form { par_search }
import ./puzzle_link { Link }
import ./setter { Setter }

// `opener` is the id of the button that has the focus after Cancel.
table Purpose | opener: Str {
  setting     | "set-a-puzzle"
  editing     | "acts"
}

// `link` is what the form was opened with, and `covered` is where the show beneath it had got to.
type Form { purpose: Purpose, link: Link, choices: Choices, covered: Bookmark }

// Each covers the one before it, and the first covers the screen.
var pile: List<Form> = []
pub live is_open = not @pile.is_empty()

pub fn open_setter(start: Pattern) {
  open(:setting, Link { draft: Draft { start, goals: [:tours(:gold)] }, title: "" })
}

// An edit that has been changed waits under another row's. One that hasn't gives way to it.
pub fn open_editor(link: Link) {
  if @pile.last() is some(top) and top.purpose == :editing {
    if top.link == link { return Window.focus("goal-1") }
    if top.choices == Choices(top.link) { cancel() }
  }

  open(:editing, link)
}

fn open(purpose: Purpose, link: Link) {
  covered = playback.set_aside()
  @pile.push(Form { purpose, link, choices: Choices(link), covered })
  Window.focus("goal-1")
}

fn cancel() {
  if @pile.pop() is some(top) { playback.resume(top.covered) }
}

task close_on_leaving {
  restart on router.url

  close_all()
}

// Save and Free play call this too, since they may lead to the very address that's covered.
pub fn close_all() { @pile = [] }

// So may a link in Acts, but never to free play, which is all that the setting form covers.
pub fn close_edits() { @pile.retain(form => form.purpose != :editing) }

// A screen draws itself in this. Its own vars and tasks go on while it's covered.
pub view Coverable(children: view()) {
  if not @is_open { children() }
}

pub view Forms() {
  for depth, form in @pile key (form.purpose, form.link.query()) {
    // Any number of edits can pile up, so one that's covered doesn't keep its search.
    is_covered = depth < @pile.size - 1
    if is_covered and form.purpose == :editing { continue }

    // allow(old-index): forms only come and go at the top, and none is written to after a wait.
    <OpenForm
      purpose={form.purpose}
      link={form.link}
      choices={edit @pile[depth].choices}
      is_covered={is_covered}
    />
  }
}

view OpenForm(purpose: Purpose, link: Link, edit choices: Choices, is_covered: Bool) {
  live search = par_search(@choices.draft())

  fn go_back() {
    cancel()
    Window.focus(purpose.opener)
  }

  if is_covered { return }
  match purpose {
    :setting => <Setter choices={edit @choices} verdict={@search.verdict} on.cancel={go_back()}/>
    :editing => <Editor
      before={link.draft}
      choices={edit @choices}
      verdict={@search.verdict}
      on.save={close_all()}
      on.cancel={go_back()}
    />
  }
}
