// The frame of the page, and the choice of what's on stage.
import calls { CallError }
import icons { Icon }
import router
import widgets/dialog
import widgets/tooltips
import ./act_screen { ActScreen }
import ./acts { program }
import ./classics { Classic }
import ./dropped { Dropped }
import ./forms { Forms }
import ./free_play { FreePlay }
import ./help { Help }
import ./keys
import ./playbill { Playbill }
import ./progress
import ./puzzle_link
import ./puzzle_screen { PuzzleScreen }
import ./screens

const free_play_address = free_play.address_of(Classic.three_count.pattern())

var shows_playbill = false
var shows_help = false

// Whether a click on a link asks for another tab or window, or a download.
fn opens_elsewhere(click: PointerEvent) -> Bool {
  click.ctrl or click.meta or click.shift or click.alt
}

// With no form open, this is a link like any other. Otherwise it's followed here, or the screen
// that's being left would start afresh too.
fn go_to_free_play(click: PointerEvent) {
  if not forms.is_open or opens_elsewhere(click) { return }
  click.prevent_default()
  forms.close_all()
  screens.start_afresh()
  router.push(free_play_address)
}

// The children are the screen that the address names, which any open form covers.
view Frame(children: view()) {
  <div class="app dark" on.keydown={keys.hear(event)}>
    <header>
      <p class="marquee"><img src="/club.svg" alt=""/>"Steal My Clubs"</p>
      <nav>
        <button id="acts" class="ghost" on.click={@shows_playbill = true}>
          <Icon name={icons.ticket}/>"Acts"
        </button>
        <a class="button ghost" href={free_play_address} on.click={go_to_free_play(event)}>
          <Icon name={icons.shuffle}/>"Free play"
        </a>
        <button
          class="ghost icon"
          aria-label="How to play"
          data-tip="How to play"
          on.click={@shows_help = true}
        >
          <Icon name={icons.circle_question_mark}/>
        </button>
      </nav>
    </header>
    children()
    <Forms/>
    if @shows_playbill {
      <Playbill
        on.follow={
          @shows_playbill = false
          forms.close_edits()
        }
        on.edit={
          @shows_playbill = false
          forms.open_editor(value)
        }
        on.close={@shows_playbill = false}
      />
    }
    if @shows_help { <Help on.close={@shows_help = false}/> }
    <dialog.ConfirmDialog/>
    <tooltips.Tooltips/>
  </div>
}

// The choice is in the query string, so that any host of static files can serve every address.
view Show(act: Text = "", pattern: Text = "") at "/" in Frame {
  // This isn't live, or solving an act would whisk it away.
  var opening_act = progress.first_unsolved() else 0
  live index = program.find_where(candidate => candidate.id == act) else @opening_act

  if puzzle_link.is_meant(screens.shown_query) {
    <PuzzleScreen query={screens.shown_query}/>
  } else if pattern.is_empty() {
    <ActScreen key={@index} index={@index} on.finale={@shows_playbill = true}/>
  } else {
    <FreePlay siteswap={pattern}/>
  }
}

// Hosts link to this address. A screen starts over when its path changes, so this moves to / at
// once, before there are any swaps to lose.
view Index() at "/index.html" in Frame {
  task go_to_show { router.replace(router.with_current_query("/")) }
}

view NotFound(error: CallError) at else in Frame {
  <Dropped message={error.message}/>
}
