// Swapping with no goals, from a classic pattern or one that the player writes.
import icons { Icon }
import router
import widgets/menus
import ./attempt { Attempt }
import ./classics { Classic }
import ./dropped { Dropped }
import ./editor
import ./notation
import ./pattern { Pattern }
import ./playback { Bookmark }
import ./screens
import ./setter { Setter }
import ./sharing { CopyLink }
import ./siteswap_link
import ./theater { Theater }
import ./wording

pub const default_pattern = siteswap_link.encode(Classic.three_count.unrestricted())

fn address_of(pattern: Pattern) -> Href { "/?pattern={siteswap_link.encode(pattern)}" }

// Free play's show, while the setting form covers it.
var covered: Bookmark? = none

task stop_setting_on_leaving {
  restart on router.url

  @covered = none
}

// The Free play button may link to the very screen that a form covers, and so change no address.
pub fn leave_forms(click: PointerEvent) {
  if @covered is none and not editor.is_open { return }
  @covered = none
  editor.close()

  // The link would only be followed once the screen that's being left had started afresh too.
  click.prevent_default()
  screens.start_afresh()
  router.push("/?pattern={default_pattern}")
}

pub view FreePlay(siteswap: Str) {
  match siteswap_link.read(siteswap) {
    :accepted(linked) => <Improvising key={screens.fresh_starts} linked={linked}/>
    :refused(fault) => <Dropped
      message="That pattern can’t be juggled here."
      reason={wording.describe_fault(fault)}
    />
  }
}

// This is a step that Back undoes. The control that was used is made anew with the screen, so its
// successor gets the focus.
fn load(pattern: Pattern, control: Str) {
  screens.start_afresh()
  router.step(address_of(pattern))
  Window.focus(control)
}

// `linked` is the pattern in the address. That follows each swap, so a reload, Back or a bookmark
// finds what the player made.
view Improvising(linked: Pattern) {
  var attempt = Attempt(linked)

  // The siteswap field's text is kept here, since a form takes the field away.
  var text = notation.of_pattern(linked)

  task open_the_show { playback.rewind() }

  task follow_chart {
    restart on @attempt.pattern()

    @text = notation.of_pattern(@attempt.pattern())
    if linked != @attempt.pattern() { router.replace(address_of(@attempt.pattern())) }
  }

  task follow_address {
    restart on linked

    if linked != @attempt.pattern() { screens.start_afresh() }
  }

  fn start_setting() {
    @covered = playback.set_aside()
    Window.focus("goal-1")
  }

  fn stop_setting(bookmark: Bookmark) {
    playback.resume(bookmark)
    @covered = none
    Window.focus("set-a-puzzle")
  }

  <title>"Free play · Steal My Clubs"</title>
  if @covered is some(bookmark) {
    <Setter pattern={@attempt.pattern()} on.cancel={stop_setting(bookmark)}/>
  } else {
    <Theater attempt={edit @attempt}>
      view brief() {
        <hgroup>
          <p class="eyebrow">"After the show"</p>
          <h1>"Free play"</h1>
          <p>"Swap your way to a pattern of your own, and send it to a friend."</p>
        </hgroup>
        <menus.Menu id="classics">
          view label() { "Start from a classic" <Icon name={icons.chevron_down}/> }
          for classic in Classic.all {
            <menus.MenuItem on.click={load(classic.unrestricted(), "classics")}>
              {classic.title}
            </menus.MenuItem>
          }
        </menus.Menu>
        <SiteswapForm
          text={edit @text}
          pattern={@attempt.pattern()}
          on.load={load(value, "siteswap")}
        />
        <button id="set-a-puzzle" on.click={start_setting()}>
          <Icon name={icons.puzzle}/>"Set a puzzle"
        </button>
      }
      view tools() {
        <CopyLink query="pattern={siteswap_link.encode(@attempt.pattern())}"/>
      }
    </Theater>
  }
}

view SiteswapForm(edit text: Text, pattern: Pattern, on.load: Pattern) {
  live written = siteswap_link.read(@text)

  // The pattern that's already on the chart is only written out in full, which leaves Undo alone.
  fn juggle() {
    :accepted(found) = @written else return
    if found != pattern { return on.load(found) }
    @text = notation.of_pattern(pattern)
    Window.focus("siteswap")
  }

  <form on.submit={juggle()}>
    <label>
      "Or write a siteswap"
      <textarea
        id="siteswap"
        rows="2"
        enterkeyhint="go"
        spellcheck="false"
        autocapitalize="off"
        aria-invalid={@written is :refused(_)}
        aria-describedby={if @written is :refused(_) { "fault" }}
        value={edit @text}
        on.keydown.enter.prevent={juggle()}
      ></textarea>
    </label>
    if @written is :refused(fault) {
      <small id="fault" class="muted">{wording.describe_fault(fault)}</small>
    }
    if @text != notation.of_pattern(pattern) {
      <button disabled={@written is :refused(_)}>"Juggle it"</button>
    }
  </form>
}
