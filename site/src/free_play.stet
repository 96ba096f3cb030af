// Swapping with no goals, from a classic pattern or one that the player writes.
import icons { Icon }
import router
import widgets/menus
import ./attempt { Attempt }
import ./classics { Classic }
import ./editor
import ./notation
import ./pattern { Pattern }
import ./playback { Bookmark }
import ./setter { Setter }
import ./sharing { CopyLink }
import ./siteswap_link
import ./theater { Theater }
import ./wording

pub const default_pattern = siteswap_link.encode(Classic.three_count.unrestricted())

fn address_of(pattern: Pattern) -> Href { "/?pattern={siteswap_link.encode(pattern)}" }

// Free play's show, while the setting form covers it.
var covered: Bookmark? = none
pub var fresh_starts = 0

task stop_setting_on_leaving {
  restart on router.url

  @covered = none
}

// The Free play button may link to the very screen that a form covers, and so change no address.
pub fn leave_forms() {
  if @covered is not none or editor.is_open { @fresh_starts += 1 }
  @covered = none
  editor.close()
}

// `linked` is the pattern in the address. That follows each swap, so a reload, Back or a bookmark
// finds what the player made. This has to be keyed by `fresh_starts`.
pub view FreePlay(linked: Pattern) {
  var attempt = Attempt(linked)

  // Each pattern that's loaded gets a new theater, since it may have other beats and clubs.
  var loads = 0

  // The siteswap field's text is kept here, since a form takes the field away.
  var text = notation.of_pattern(linked)

  fn begin(pattern: Pattern) {
    @attempt = Attempt(pattern)
    @loads += 1
  }

  task open_the_show {
    restart on @loads

    playback.rewind()
  }

  task spell_out_pattern {
    restart on @attempt.pattern(), @loads

    @text = notation.of_pattern(@attempt.pattern())
  }

  task follow_address {
    restart on linked

    if linked != @attempt.pattern() { begin(linked) }
  }

  task keep_address {
    restart on @attempt.pattern()

    if linked != @attempt.pattern() { router.replace(address_of(@attempt.pattern())) }
  }

  // This is a step that Back undoes. The control that was used is replaced with the theater, so its
  // successor gets the focus.
  fn load(pattern: Pattern, control: Str) {
    begin(pattern)
    router.step(address_of(pattern))
    Window.focus(control)
  }

  fn start_setting() {
    @covered = playback.set_aside()
    Window.focus("goal-1")
  }

  fn stop_setting(bookmark: Bookmark) {
    playback.resume(bookmark)
    @covered = none
    Window.focus("set-a-puzzle")
  }

  <title>"Free play · Steal My Clubs"</title>
  if @covered is some(bookmark) {
    <Setter pattern={@attempt.pattern()} on.cancel={stop_setting(bookmark)}/>
  } else {
    <Theater key={@loads} attempt={edit @attempt}>
      view brief() {
        <hgroup>
          <p class="eyebrow">"After the show"</p>
          <h1>"Free play"</h1>
          <p>"Swap your way to a pattern of your own, and send it to a friend."</p>
        </hgroup>
        <menus.Menu id="classics">
          view label() { "Start from a classic" <Icon name={icons.chevron_down}/> }
          for classic in Classic.all {
            <menus.MenuItem on.click={load(classic.unrestricted(), "classics")}>
              {classic.title}
            </menus.MenuItem>
          }
        </menus.Menu>
        <SiteswapForm
          text={edit @text}
          pattern={@attempt.pattern()}
          on.load={load(value, "siteswap")}
        />
        <button id="set-a-puzzle" on.click={start_setting()}>
          <Icon name={icons.puzzle}/>"Set a puzzle"
        </button>
      }
      view tools() {
        <CopyLink query="pattern={siteswap_link.encode(@attempt.pattern())}"/>
      }
    </Theater>
  }
}

view SiteswapForm(edit text: Text, pattern: Pattern, on.load: Pattern) {
  live written = siteswap_link.read(@text)

  // The pattern that's already on the chart is only written out in full, which leaves Undo alone.
  fn juggle() {
    :accepted(found) = @written else return
    if found != pattern { return on.load(found) }
    @text = notation.of_pattern(pattern)
    Window.focus("siteswap")
  }

  <form on.submit={juggle()}>
    <label>
      "Or write a siteswap"
      <textarea
        id="siteswap"
        rows="2"
        enterkeyhint="go"
        spellcheck="false"
        autocapitalize="off"
        aria-invalid={@written is :refused(_)}
        aria-describedby={if @written is :refused(_) { "fault" }}
        value={edit @text}
        on.keydown.enter.prevent={juggle()}
      ></textarea>
    </label>
    if @written is :refused(fault) {
      <small id="fault" class="muted">{wording.describe_fault(fault)}</small>
    }
    if @text != notation.of_pattern(pattern) {
      <button disabled={@written is :refused(_)}>"Juggle it"</button>
    }
  </form>
}
