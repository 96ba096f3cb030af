// Swapping with no goals, from a classic pattern or one that the player writes.
import icons { Icon }
import router
import widgets/menus
import ./attempt { Attempt }
import ./classics { Classic }
import ./dropped { Dropped }
import ./forms
import ./notation
import ./pattern { Pattern }
import ./performance { Performance }
import ./screens
import ./sharing { CopyLink }
import ./theater { Theater }
import ./wording

pub fn address_of(pattern: Pattern) -> Href { "/?pattern={notation.for_link(pattern)}" }

pub view FreePlay(siteswap: Str) {
  match notation.read(siteswap) {
    :accepted(linked) => <Improvising key={screens.fresh_starts} linked={linked}/>
    :refused(fault) => <Dropped
      message="That pattern can’t be juggled here."
      reason={wording.describe_fault(fault)}
    />
  }
}

// This is a step that Back undoes. The control that was used is made anew with the screen, so its
// successor gets the focus.
fn load(pattern: Pattern, control: Str) {
  screens.start_afresh()
  router.step(address_of(pattern))
  Window.focus(control)
}

// `linked` is the pattern in the address. That follows each swap, so a reload, Back or a bookmark
// finds what the player made.
view Improvising(linked: Pattern) {
  var attempt = Attempt(linked)

  // The siteswap field's text is kept here, since a form takes the field away.
  var text = notation.of_pattern(linked)

  task follow_chart {
    restart on @attempt.pattern()

    @text = notation.of_pattern(@attempt.pattern())
    if linked != @attempt.pattern() { router.replace(address_of(@attempt.pattern())) }
  }

  task follow_address {
    restart on linked

    if linked != @attempt.pattern() { screens.start_afresh() }
  }

  <title>"Free play · Steal My Clubs"</title>
  <Performance>
    <Theater attempt={edit @attempt}>
      view brief() {
        <hgroup>
          <p class="eyebrow">"After the show"</p>
          <h1>"Free play"</h1>
          <p>"Swap your way to a pattern of your own, and send it to a friend."</p>
        </hgroup>
        <menus.Menu id="classics">
          view label() { "Start from a classic" <Icon name={icons.chevron_down}/> }
          for classic in Classic.all {
            <menus.MenuItem on.click={load(classic.pattern(), "classics")}>
              {classic.title}
            </menus.MenuItem>
          }
        </menus.Menu>
        <SiteswapForm
          text={edit @text}
          pattern={@attempt.pattern()}
          on.load={load(value, "siteswap")}
        />
        <button id="set-a-puzzle" on.click={forms.open_setter(@attempt.pattern())}>
          <Icon name={icons.puzzle}/>"Set a puzzle"
        </button>
      }
      view tools() {
        <CopyLink query="pattern={notation.for_link(@attempt.pattern())}"/>
      }
    </Theater>
  </Performance>
}

view SiteswapForm(edit text: Text, pattern: Pattern, on.load: Pattern) {
  live written = notation.read(@text)

  // The pattern that's already on the chart is only written out in full, which leaves Undo alone.
  fn juggle() {
    :accepted(found) = @written else return
    if found != pattern { return on.load(found) }
    @text = notation.of_pattern(pattern)
    Window.focus("siteswap")
  }

  <form on.submit={juggle()}>
    <label>
      "Or write a siteswap"
      <textarea
        id="siteswap"
        rows="2"
        enterkeyhint="go"
        spellcheck="false"
        autocapitalize="off"
        aria-invalid={@written is :refused(_)}
        aria-describedby={if @written is :refused(_) { "fault" }}
        value={edit @text}
        on.keydown.enter.prevent={juggle()}
      ></textarea>
    </label>
    if @written is :refused(fault) {
      <small id="fault" class="muted">{wording.describe_fault(fault)}</small>
    }
    if @text != notation.of_pattern(pattern) {
      <button disabled={@written is :refused(_)}>"Juggle it"</button>
    }
  </form>
}
