// The button that copies a link to a pattern or a puzzle, and the notice of how that went.
import browser
import icons { Icon }

type Outcome = copied | refused(link: Text)

var outcome: Outcome? = none

pub fn dismiss() { @outcome = none }

// A refusal stays, since its link has to be copied by hand.
task fade {
  run while @outcome is some(:copied)

  await sleep(5s)
  dismiss()
}

pub view CopyLink(query: Str) {
  <button type="button" class="ghost" on.click={copy_link(query)}>
    <Icon name={icons.link}/>"Copy link"
  </button>
}

// This takes the place of the words in its parent, so that it covers no control and moves nothing.
// Its owner calls `dismiss` when those words, or the link, change.
pub view CopyNotice() {
  <div class="copy-notice" class.shown={@outcome is not none} role="status">
    match @outcome {
      none => {}
      some(:copied) => <p class="success"><Icon name={icons.circle_check}/>"Link copied."</p>
      some(:refused(link)) => <p>
        "This browser wouldn’t copy it. The link is " <span>{link}</span>
      </p>
    }
  </div>
}

action copy_link(query: Text) {
  skip if running

  // Otherwise a second copy wouldn't be announced.
  dismiss()
  here = window.location
  link = "{here.origin}{here.pathname}?{query}"
  @outcome = if await Clipboard.write(link) { :copied } else { :refused(link) }
}
