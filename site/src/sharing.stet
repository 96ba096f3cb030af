// The button that copies a link to a pattern or a puzzle, and the notice of how that went.
import browser
import icons { Icon }

type Outcome = copied | refused(link: Text)

var outcome: Outcome? = none

fn dismiss() { @outcome = none }

// A refusal stays, since its link has to be copied by hand.
task fade {
  run while @outcome is some(:copied)

  await sleep(5s)
  dismiss()
}

pub view CopyLink(query: Str) {
  <button type="button" class="ghost" on.click={copy_link(query)}>
    <Icon name={icons.link}/>"Copy link"
  </button>
}

// The children are some words, whose place the notice takes, so that it covers no control and moves
// nothing. It goes as soon as `subject`, which is whatever they and the link tell of, changes.
pub view WithCopyNotice<T: Equal + Copy + Owned>(subject: T, children: view()) {
  task uncover_words {
    restart on subject

    dismiss()
  }

  <div class="coverable">
    children()
    <div class="copy-notice" class.shown={@outcome is not none} role="status">
      match @outcome {
        none => {}
        some(:copied) => <p class="success"><Icon name={icons.circle_check}/>"Link copied."</p>
        some(:refused(link)) => <p>
          "This browser wouldn’t copy it. The link is " <span>{link}</span>
        </p>
      }
    </div>
  </div>
}

action copy_link(query: Text) {
  skip if running

  // Otherwise a second copy wouldn't be announced.
  dismiss()
  here = window.location
  link = "{here.origin}{here.pathname}?{query}"
  @outcome = if await Clipboard.write(link) { :copied } else { :refused(link) }
}
