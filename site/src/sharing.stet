// The button that copies a link to a pattern or a puzzle.
import browser
import icons { Icon }
import widgets/toasts

pub view CopyLink(query: Str) {
  <button type="button" class="ghost" on.click={copy_link(query)}>
    <Icon name={icons.link}/>"Copy link"
  </button>
}

action copy_link(query: Text) {
  skip if running

  here = window.location
  link = "{here.origin}{here.pathname}?{query}"
  if await Clipboard.write(link) {
    toasts.show("Link copied.", kind: :success)
  } else {
    toasts.show("This browser wouldn’t copy it. The link is {link}", kind: :warning, duration: 0s)
  }
}
