// What's shown for an address that has no show.
import ./editor

pub view Dropped(message: Str, reason: Str = "") {
  if editor.is_open { return }
  <main class="flow">
    <h1>{message}</h1>
    if not reason.is_empty() { <p>{reason}</p> }
    <a href="/">"Back to the show"</a>
  </main>
}
