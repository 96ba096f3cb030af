// What's shown for an address that has no show.
import ./forms { Coverable }

pub view Dropped(message: Str, reason: Str = "") {
  <Coverable>
    <main class="flow">
      <h1>{message}</h1>
      if not reason.is_empty() { <p>{reason}</p> }
      <a href="/">"Back to the show"</a>
    </main>
  </Coverable>
}
