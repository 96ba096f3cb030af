// The list of puzzles that the player has made a swap in.
import icons { Icon }
import widgets/dialog
import ./applause { Stars }
import ./goal_wording
import ./notation
import ./puzzle_link { Link }
import ./puzzle_wording
import ./saved_puzzles
import ./shelf { Entry }

pub view YourPuzzles(on.open, on.edit: Link) {
  live latest_first = saved_puzzles.shelf.entries
    .map((id, entry) => (id, entry))
    .sorted_by(((_, entry)) => -entry.turn)

  // The heading is there to take the focus when a row goes.
  <h3 id="your-puzzles" tabindex="-1">"Your puzzles"</h3>
  if @latest_first.is_empty() {
    <p class="muted">
      "Make a swap in a puzzle, and it’s listed here. You can set one in free play."
    </p>
  } else {
    <ul class="puzzles">
      for (id, entry) in @latest_first key id {
        <Row id={id} entry={entry} on.open={on.open()} on.edit={on.edit(value)}/>
      }
    </ul>
  }
}

view Row(id: Str, entry: Entry, on.open, on.edit: Link) {
  link = entry.link() else return
  (title, start) = (puzzle_wording.heading(link.title), link.draft.start)

  <li>
    <a href={link.address()} on.click={on.open()}>
      <strong><bdi>{title}</bdi></strong>
      <Stars count={entry.stars()}/>
      <small>{link.draft.goals.map(goal => goal_wording.demand(goal)).join(" · ")}</small>
      <small>"Par {entry.par} · ceiling {start.ceiling} · {notation.of_pattern(start)}"</small>
    </a>
    <div class="buttons">
      <button class="ghost" aria-label="Edit {title}" on.click={on.edit(link)}>"Edit"</button>
      <button class="ghost icon" aria-label="Remove {title}" on.click={ask_to_remove(id, title)}>
        <Icon name={icons.trash}/>
      </button>
    </div>
  </li>
}

action ask_to_remove(id: Text, title: Text) {
  skip if running

  detail = "Its best score and its swaps will be forgotten."
  if await dialog.confirm(
    "Remove “{title}”?",
    detail: detail,
    accept: "Remove",
    is_destructive: true,
  ) {
    saved_puzzles.remove(id)
    Window.focus("your-puzzles")
  }
}
