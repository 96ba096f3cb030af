// The buttons that deal a puzzle and open it.
import ./background
import ./dealer { Level }
import ./saved_puzzles
import ./screens

// A deal is called off when the buttons go, or when another is asked for.
pub view DealButtons(levels: [Level], on.dealt, class: Literal = "") {
  var dealing: Level? = none

  task deal {
    restart on @dealing

    level = @dealing else return
    (listed, seed) = (saved_puzzles.shelf.entries.keys(), Random.below(1 << 52))
    puzzle = await background.run(() => dealer.deal(level, listed, seed))
    @dealing = none
    screens.play(puzzle, "")
    await on.dealt()
  }

  for level in levels {
    <button class={class} on.click={@dealing = level}>
      if @dealing == level { "Dealing…" } else { "Deal {level.title}" }
    </button>
  }
  <span class="sr-only" role="status">
    if @dealing is not none { "Searching for a puzzle…" }
  </span>
}
