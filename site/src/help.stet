import icons { Icon }
import widgets/dialog
import widgets/shortcuts
import ./keys

pub view Help(on.close) {
  <dialog.Dialog class="help" aria-label="How to play" on.close={on.close()}>
    <header class="dialog-title">
      <h2>"How to play"</h2>
      <button class="ghost icon" aria-label="Close" on.click={on.close()}>
        <Icon name={icons.x}/>
      </button>
    </header>
    <p>
      <strong>"Read the chart. "</strong>
      "Ada and Bo both throw on every beat, right hands and then left. A throw’s number is its "
      "height: how many beats until that club is thrown again. A p means that it’s passed across. "
      "A line that leaves on the right comes back on the left."
    </p>
    <p>
      <strong>"Swap two landings. "</strong>
      "Pick two throws, and each takes the other’s landing. Both must still land after they leave, "
      "and neither may go higher than the ceiling."
    </p>
    <p>
      <strong>"Split and join. "</strong>
      "Each color is a circuit that one or more clubs go round. Swap within a color to split it, or "
      "between two colors to join them. Gold always sets off from Ada’s first throw, and ruby from Bo’s."
    </p>
    <p>
      <strong>"Meet the goals. "</strong>
      "They’re judged over whole circuits, however many laps those take. Par earns three stars, and "
      "up to two swaps more earns two."
    </p>
    <p>
      <strong>"Set a puzzle. "</strong>
      "In Free play, choose up to three goals and a ceiling for the pattern on the chart. The page "
      "works out par, which can be up to 4 swaps. Then play it, or copy its link for a friend."
    </p>
    <p>
      <strong>"Deal a puzzle. "</strong>
      "Acts deals new ones: Easy, Medium or Hard, with a par of 2, 3 or 4. Any puzzle that you’ve "
      "made a swap in is kept there under Your puzzles, with stars of its own, until you remove it."
    </p>
    <p>
      <strong>"Edit a puzzle. "</strong>
      "Edit, on its row of Your puzzles, changes its title, goals or ceiling, but not its pattern. "
      "Nothing changes until you press Save. A new title keeps your stars and swaps, and the form "
      "says first if other goals or another ceiling would cost you any. The title that "
      "you save stays, whichever link you open the puzzle by."
    </p>
    <shortcuts.Sheet commands={keys.commands}/>
  </dialog.Dialog>
}
