// The acts and puzzles to choose from.
import icons { Icon }
import widgets/dialog
import ./acts { max_stars, program }
import ./applause { Stars }
import ./progress
import ./your_puzzles { YourPuzzles }

pub view Playbill(on.close) {
  <dialog.Dialog class="playbill" aria-label="Tonight’s acts" on.close={on.close()}>
    <header class="dialog-title">
      <h2>"Tonight’s acts"</h2>
      <p class="total">"{progress.total_stars} of {max_stars * program.size} stars"</p>
      <button class="ghost icon" aria-label="Close" on.click={on.close()}>
        <Icon name={icons.x}/>
      </button>
    </header>
    <ol>
      for index, act in program {
        <li>
          <a href="/?act={act.id}" on.click={on.close()}>
            <strong>{act.title}</strong>
            <small>"Act {index + 1} · par {act.par}"</small>
            <Stars count={progress.stars(act)}/>
          </a>
        </li>
      }
    </ol>
    <YourPuzzles on.open={on.close()}/>
  </dialog.Dialog>
}
