// The acts and puzzles to choose from.
import icons { Icon }
import widgets/dialog
import ./acts { max_stars, program }
import ./applause { Stars }
import ./dealer { Level }
import ./dealing { DealButtons }
import ./progress
import ./puzzle_link { Link }
import ./your_puzzles { YourPuzzles }

// `on.follow` hears of a click on the link to an act or a puzzle.
pub view Playbill(on.follow, on.edit: Link, on.close) {
  <dialog.Dialog class="playbill" aria-label="Tonight’s acts" on.close={on.close()}>
    <header class="dialog-title">
      <h2>"Tonight’s acts"</h2>
      <p class="total">"{progress.total_stars} of {max_stars * program.size} stars"</p>
      <button class="ghost icon" aria-label="Close" on.click={on.close()}>
        <Icon name={icons.x}/>
      </button>
    </header>
    <ol>
      for index, act in program {
        <li>
          <a href="/?act={act.id}" on.click={on.follow()}>
            <strong>{act.title}</strong>
            <small>"Act {index + 1} · par {act.par}"</small>
            <Stars count={progress.stars(act)}/>
          </a>
        </li>
      }
    </ol>
    <section class="deals">
      <hgroup>
        <h3>"Deal a puzzle"</h3>
        <p>"Easy has a par of 2, Medium 3 and Hard 4."</p>
      </hgroup>
      <div class="levels"><DealButtons levels={Level.all} on.dealt={on.close()}/></div>
    </section>
    <YourPuzzles on.open={on.follow()} on.edit={on.edit(value)}/>
  </dialog.Dialog>
}
