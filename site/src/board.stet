// The chart, with its commentary and the buttons that take swaps back.
import icons { Icon }
import ./attempt { Attempt }
import ./chart { Chart }
import ./hands { Slot }
import ./sharing { CopyNotice }
import ./wording

// The children go beside Undo.
pub view Board(edit attempt: Attempt, is_locked: Bool, children: view()) {
  var pointed: Slot? = none
  live commentary = wording.commentary(@attempt, @pointed)

  task uncover_commentary {
    restart on @commentary, @attempt.pattern()

    sharing.dismiss()
  }

  <section class="board panel" inert={is_locked}>
    <Chart attempt={@attempt} pointed={edit @pointed} on.pick={@attempt.pick(value)}/>
    <footer>
      <div class="words">
        <p class="commentary" role="status">
          if is_locked { "The chart is locked for now." } else { "{@commentary}" }
        </p>
        if not is_locked { <CopyNotice/> }
      </div>
      <div class="tools">
        children()
        <button class="ghost" disabled={not @attempt.can_undo()} on.click={@attempt.undo()}>
          <Icon name={icons.undo_2}/>"Undo"
        </button>
        <button
          class="ghost icon"
          aria-label="Redo"
          data-tip="Redo"
          disabled={not @attempt.can_redo()}
          on.click={@attempt.redo()}
        >
          <Icon name={icons.redo_2}/>
        </button>
        <button
          class="ghost icon"
          aria-label="Start over"
          data-tip="Start over"
          disabled={@attempt.swaps() == 0}
          on.click={@attempt.start_over()}
        >
          <Icon name={icons.rotate_ccw}/>
        </button>
      </div>
    </footer>
  </section>
}
