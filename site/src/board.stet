// The chart, with its commentary and the buttons that take swaps back.
import icons { Icon }
import ./attempt { Attempt }
import ./chart { Chart }
import ./hands { Slot }
import ./sharing { WithCopyNotice }
import ./wording

// The children go beside Undo.
pub view Board(edit attempt: Attempt, is_locked: Bool, children: view()) {
  var pointed: Slot? = none
  live commentary = wording.commentary(@attempt, @pointed)

  <section class="board panel" inert={is_locked}>
    <Chart attempt={@attempt} pointed={edit @pointed} on.pick={@attempt.pick(value)}/>
    <footer>
      <div class="words">
        if is_locked {
          <p class="commentary" role="status">"The chart is locked for now."</p>
        } else {
          <WithCopyNotice subject={(@commentary, @attempt.pattern())}>
            <p class="commentary" role="status">{@commentary}</p>
          </WithCopyNotice>
        }
      </div>
      <div class="tools">
        children()
        <button class="ghost" disabled={not @attempt.can_undo()} on.click={@attempt.undo()}>
          <Icon name={icons.undo_2}/>"Undo"
        </button>
        <button
          class="ghost icon"
          aria-label="Redo"
          data-tip="Redo"
          disabled={not @attempt.can_redo()}
          on.click={@attempt.redo()}
        >
          <Icon name={icons.redo_2}/>
        </button>
        <button
          class="ghost icon"
          aria-label="Start over"
          data-tip="Start over"
          disabled={@attempt.swaps() == 0}
          on.click={@attempt.start_over()}
        >
          <Icon name={icons.rotate_ccw}/>
        </button>
      </div>
    </footer>
  </section>
}
