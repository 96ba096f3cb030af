// The layout round a pattern that's being played with.
import ./attempt { Attempt }
import ./board { Board }
import ./journeys { Journeys }
import ./keys
import ./pattern { Pattern }
import ./playback
import ./stage { Stage }

// `brief` says what the player is here to do, `tools` goes beside Undo, and the children go at
// the top of the stage.
pub view Theater(
  edit attempt: Attempt,
  brief: view(),
  tools: view(),
  children: view(),
  is_locked: Bool = false,
) {
  task obey_keys {
    loop {
      match await keys.next() {
        :let_go => @attempt.let_go()
        :undo => @attempt.undo()
        :redo => @attempt.redo()
        :pause => playback.toggle()
        :next_beat => playback.step()
      }
    }
  }

  <main class="theater">
    <div class="side">
      <section class="brief panel">brief()</section>
      <Journeys pattern={@attempt.pattern()}/>
    </div>
    <div class="show">
      <Stage pattern={@attempt.pattern()}>children()</Stage>
      <Board attempt={edit @attempt} is_locked={is_locked}>tools()</Board>
    </div>
  </main>
}

// A pattern that's juggled but can't be played with. The children are the brief.
pub view Rehearsal(pattern: Pattern, children: view()) {
  var attempt = Attempt(pattern)

  task follow_pattern {
    restart on pattern

    @attempt = Attempt(pattern)
  }

  <Theater attempt={edit @attempt} is_locked={true}>
    view brief() { children() }
  </Theater>
}
