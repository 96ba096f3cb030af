// One act.
import ./acts { program }
import ./attempt { Attempt }
import ./challenge { Challenge }
import ./goals { are_met }
import ./progress

pub view ActScreen(index: Int, on.finale) {
  live act = program[index]
  var attempt = Attempt.resumed(program[index].start, progress.route(program[index]))
  live is_solved = are_met(@act.goals, @attempt.pattern())

  task keep_route {
    restart on @attempt.route()

    progress.keep_route(@act, @attempt.route())
  }

  task keep_score {
    run while @is_solved
    restart on @attempt.swaps()

    progress.record(@act, @attempt.swaps())
  }

  <title>"{@act.title} · Steal My Clubs"</title>
  <Challenge
    attempt={edit @attempt}
    goals={@act.goals}
    par={@act.par}
    best={progress.best(@act)}
    tip={@act.tip}
  >
    view heading() {
      <hgroup>
        <p class="eyebrow">"Act {index + 1} of {program.size}"</p>
        <h1>{@act.title}</h1>
        <p>{@act.story}</p>
      </hgroup>
    }
    view encore() {
      if program.get(index + 1) is some(next) {
        <a class="button primary small" href="/?act={next.id}">"Next act"</a>
      } else {
        <button class="primary small" on.click={on.finale()}>"Count your stars"</button>
      }
    }
  </Challenge>
}
