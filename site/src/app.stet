import widgets/tooltips
import ./acts { program }
import ./attempt { Attempt }
import ./board { Board }
import ./stage { Stage }

view Page() {
  var attempt = Attempt(program[0].start)

  <main class="dark">
    <Stage pattern={@attempt.pattern()}/>
    <Board attempt={edit @attempt}/>
    <tooltips.Tooltips/>
  </main>
}
