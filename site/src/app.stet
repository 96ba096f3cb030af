import widgets/tooltips
import ./acts { program }
import ./attempt { Attempt }
import ./board { Board }

view Page() {
  var attempt = Attempt(program[0].start)

  <main class="dark">
    <Board attempt={edit @attempt}/>
    <tooltips.Tooltips/>
  </main>
}
