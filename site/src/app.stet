import ./acts { program }
import ./chart { Chart }

view Page() {
  <main class="dark"><Chart pattern={program[0].start}/></main>
}
