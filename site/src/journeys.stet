// The pattern in figures, and the hands that each prize club goes through.
import ./circuits { all_circuits, lap_count }
import ./goals { Prize }
import ./hands { hand_of }
import ./pattern { Pattern }

pub view Journeys(pattern: Pattern) {
  <section class="journeys panel">
    for prize in Prize.all { <Journey prize={prize} pattern={pattern}/> }
    <dl class="facts">
      <div><dt>"Clubs"</dt><dd>{pattern.club_count()}</dd></div>
      <div><dt>"Circuits"</dt><dd>{all_circuits(pattern).size}</dd></div>
      <div><dt>"Ceiling"</dt><dd>{pattern.ceiling}</dd></div>
    </dl>
  </section>
}

view Journey(prize: Prize, pattern: Pattern) {
  live circuit = prize.circuit(pattern)
  live laps = lap_count(pattern, @circuit)

  <div class="journey dye-{prize.name}">
    <header>
      <h2>"{prize.title}’s journey"</h2>
      <small>"back in {@laps.with_noun("lap", "laps")}"</small>
    </header>
    <ol>
      for slot in @circuit {
        hand = hand_of(slot)
        <li class.away={hand.juggler != prize.owner}>"{hand.juggler.title} {hand.side.initial}"</li>
      }
    </ol>
  </div>
}
