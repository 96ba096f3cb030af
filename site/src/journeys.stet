// The pattern in figures, and the hands that each prize club goes through.
import ./circuits { all_circuits, lap_count }
import ./clubs { clubs_of }
import ./goals { Prize }
import ./hands { hand_of }
import ./pattern { Pattern }
import ./playback

pub view Journeys(pattern: Pattern) {
  <section class="journeys panel">
    for prize in Prize.all { <Journey prize={prize} pattern={pattern}/> }
    <Shades/>
    <Legend/>
    <dl class="facts">
      <div><dt>"Clubs"</dt><dd>{pattern.club_count()}</dd></div>
      <div><dt>"Circuits"</dt><dd>{all_circuits(pattern).size}</dd></div>
      <div><dt>"Ceiling"</dt><dd>{pattern.ceiling}</dd></div>
    </dl>
  </section>
}

view Journey(prize: Prize, pattern: Pattern) {
  live circuit = prize.circuit(pattern)
  live laps = lap_count(pattern, @circuit)
  live club = clubs_of(pattern).first_where(candidate => candidate.prize == prize)
  live last_thrown_from = @club.map(found => found.flight_at(pattern, playback.time).slot)

  <div class="journey dye-{prize.name}">
    <header>
      <h2>"{prize.title}’s journey"</h2>
      <small>"back in {@laps.with_noun("lap", "laps")}"</small>
    </header>
    <ol>
      for slot in @circuit {
        hand = hand_of(slot)
        <li
          class="chip"
          class.away={hand.juggler != prize.owner}
          class.now={slot == @last_thrown_from}
        >
          "{hand.juggler.title} {hand.side.initial}"
        </li>
      }
    </ol>
  </div>
}

// The key to the journeys' chips.
view Shades() {
  <div class="shades">
    <p>
      for prize in Prize.all { <i class="chip dye-{prize.name}"></i> }
      "with its owner"
    </p>
    <p>
      for prize in Prize.all { <i class="chip away dye-{prize.name}"></i> }
      "with the other juggler"
    </p>
    <p><i class="chip now"></i>"where it was last thrown from"</p>
  </div>
}

view Legend() {
  <div class="legend">
    <p><b>"3"</b>"lands 3 beats later"</p>
    <p><b>"3p"</b>"does too, but is passed across"</p>
    <p><b class="start">"◆"</b>"is where a prize club sets off"</p>
  </div>
}
