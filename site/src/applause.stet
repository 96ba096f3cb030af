// What the player gets for solving an act.
import icons { Icon }
import ./acts { Act, max_stars }

table cheer(stars: Int) -> Str {
  3    => "Flawless!"
  2    => "Bravo!"
  else => "Got there!"
}

pub view Applause(act: Act, swaps: Int, children: view()) {
  <div class="confetti" aria-hidden="true">
    for piece in 0..40 {
      <i style.left="{piece * 37 % 100}%" style.animation-delay="{piece * 173 % 900}ms"></i>
    }
  </div>
  <div class="applause" role="alert">
    <Stars count={act.stars_for(swaps)}/>
    <strong>{cheer(act.stars_for(swaps))}</strong>
    <small>
      if swaps > act.par { "It can be done in {act.par}." } else { "There’s no shorter way." }
    </small>
    children()
  </div>
}

pub view Stars(count: Int) {
  <span class="stars" role="img" aria-label="{count} of {max_stars} stars">
    for star in 0..max_stars {
      <span class.earned={star < count}><Icon name={icons.star}/></span>
    }
  </span>
}
