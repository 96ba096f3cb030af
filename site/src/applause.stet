// What the player gets for solving an act or a puzzle.
import icons { Icon }
import ./acts { max_stars, stars_for }

table cheer(stars: Int) -> Str {
  3    => "Flawless!"
  2    => "Bravo!"
  else => "Got there!"
}

pub view Applause(par: Int, swaps: Int, children: view()) {
  <div class="confetti" aria-hidden="true">
    for piece in 0..40 {
      <i style.left="{piece * 37 % 100}%" style.animation-delay="{piece * 173 % 900}ms"></i>
    }
  </div>
  <div class="applause" role="alert">
    <Stars count={stars_for(swaps, par)}/>
    <strong>{cheer(stars_for(swaps, par))}</strong>
    <small>
      if swaps > par { "It can be done in {par}." } else { "There’s no shorter way." }
    </small>
    children()
  </div>
}

pub view Stars(count: Int) {
  <span class="stars" role="img" aria-label="{count} of {max_stars} stars">
    for star in 0..max_stars {
      <span class.earned={star < count}><Icon name={icons.star}/></span>
    }
  </span>
}
