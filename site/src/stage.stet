// The animation of the pattern.
import icons { Icon }
import ./clubs { Club, clubs_of }
import ./hands { Juggler }
import ./motion { Pose, club_at }
import ./pattern { Pattern }
import ./performers { Gloves, Performer }
import ./playback
import ./scenery { Tent }

const glide_ms = 450.0

// After a swap, each club glides from where it would have been to where it now belongs.
type Glide { from: Routine, to: Routine, share: F64 }
type Routine { pattern: Pattern, clubs: List<Club> }

fn Routine.new(pattern: Pattern) -> Routine { Routine { pattern, clubs: clubs_of(pattern) } }

fn Glide.pose(self, number: Int, time: F64) -> Pose {
  target = club_at(@to.pattern, @to.clubs[number], time)
  if @share >= 1.0 { return target }
  club_at(@from.pattern, @from.clubs[number], time).toward(target, @share * (2.0 - @share))
}

// The pattern may only change by swaps, which keep the number of clubs. The children get a row of
// their own, above the scene.
pub view Stage(pattern: Pattern, children: view()) {
  var glide = Glide { from: Routine(pattern), to: Routine(pattern), share: 1.0 }

  task follow_swaps {
    restart on pattern

    if pattern == @glide.to.pattern { return }
    @glide = Glide { from: @glide.to, to: Routine(pattern), share: 0.0 }
    began = await Window.next_frame()
    while @glide.share < 1.0 {
      now = await Window.next_frame()
      @glide.share = (now - began) / glide_ms
    }
  }

  <section class="stage panel">
    <svg
      class="scene"
      viewBox="-310 -30 620 412"
      preserveAspectRatio="xMidYMax meet"
      role="img"
      aria-label="Ada and Bo juggling {pattern.club_count()} clubs"
    >
      <Tent ceiling={pattern.ceiling}/>
      // Both watch the first club, which is the gold one.
      for juggler in Juggler.all {
        <Performer juggler={juggler} watching={@glide.pose(0, playback.time).center}/>
      }
      for number, club in @glide.to.clubs key number {
        <g
          class="dye-{club.dye.name}"
          class.gold={club.prize == :gold}
          class.ruby={club.prize == :ruby}
        >
          if club.prize is not none { <Trail glide={@glide} number={number}/> }
          <ClubShape pose={@glide.pose(number, playback.time)}/>
        </g>
      }
      <Gloves/>
    </svg>
    <Controls/>
    children()
  </section>
}

view ClubShape(pose: Pose) {
  <g class="club" transform="translate({pose.center.svg()}) rotate({pose.angle.round()})">
    <path class="handle" d="M -2.8 0 L -1.7 25 H 1.7 L 2.8 0 Z"/>
    <path class="body" d="M -2.8 2 C -10 -12 -8.5 -19 -3.5 -30 H 3.5 C 8.5 -19 10 -12 2.8 2 Z"/>
    <path class="band" d="M -7.4 -11 V -17 H 7.4 V -11 Z"/>
    <circle class="band" cy="26" r="3.2"/>
  </g>
}

// Strokes of several lengths overlap, so the trail fades toward its end.
view Trail(glide: Glide, number: Int) {
  live points =
    List.filled_by(13, age => glide.pose(number, playback.time - 0.06 * F64(age)).center.svg())

  for length in [4, 7, 10, 13] {
    <polyline class="trail" points={@points[..length].join(" ")}/>
  }
}

view Controls() {
  live verb = if playback.is_playing { "Pause" } else { "Play" }

  <div class="controls">
    <button
      class="ghost icon small"
      aria-label={@verb}
      data-tip={@verb}
      on.click={playback.toggle()}
    >
      <Icon name={if playback.is_playing { icons.pause } else { icons.play }}/>
    </button>
    <button
      class="ghost icon small"
      aria-label="Next beat"
      data-tip="Next beat"
      on.click={playback.step()}
    >
      <Icon name={icons.step_forward}/>
    </button>
    <input
      type="range"
      aria-label="Tempo"
      data-tip="Tempo"
      min="30"
      max="240"
      step="10"
      value={playback.beats_a_minute}
      on.input={playback.set_tempo(value)}
    />
  </div>
}
