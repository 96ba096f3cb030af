// The looping chart of throws.
import ./attempt { Attempt }
import ./chart_layout { Layout, heading_height }
import ./clubs { Club, Dye, clubs_of, dye_of }
import ./goals { Prize }
import ./hands { Juggler, Slot, beat_of, hand_of }
import ./notation
import ./pattern { Pattern }
import ./playback
import ./point { Point }
import ./wording

var window_width = Window.size().0

task follow_window {
  loop {
    await Window.wait_for(["resize"])
    @window_width = Window.size().0
  }
}

// `pointed` is the throw that has the pointer or the focus.
pub view Chart(attempt: Attempt, edit pointed: Slot?, on.pick: Slot) {
  live pattern = attempt.pattern()
  live layout = Layout.fitting(@pattern, @window_width)
  live all_clubs = clubs_of(@pattern)

  <svg
    class="chart"
    class.choosing={attempt.picked is not none}
    viewBox="0 0 {@layout.width} {@layout.height()}"
    role="group"
    aria-label="Chart of throws"
  >
    <Columns layout={@layout}/>
    for slot in @pattern.slots() {
      <g
        class="line dye-{dye_of(slot, @all_clubs).name}"
        class.lit={slot == attempt.picked or slot == @pointed}
      >
        <path class="casing" d={@layout.path(@pattern, slot)}/>
        <path class="ink" d={@layout.path(@pattern, slot)}/>
      </g>
    }
    <Playhead pattern={@pattern} riders={@all_clubs} layout={@layout}/>
    if @pointed is some(second) {
      <Preview attempt={attempt} second={second} layout={@layout}/>
    }
    for slot in @pattern.slots() {
      <Throw
        attempt={attempt}
        slot={slot}
        dye={dye_of(slot, @all_clubs)}
        layout={@layout}
        on.pick={on.pick(slot)}
        on.point={@pointed = slot}
        on.leave={if @pointed == slot { @pointed = none }}
      />
    }
    for prize in Prize.all { <StartMark prize={prize} layout={@layout}/> }
    <Margins layout={@layout}/>
  </svg>
}

view Throw(attempt: Attempt, slot: Slot, dye: Dye, layout: Layout, on.pick, on.point, on.leave) {
  live is_picked = attempt.picked == slot
  live is_offered = attempt.offer(slot) is not none
  live is_refused = attempt.picked is not none and not @is_picked and not @is_offered
  live siteswap = notation.of_throw(attempt.pattern(), slot)

  // The pointer may have moved to another throw since this one got the focus.
  fn pick_by_key(press: KeyEvent) {
    if press.repeat { return }
    on.point()
    on.pick()
  }

  <g
    class="repeats dye-{dye.name}"
    role="presentation"
    class.picked={@is_picked}
    class.offered={@is_offered}
    class.hinted={attempt.hinted.has(slot)}
    class.refused={@is_refused}
    on.click={on.pick()}
    on.pointerenter={on.point()}
    on.pointerleave={on.leave()}
  >
    // The first and last beats show again in the margins, next to the beats that they adjoin.
    for lap in [-1, 1] if -1 <= beat_of(slot) + lap * layout.beats <= layout.beats {
      <g class="echo" aria-hidden="true">
        <Disc center={layout.spot(slot, lap)} text={@siteswap}/>
      </g>
    }
    <g
      class="throw"
      role="button"
      tabindex="0"
      aria-label={wording.slot_label(slot)}
      aria-description={wording.describe_throw(attempt.pattern(), slot)}
      aria-pressed={@is_picked}
      on.keydown.enter={pick_by_key(event)}
      on.keydown.space.prevent={pick_by_key(event)}
      on.focus={on.point()}
      on.blur={on.leave()}
    >
      <Disc center={layout.spot(slot)} text={@siteswap}/>
      <FocusMark center={layout.spot(slot)}/>
    </g>
  </g>
}

view Disc(center: Point, text: Str) {
  <g transform="translate({center.svg()})">
    <circle class="ring" r="26"/>
    <circle class="disc" r="19"/>
    <text>{text}</text>
  </g>
}

// The four corners of a square round a disc.
view FocusMark(center: Point) {
  <path
    class="corners"
    transform="translate({center.svg()})"
    d="M -26 -16 V -26 H -16 M 16 -26 H 26 V -16 M 26 16 V 26 H 16 M -16 26 H -26 V 16"
  />
}

// Shows where a prize sets off, which color alone can't once the two share a circuit.
view StartMark(prize: Prize, layout: Layout) {
  live center = layout.spot(prize.start).moved(0.0, if prize.owner == :ada { -24.0 } else { 24.0 })

  <path
    class="start-mark dye-{prize.name}"
    d="M {@center.svg()} m 0 -10 l 8 10 l -8 10 l -8 -10 Z"
  />
}

// The two lines that the swap would draw.
view Preview(attempt: Attempt, second: Slot, layout: Layout) {
  first = attempt.picked else return
  swapped = attempt.offer(second) else return

  for slot in [first, second] { <path class="preview" d={layout.path(swapped, slot)}/> }
}

// Each club rides along its line, in step with the stage.
view Playhead(pattern: Pattern, riders: [Club], layout: Layout) {
  <g class="playhead" transform="translate({layout.playhead(playback.time)})">
    <line y1={heading_height} y2={layout.height()}/>
    for number, club in riders key number {
      <circle
        class.gold={club.prize == :gold}
        class.ruby={club.prize == :ruby}
        r={if club.prize is none { 4.5 } else { 8.0 }}
        cy={layout.rider_y(pattern, club.flight_at(pattern, playback.time))}
      />
    }
  </g>
}

view Columns(layout: Layout) {
  for beat in 0..layout.beats {
    side = hand_of(2 * beat).side
    <g class="beat beat-{side.name}">
      <rect
        x={layout.x_at(F64(beat) - 0.5)}
        width={layout.lap_width() / F64(layout.beats)}
        height={layout.height()}
      />
      <text x={layout.x_at(F64(beat))} y={heading_height - 10.0}>
        <tspan>{beat + 1}</tspan>" {side.name}"
      </text>
    </g>
  }
}

// Fades out the laps before and after, and names the rows.
view Margins(layout: Layout) {
  <g class="margins">
    <linearGradient id="fade">
      <stop offset="0.3" stop-opacity="1"/>
      <stop offset="1" stop-opacity="0.4"/>
    </linearGradient>
    for flip in ["scale(1)", "translate({layout.width}) scale(-1 1)"] {
      <rect
        fill="url(#fade)"
        x="-4"
        width={layout.margin + 4.0}
        height={layout.height()}
        transform={flip}
      />
    }
    for juggler in Juggler.all {
      spot = layout.name_spot(juggler)
      <text class="name" x={spot.x} y={spot.y}>{juggler.title}</text>
    }
    <text class="wide-only" x={layout.margin / 2.0} y={heading_height - 10.0}>"last lap"</text>
    <text class="wide-only" x={layout.width - layout.margin / 2.0} y={heading_height - 10.0}>
      "next lap"
    </text>
  </g>
}
