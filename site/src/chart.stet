// The looping chart of throws.
import ./chart_layout { Layout, heading_height }
import ./clubs { clubs_of, dye_of }
import ./hands { Juggler, hand_of }
import ./notation
import ./pattern { Pattern }

var window_width = Window.size().0

task follow_window {
  loop {
    await Window.wait_for(["resize"])
    @window_width = Window.size().0
  }
}

pub view Chart(pattern: Pattern) {
  live layout = Layout.fitting(pattern, @window_width)
  live all_clubs = clubs_of(pattern)

  <svg
    class="chart"
    viewBox="0 0 {@layout.width} {@layout.height()}"
    role="group"
    aria-label="Chart of throws"
  >
    <Columns layout={@layout}/>
    for slot in pattern.slots() {
      <g class="line dye-{dye_of(slot, @all_clubs).name}">
        <path class="casing" d={@layout.path(pattern, slot)}/>
        <path class="ink" d={@layout.path(pattern, slot)}/>
      </g>
    }
    for slot in pattern.slots() {
      <g
        class="throw dye-{dye_of(slot, @all_clubs).name}"
        transform="translate({@layout.spot(slot).svg()})"
      >
        <circle class="disc" r="20"/>
        <text>{notation.of_throw(pattern, slot)}</text>
      </g>
    }
    <Margins layout={@layout}/>
  </svg>
}

view Columns(layout: Layout) {
  for beat in 0..layout.beats {
    side = hand_of(2 * beat).side
    <g class="beat beat-{side.name}">
      <rect
        x={layout.x_at(F64(beat) - 0.5)}
        width={layout.lap_width() / F64(layout.beats)}
        height={layout.height()}
      />
      <text x={layout.x_at(F64(beat))} y={heading_height - 10.0}>
        <tspan>{beat + 1}</tspan>" {side.name}"
      </text>
    </g>
  }
}

// Fades out the laps before and after, and names the rows.
view Margins(layout: Layout) {
  <g class="margins">
    <linearGradient id="fade">
      <stop offset="0.3" stop-opacity="1"/>
      <stop offset="1" stop-opacity="0.4"/>
    </linearGradient>
    <rect fill="url(#fade)" width={layout.margin} height={layout.height()}/>
    <rect
      fill="url(#fade)"
      width={layout.margin}
      height={layout.height()}
      transform="translate({layout.width} 0) scale(-1 1)"
    />
    for juggler in Juggler.all {
      <text class="name" x={max(layout.margin / 5.0, 19.0)} y={layout.row(juggler)}>
        {juggler.title}
      </text>
    }
    <text class="wide-only" x={layout.margin / 2.0} y={heading_height - 10.0}>"last lap"</text>
    <text class="wide-only" x={layout.width - layout.margin / 2.0} y={heading_height - 10.0}>
      "next lap"
    </text>
  </g>
}
