// The clock that the stage and the chart both follow.

// In beats since the show began.
pub var time = 0.0
pub var is_playing = not Window.matches_media("(prefers-reduced-motion: reduce)")
pub var beats_a_minute = 120

task keep_time {
  run while @is_playing

  var last_frame = await Window.next_frame()
  loop {
    now = await Window.next_frame()

    // A hidden tab gets no frames, so a long gap counts as a short one.
    @time += min(now - last_frame, 100.0) / 60_000.0 * F64(@beats_a_minute)
    last_frame = now
  }
}

pub fn toggle() { @is_playing = not @is_playing }
pub fn rewind() { @time = 0.0 }
pub fn set_tempo(tempo: Int) { @beats_a_minute = tempo }

pub fn step() {
  @is_playing = false
  @time = @time.floor() + 1.0
}

// Where a show had got to when a form covered it.
pub type Bookmark { time: F64, is_playing: Bool }

// Starts the clock again, for the form's own show.
pub fn set_aside() -> Bookmark {
  bookmark = Bookmark { time: @time, is_playing: @is_playing }
  rewind()
  bookmark
}

pub fn resume(bookmark: Bookmark) {
  @time = bookmark.time
  @is_playing = bookmark.is_playing
}
