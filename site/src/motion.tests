import ./clubs { clubs_of }
import ./samples { Sample, known }

fn distance(a: Point, b: Point) -> F64 { (a.x - b.x).hypot(a.y - b.y) }

test "a hand that's about to throw holds exactly one club" (sample: Sample, turn: u8) {
  pattern = sample.pattern()
  time = F64(turn / 2) - 0.25
  grip = hand_at(hand_of(turn), time)
  gaps = clubs_of(pattern).map(club => distance(club_at(pattern, club, time).center, grip))
  expect gaps.count(gap => (gap - grip_to_center).abs() < 0.000001) == 1
}

test "no club jumps as it's caught or thrown" (sample: Sample, beat: u8) {
  pattern = sample.pattern()
  for club in clubs_of(pattern) {
    for time in [F64(beat) - dwell, F64(beat)] {
      (before, after) =
        (club_at(pattern, club, time - 0.0001), club_at(pattern, club, time + 0.0001))
      expect distance(before.center, after.center) < 1.0
    }
  }
}

// The scene runs from (-310, -30) to (310, 382), and no part of a club is over 31 from its center.
test "no club leaves the scene" (sample: Sample, beat: u8) {
  pattern = sample.pattern()
  for club in clubs_of(pattern) {
    for tenth in 0..10 {
      center = club_at(pattern, club, F64(beat) + F64(tenth) / 10.0).center
      expect center.x.abs() + 31.0 <= 310.0 and -30.0 + 31.0 <= center.y <= 382.0 - 31.0
    }
  }
}

// Ada's ears are the highest part of either head. They reach y = 144 as she nods and turns.
test "a 3 peaks clear of the heads, and each higher throw peaks higher still" {
  mark = each("", "p")
  slot = each(0..4)
  var limit = 144.0 - 31.0
  for (throw, rest) in [(3, "3 3"), (4, "4 4"), (5, "1 1"), (6, "2 2")] {
    row = "{throw}{mark} {throw}{mark} {rest}"
    pattern = known("{row} | {row}", throw)
    peak = flying(pattern, slot, 0.5).center.y
    expect pattern.height(slot) == throw and peak <= limit
    limit = peak - 25.0
  }
}
