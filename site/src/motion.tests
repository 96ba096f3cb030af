import ./clubs { clubs_of }
import ./samples { Sample }

fn distance(a: Point, b: Point) -> F64 { (a.x - b.x).hypot(a.y - b.y) }

test "a hand that's about to throw holds exactly one club" (sample: Sample, turn: u8) {
  pattern = sample.pattern()
  time = F64(turn / 2) - 0.25
  grip = hand_at(hand_of(turn), time)
  gaps = clubs_of(pattern).map(club => distance(club_at(pattern, club, time).center, grip))
  expect gaps.count(gap => (gap - grip_to_center).abs() < 0.000001) == 1
}

test "no club jumps as it's caught or thrown" (sample: Sample, beat: u8) {
  pattern = sample.pattern()
  for club in clubs_of(pattern) {
    for time in [F64(beat) - dwell, F64(beat)] {
      (before, after) =
        (club_at(pattern, club, time - 0.0001), club_at(pattern, club, time + 0.0001))
      expect distance(before.center, after.center) < 1.0
    }
  }
}

// The scene runs from (-310, 0) to (310, 382), and no part of a club is over 31 from its center.
test "no club leaves the scene" (sample: Sample, beat: u8) {
  pattern = sample.pattern()
  for club in clubs_of(pattern) {
    for tenth in 0..10 {
      center = club_at(pattern, club, F64(beat) + F64(tenth) / 10.0).center
      expect center.x.abs() + 31.0 <= 310.0 and 31.0 <= center.y <= 382.0 - 31.0
    }
  }
}
