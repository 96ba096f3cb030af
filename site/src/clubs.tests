import ./samples { Sample, known }

test "clubs on one circuit share a color, and only the first two are prizes" {
  clubs = clubs_of(known("3 3 3 3 | 4 2 3 3", 4))
  expect clubs.map(club => club.dye) == [:gold, :ruby, :gold, :blue, :gold, :blue]
  expect clubs.map(club => club.prize) == [some(:gold), some(:ruby), none, none, none, none]
}

// This model knows nothing of circuits. It hands each club on, a throw at a time.
test "each club is where a plain simulation puts it" (sample: Sample) {
  pattern = sample.pattern()
  clubs = clubs_of(pattern)
  var arriving = Map<Int, Int>(), used = 0
  for turn in 0..10 * pattern.size() {
    slot = turn % pattern.size()
    number = arriving.get(turn) else used
    if number == used { used += 1 }
    expect clubs[number].flight_at(pattern, F64(turn / 2) + 0.25) == Flight { slot, elapsed: 0.25 }

    landing = turn - slot + pattern.landings[slot]
    expect not arriving.has(landing)
    arriving[landing] = number
  }

  expect used == clubs.size and used == pattern.club_count()
}
