// Lemmas about the number of clubs.
part of clubs

// Each of the first `throws` throws either feeds a slot of its own lap, or crosses into the next.
proof fn each_landing_saves_a_club(pattern: Pattern, throws: Size) {
  require throws <= pattern.size()

  spec (size, landings) = (pattern.size(), pattern.landings)
  claim range_list(0, size).count(slot => not landings[..throws].has(slot))
    == size - throws + landings[..throws].count(landing => landing >= 2 * pattern.beats)

  if throws > 0 {
    each_landing_saves_a_club(pattern, throws - 1)
    last = landings[throws - 1]
    if last < size {
      count_differs_at(
        range_list(0, size),
        last,
        slot => not landings[..throws].has(slot),
        slot => not landings[..throws - 1].has(slot),
      )
    }
  }
}

proof fn first_lap_is_as_listed(pattern: Pattern, turn: Slot) {
  require turn < pattern.size()
  claim needs_a_new_club(pattern, turn) == not pattern.landings.has(turn)
}

// No two throws land at one place in the loop, so there's one for every place.
proof fn later_laps_are_fed(pattern: Pattern, turn: Int) {
  require turn >= pattern.size()
  claim not needs_a_new_club(pattern, turn)

  place = endless.place_of(pattern, turn)
  pigeonhole_in_range(
    pattern.landings,
    landing => endless.place_of(pattern, landing),
    0,
    pattern.size(),
  )
  if pattern.landings.find_where(landing => endless.place_of(pattern, landing) == place)
      is some(slot) {
    // This is the repeat of that slot whose throw lands on the turn.
    thrown = turn + slot - pattern.landings[slot]
    prove thrown >= 0 and endless.place_of(pattern, thrown) == slot
  }
}
