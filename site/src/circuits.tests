import ./samples { Sample, known, slot_in }

test "a cascade on a loop of four is one circuit of three laps" {
  pattern = known("3 3 3 3 | 4 2 3 3", 4)
  expect all_circuits(pattern) == [[0, 6, 4, 2], [1], [3, 7, 5]]
  expect all_circuits(pattern).map(circuit => lap_count(pattern, circuit)) == [3, 1, 2]
  expect share_circuit(pattern, 5, 7) and not share_circuit(pattern, 1, 3)
}

test "the circuits share out the throws and the clubs" (sample: Sample) {
  pattern = sample.pattern()
  circuits = all_circuits(pattern)
  expect circuits.flat_map(circuit => circuit).sorted() == pattern.slots()
  expect circuits.sum(circuit => lap_count(pattern, circuit)) == pattern.club_count()
}

test "a swap splits one circuit or joins two" (sample: Sample, first: u8) {
  pattern = sample.pattern()
  a = slot_in(pattern, first)
  for b in pattern.slots() {
    swapped = pattern.swapped(a, b) catch _ { continue }
    change = if share_circuit(pattern, a, b) { 1 } else { -1 }
    expect all_circuits(swapped).size == all_circuits(pattern).size + change
  }
}
