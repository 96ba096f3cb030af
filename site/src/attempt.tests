import ./notation
import ./plain { Game, Move, Plain }
import ./samples { Sample, known, slot_in }
import ./solver { solve }

fn play_both(start: Pattern, moves: [Move]) {
  var attempt = Attempt(start), game = Game(start)
  for move in moves {
    match move {
      :pick(_) => {}
      :swap(_) | :let_go => attempt.let_go()
      :undo => attempt.undo()
      :redo => attempt.redo()
      :start_over => attempt.start_over()
    }

    for slot in game.play(move) { attempt.pick(slot) }

    expect Plain.of(attempt.pattern()) == game.pattern() and attempt.swaps() == game.swaps()
    expect attempt.can_undo() == game.can_undo() and attempt.can_redo() == game.can_redo()
    expect attempt.picked == game.held
    for slot in start.slots() {
      expect attempt.offer(slot).map(pattern => Plain.of(pattern)) == game.offer(slot)
    }
  }
}

test "any run of moves leaves the pattern and the count that a plain game has" (
  sample: Sample,
  moves: List<Move>,
) {
  play_both(sample.pattern(), moves)
}

test "so does every run of five moves" {
  choices: List<Move> = [:swap(0), :swap(5), :pick(1), :undo, :redo, :start_over]
  for run in 0..choices.size.pow(5) {
    moves = List.filled_by(5, step => choices[run / choices.size.pow(step) % choices.size])
    play_both(known("3p 3 3 3 | 3p 3 3 3", 4), moves)
  }
}

test "a swap that puts the pattern back still counts" {
  start = known("3 3 3 3 | 3 3 3 3", 4)
  var attempt = Attempt(start)
  for slot in [0, 1, 1, 0] { attempt.pick(slot) }
  expect attempt.pattern() == start and attempt.swaps() == 2
  attempt.start_over()
  expect attempt.swaps() == 0
}

test "a hint takes no step, and loses none that could be redone" {
  var attempt = Attempt(known("3 3 3 3 | 3 3 3 3", 4))
  for slot in [2, 3] { attempt.pick(slot) }
  attempt.undo()
  attempt.pick(4)
  attempt.ask_for_hint()
  attempt.give_hint(solve(attempt.pattern(), [:tours(:gold)], 1), 1)
  expect attempt.hinted == [0, 1] and attempt.picked is none
  expect not attempt.can_undo() and attempt.can_redo()
}

test "a saved route gives back the pattern and the count, and can be undone a swap at a time" (
  sample: Sample,
  picks: List<u8>,
) {
  start = sample.pattern()
  var played = Attempt(start)
  for number in picks { played.pick(slot_in(start, number)) }

  var resumed = Attempt.resumed(start, played.route())
  expect resumed.news is none
  for _ in 0..=played.swaps() {
    expect resumed.position == played.position and resumed.can_undo() == played.can_undo()
    resumed.undo()
    played.undo()
  }
}

test "a saved route is only followed as far as its swaps can be made" {
  start = known("3 3 3 3 | 3 3 3 3", 4)
  broken: Swap = each((0, 4), (2, 2), (0, 8), (99, 0))
  resumed = Attempt.resumed(start, [(0, 1), broken, (2, 3)])
  expect notation.of_pattern(resumed.pattern()) == "3p 3 3 3 | 3p 3 3 3" and resumed.swaps() == 1
}
