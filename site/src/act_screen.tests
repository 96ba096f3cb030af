import random
import test_tabs { css, open_tab }
import ./plain { Game, Move, Plain }
import ./playing {
  ask_for_hint, commentary, drawn_with, expect_board, finish_search, follow_hints, play, score,
  swap,
}
import ./samples { known }

with test_tabs

test "the goal, the score and the journeys follow each swap" {
  tab = open_tab("/")
  expect tab.texts(css(".goal:not(.met) small")) == ["Catches there: 0 (needs at least 1)"]
  expect tab.texts(css(".facts dd")) == ["6", "6", "5"]
  swap(tab, "Ada, beat 1", "Ada, beat 2")
  swap(tab, "Ada, beat 2", "Bo, beat 2")
  expect tab.texts(css(".journey.dye-gold li"))
    == ["Ada R", "Ada R", "Ada L", "Bo R", "Bo L", "Ada L"]
  expect tab.texts(css(".journey.dye-ruby li")) == ["Bo R", "Bo L"]
  expect tab.texts(css(".journey small")) == ["back in 3 laps", "back in 1 lap"]
  expect tab.texts(css(".goal.met small")) == ["Catches there: 1 (needs at least 1)"]
  expect tab.texts(css(".facts dd")) == ["6", "4", "5"]
  expect score(tab) == "2 swaps · par 1 · your best 2"
  tab.click("Undo")
  expect score(tab) == "1 swap · par 1 · your best 2" and tab.count(css(".met")) == 0
}

// Reads the page back after each move, and again after a reload. Returns the best score.
fn play_give_it_back(moves: [Move]) -> Int? {
  tab = open_tab("/?act=give-it-back")
  tab.click("Pause")
  var game = Game(known("3p 3 3 3 | 3p 3 3 3", 4))
  var best: Int? = none
  for move in moves {
    play(tab, edit game, move)
    expect_board(tab, game)

    (pattern, swaps) = (game.pattern(), game.swaps())
    var met = List<Text>()
    if pattern.keeps_to_itself(0) { met.push("Keep the gold club with Ada") }
    if pattern.keeps_to_itself(1) { met.push("Keep the ruby club with Bo") }
    expect tab.texts(css(".goal.met strong")) == met
    expect tab.count(css(".goal [aria-label='Met']")) == met.size

    is_solved = met.size == 2
    if is_solved { best = min(swaps, best else swaps) }
    expect tab.count(css(".applause .earned")) == if is_solved { stars(swaps) } else { 0 }
    if is_solved {
      expect tab.texts(css(".applause :is(strong, small)")).join(" ") == praise(swaps)
    }

    expect score(tab) == score_line(swaps, best)
  }

  tab.reload()
  expect score(tab) == score_line(game.swaps(), best)
  tab.click("Acts")
  expect tab.count(css("a[href$='give-it-back'] .earned"))
    == (best.map(swaps => stars(swaps)) else 0)
  best
}

table stars(swaps: Int) -> Int {
  1     => 3
  2..=3 => 2
  else  => 1
}

table praise(swaps: Int) -> Str {
  1     => "Flawless! There’s no shorter way."
  2..=3 => "Bravo! It can be done in 1."
  else  => "Got there! It can be done in 1."
}

fn score_line(swaps: Int, best: Int?) -> Text {
  line = "{swaps.with_noun("swap", "swaps")} · par 1"
  if best is some(fewest) { "{line} · your best {fewest}" } else { line }
}

// From the act's start, this swaps the two passes, and wins.
const first_swap = Move.swap(0)

// Each run takes seconds, so these are few and long. attempt.tests draws many more, with no page.
test "a long run of moves shows the chart, count, stars and best that it should" {
  set_time_limit(120s)
  var rng = random.new(each(0..8))
  var moves = List<Move>()
  for _ in 0..40 {
    number = u8(rng.below(256))
    choices: List<Move> = [
      first_swap,
      :swap(number),
      :pick(number),
      :pick(number),
      :let_go,
      :undo,
      :undo,
      :redo,
      :start_over,
    ]
    moves.push(choices[rng.below(choices.size)])
  }

  expect play_give_it_back(moves) is not none
}

test "a best of one star gives way to two and then three" {
  // These picks make the same swap four times, which changes nothing but the count.
  var moves = List.filled_by(8, turn => Move.pick(if turn % 2 == 0 { 2 } else { 4 }))
  moves.extend([first_swap, :undo, :undo, :undo, first_swap, :start_over, :undo, :redo, first_swap])
  expect play_give_it_back(moves) == 1
}

test "a hint names and marks two throws, until a swap is made" {
  tab = open_tab("/?act=hot-potato")
  ask_for_hint(tab)
  expect commentary(tab)
    == "Swap Ada’s throw on beat 1 with Bo’s throw on beat 1. You’re 2 swaps away."
  tab.click("Ada, beat 1")
  expect tab.count(css(".hinted [aria-label$='beat 1']")) == 2
  tab.click("Bo, beat 1")
  expect tab.count(css(".hinted")) == 0
}

test "the page says that it's searching for a hint, and any move calls that off" {
  tab = open_tab("/?act=hot-potato")
  swap(tab, "Ada, beat 1", "Bo, beat 1")
  tab.click("Hint")
  expect commentary(tab) == "Searching for a hint…"
  tab.click(each("Undo", "Bo, beat 2"))
  before = commentary(tab)
  finish_search()
  expect tab.count(css(".hinted")) == 0 and commentary(tab) == before
  ask_for_hint(tab)
  expect tab.count(css(".hinted")) == 2
}

test "a hint's ring leaves a throw while it's refused, and then comes back" {
  tab = open_tab("/?act=give-it-back")
  pattern = Plain.of(program[1].start)
  ask_for_hint(tab)
  expect drawn_with(tab, pattern, "ring") == [0, 1]
  tab.click("Ada, beat 3")
  expect drawn_with(tab, pattern, "ring") == [2, 3, 5, 6, 7]
  tab.click("Ada, beat 3")
  expect drawn_with(tab, pattern, "ring") == [0, 1]
}

test "a hint says when starting over is shorter" {
  tab = open_tab("/?act=give-it-back")
  swap(tab, "Ada, beat 3", "Bo, beat 3")
  ask_for_hint(tab)
  expect commentary(tab) == "It’s more than 1 swap from here, so starting over is shorter."
}

test "following the hints wins every star" {
  set_time_limit(120s)
  tab = open_tab("/")
  tab.click("Pause")
  for index, act in program {
    expect follow_hints(tab) == act.par
    tab.click(if index + 1 < program.size { "Next act" } else { "Count your stars" })
  }

  expect tab.texts(css(".total")) == ["48 of 48 stars"]
}
