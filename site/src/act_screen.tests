import test_tabs { css, open_tab }
import ./notation
import ./plain { Game, Move }
import ./playing { charted, commentary, swap }
import ./wording { slot_label }

with test_tabs

test "the goal, the score and the journeys follow each swap" {
  tab = open_tab("/")
  expect tab.texts(css(".goal:not(.met) small")) == ["Catches there: 0 of 2"]
  expect tab.texts(css(".facts dd")) == ["6", "6", "5"]
  swap(tab, "Ada, beat 1", "Ada, beat 2")
  swap(tab, "Ada, beat 2", "Bo, beat 2")
  expect tab.texts(css(".journey.dye-gold li"))
    == ["Ada R", "Ada R", "Ada L", "Bo R", "Bo L", "Ada L"]
  expect tab.texts(css(".journey.dye-ruby li")) == ["Bo R", "Bo L"]
  expect tab.texts(css(".journey small")) == ["back in 3 laps", "back in 1 lap"]
  expect tab.texts(css(".goal.met small")) == ["Catches there: 1 of 6"]
  expect tab.texts(css(".facts dd")) == ["6", "4", "5"]
  expect tab.texts(css(".score")) == ["2 swaps · par 1 · your best 2"]
  tab.click("Undo")
  expect tab.texts(css(".score")) == ["1 swap · par 1 · your best 2"]
    and tab.count(css(".met")) == 0
}

type Moves = List<Move> where it.size <= 16

// The act has two goals, which are met together often enough for a short run to win and lose it.
fn play_give_it_back(moves: [Move]) {
  tab = open_tab("/?act=give-it-back")
  tab.click("Pause")
  var game = Game(notation.known("3p 3 3 3 | 3p 3 3 3", 4))
  var best: Int? = none
  for move in moves {
    if move is not :pick(_) { tab.press("escape") }
    match move {
      :undo => if game.can_undo() { tab.click("Undo") }
      :redo => if game.can_redo() { tab.click("Redo") }
      :start_over => if game.swaps() > 0 { tab.click("Start over") }
      else => {}
    }

    for slot in game.play(move) { tab.click(game.pattern().tosses[slot].label()) }

    (pattern, swaps) = (game.pattern(), game.swaps())
    expect charted(tab) == pattern.siteswap()
    expect tab.is_disabled("Undo") == not game.can_undo()
    expect tab.is_disabled("Redo") == not game.can_redo()
    expect tab.is_disabled("Start over") == (swaps == 0)

    var met = List<Text>()
    if pattern.keeps_to_itself(0) { met.push("Keep the gold club with Ada") }
    if pattern.keeps_to_itself(1) { met.push("Keep the ruby club with Bo") }
    expect tab.texts(css(".goal.met strong")) == met
    expect tab.count(css(".goal [aria-label='Met']")) == met.size

    is_solved = met.size == 2
    if is_solved { best = min(swaps, best else swaps) }
    expect tab.count(css(".applause .earned")) == if is_solved { stars(swaps) } else { 0 }
    expect tab.texts(css(".score")) == [score_line(swaps, best)]
  }

  tab.reload()
  expect tab.texts(css(".score")) == [score_line(0, best)]
  tab.click("Acts")
  expect tab.count(css("a[href$='give-it-back'] .earned"))
    == (best.map(swaps => stars(swaps)) else 0)
}

table stars(swaps: Int) -> Int {
  1     => 3
  2..=3 => 2
  else  => 1
}

fn score_line(swaps: Int, best: Int?) -> Text {
  line = "{swaps.with_noun("swap", "swaps")} · par 1"
  if best is some(fewest) { "{line} · your best {fewest}" } else { line }
}

test "any run of moves shows the chart, count, stars and best that it should" (moves: Moves) {
  play_give_it_back(moves)
}

// Swap 0 is of the two passes, which wins the act from its start.
test "a best of one star gives way to two and then three" {
  detour: List<Move> = [:pick(2), :pick(4)]
  play_give_it_back(
    detour
      + detour
      + detour
      + detour
      + [:swap(0), :undo, :undo, :undo, :swap(0), :start_over, :undo, :redo, :swap(0)]
  )
}

test "a hint names and marks two throws, until a swap is made" {
  tab = open_tab("/?act=hot-potato")
  tab.click("Hint")
  expect commentary(tab)
    == "Swap Ada’s throw on beat 1 with Bo’s throw on beat 1. You’re 2 swaps away."
  tab.click("Ada, beat 1")
  expect tab.count(css(".hinted [aria-label$='beat 1']")) == 2
  tab.click("Bo, beat 1")
  expect tab.count(css(".hinted")) == 0
}

test "a hint says when starting over is shorter" {
  tab = open_tab("/?act=give-it-back")
  swap(tab, "Ada, beat 3", "Bo, beat 3")
  tab.click("Hint")
  expect commentary(tab) == "It’s more than 1 swap from here, so starting over is shorter."
}

test "following the hints wins every star" {
  set_time_limit(120s)
  tab = open_tab("/")
  tab.click("Pause")
  for index, act in program {
    for _ in 0..act.par {
      tab.click("Hint")
      labels = act.start.slots().map(slot => slot_label(slot))
      hinted = labels.filter(label => tab.count(css(".hinted [aria-label='{label}']")) == 1)
      swap(tab, hinted[0], hinted[1])
    }

    tab.click(if index + 1 < program.size { "Next act" } else { "Count your stars" })
  }

  expect tab.texts(css(".total")) == ["48 of 48 stars"]
}
