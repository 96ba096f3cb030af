import test_tabs { css, open_tab, role }
import ./playing {
  charted, copy_link, finish_search, listed, open_puzzle, remove, score, swap, visit_puzzle,
}
import ./sample_puzzles { again, awkward_link, awkward_title, four_count, win_gold_tour }

with test_tabs

test "a puzzle is listed from its first swap, and adds nothing to the acts' stars" {
  tab = open_puzzle(awkward_link)
  tab.click("Ada, beat 3")
  tab.click("Ada, beat 3")
  expect listed(tab) == [] and tab.stored_keys(:local).is_empty()
  swap(tab, "Ada, beat 2", "Bo, beat 2")
  tab.click("Undo")
  expect listed(tab) == ["{awkward_title}, Par 3, 0 stars"]
  win_gold_tour(tab)
  expect listed(tab) == ["{awkward_title}, Par 3, 3 stars"]
  tab.visit("/")
  tab.click("Acts")
  expect tab.texts(css(".total")) == ["0 of 48 stars"]
  tab.click(css(".puzzles a"))
  finish_search()
  expect score(tab) == "3 swaps · par 3 · your best 3" and copy_link(tab) == awkward_link
}

test "puzzles that differ only in their ceilings are scored apart, and can be told apart" {
  tab = open_tab("/")
  for ceiling in [4, 3] {
    visit_puzzle(tab, four_count("gold-passed", ceiling))
    for beat in 2..=4 { swap(tab, "Ada, beat {beat}", "Bo, beat {beat}") }
  }

  expect listed(tab) == ["Untitled puzzle, Par 3, 3 stars", "Untitled puzzle, Par 2, 2 stars"]
  tab.click("Acts")
  expect tab.texts(css(".puzzles small")) == [
    "Make every throw of the gold club a pass",
    "Par 3 · ceiling 3 · 3p 3 3 3 | 3p 3 3 3",
    "Make every throw of the gold club a pass",
    "Par 2 · ceiling 4 · 3p 3 3 3 | 3p 3 3 3",
  ]
}

test "only a swap brings a puzzle to the top, and going between them mixes no swaps" {
  tab = open_puzzle(four_count("gold-passed", 4))
  swap(tab, "Ada, beat 2", "Ada, beat 3")
  visit_puzzle(tab, four_count("gold-passed", 3))
  for beat in 2..=3 { swap(tab, "Ada, beat {beat}", "Bo, beat {beat}") }
  tab.click("Acts")
  tab.click(css(".puzzles a[href$='ceiling=4']"))
  finish_search()
  expect charted(tab) == "3p 4 2 3 | 3p 3 3 3"
  for button in ["Undo", "Redo", "Start over", "Undo"] { tab.click(role(:button, button)) }
  expect listed(tab)[0] == "Untitled puzzle, Par 3, 0 stars"
  swap(tab, "Ada, beat 1", "Bo, beat 1")
  expect listed(tab)[0] == "Untitled puzzle, Par 2, 0 stars"
  tab.back()
  finish_search()
  expect charted(tab) == "3p 3p 3p 3 | 3p 3p 3p 3" and score(tab) == "2 swaps · par 3"
}

test "a puzzle that copies an act shares nothing with it, whichever is played" {
  (act, copied) = ("/?act=give-it-back", "/?puzzle=3p333_3p333&goals=gold-home_ruby-home&ceiling=4")
  (played, other) = each((act, copied), (copied, act))
  tab = open_puzzle(played)
  swap(tab, "Ada, beat 1", "Bo, beat 1")
  expect score(tab) == "1 swap · par 1 · your best 1"
  visit_puzzle(tab, other)
  expect score(tab) == "0 swaps · par 1"
}

test "what was saved before there were puzzles still opens, and a puzzle leaves it alone" {
  saved = [
    ("steal-my-clubs.scores", `{"fewest_swaps":{"give-it-back":2}}`),
    ("steal-my-clubs.routes", `{"by_act":{"give-it-back":[[2,4]]}}`),
  ]
  tab = open_tab("/")
  for (key, text) in saved { tab.store(:local, key, text) }
  visit_puzzle(tab, awkward_link)
  win_gold_tour(tab)
  remove(tab, awkward_title)
  tab.visit("/?act=give-it-back")
  expect score(tab) == "1 swap · par 1 · your best 2"
  for (key, text) in saved { expect tab.stored(:local, key) == text }
}

test "tabs keep each other's puzzles, and one that's left open brings back no title or swaps" {
  (first, second) = (open_puzzle(awkward_link), open_puzzle(four_count("gold-passed", 4)))
  swap(first, "Ada, beat 1", "Bo, beat 1")
  swap(second, "Ada, beat 2", "Bo, beat 2")
  third = open_puzzle(again)
  swap(first, "Ada, beat 1", "Bo, beat 2")
  expect listed(third) == ["Again, Par 3, 0 stars", "Untitled puzzle, Par 2, 0 stars"]
  remove(second, "Again")
  expect score(first) == "0 swaps · par 3" and score(third) == "0 swaps · par 3"
  expect score(second) == "1 swap · par 2" and listed(first) == ["Untitled puzzle, Par 2, 0 stars"]
}

test "thinking better of a removal keeps the puzzle" {
  tab = open_puzzle(again)
  win_gold_tour(tab)
  tab.click("Acts")
  tab.click("Remove Again")
  tab.press("escape")
  tab.click("Close")
  expect listed(tab) == ["Again, Par 3, 3 stars"]
}

test "a puzzle can be won when the browser has no room, or its list can't be read" {
  tab = open_tab("/")
  if each(true, false) {
    tab.set_storage_full(true)
  } else {
    tab.store(:local, "steal-my-clubs.puzzles", "junk")
  }

  visit_puzzle(tab, awkward_link)
  win_gold_tour(tab)
  expect tab.count(css(".applause .earned")) == 3
}
