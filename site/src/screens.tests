import test_tabs { css, open_tab, role }
import ./playing { beat_shown, edit_row, finish_search, heading, listed, open_puzzle, score, swap }
import ./sample_puzzles { list_two_puzzles, set_gold_tour, zeo, zoe }

with test_tabs

test "going to any screen or form starts the show on beat 1" {
  tab = list_two_puzzles()
  tab.click("Pause")
  ways: List<List<Text>> = [
    ["Acts", css("a[href$='hot-potato']")],
    ["Acts", css(".puzzles a[href*='Zeo']")],
    ["Acts", "Edit Zeo"],
    ["Save"],
    ["Free play"],
    ["Start from a classic", "Three-count"],
    ["Set a puzzle"],
    ["Play it"],
  ]
  for buttons in ways {
    finish_search()
    tab.click(role(:button, "Next beat"))
    for button in buttons { tab.click(button) }
    expect beat_shown(tab) == 1
  }
}

test "a linked puzzle's show begins again when its par is found" {
  tab = open_tab(zeo)
  tab.click(role(:button, "Next beat"))
  expect tab.is_visible("Searching for par…") and beat_shown(tab) == 2
  finish_search()
  expect score(tab) == "0 swaps · par 3" and beat_shown(tab) == 1
}

// A puzzle that's opened again would give its row the title in its link.
test "starting free play afresh doesn't reopen the puzzle that's being left" {
  tab = open_tab("/")
  set_gold_tour(tab, "Zeo")
  swap(tab, "Ada, beat 1", "Bo, beat 1")
  _ = open_puzzle(zoe)
  edit_row(tab, 1)
  tab.click("Free play")
  expect heading(tab) == "Free play" and listed(tab) == ["Zoë, Par 3, 0 stars"]
}
