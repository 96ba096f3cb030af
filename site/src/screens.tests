import test_tabs { css, role }
import ./playing { beat_shown, finish_search }
import ./sample_puzzles { list_two_puzzles }

with test_tabs

test "going to any screen or form starts the show on beat 1" {
  tab = list_two_puzzles()
  tab.click("Pause")
  ways: List<List<Text>> = [
    ["Acts", css("a[href$='hot-potato']")],
    ["Acts", css(".puzzles a[href*='Zeo']")],
    ["Acts", "Edit Zeo"],
    ["Save"],
    ["Free play"],
    ["Start from a classic", "Three-count"],
    ["Set a puzzle"],
    ["Play it"],
  ]
  for buttons in ways {
    finish_search()
    tab.click(role(:button, "Next beat"))
    for button in buttons { tab.click(button) }
    expect beat_shown(tab) == 1
  }
}
