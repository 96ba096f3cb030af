import test_tabs { BrowserTab, css }
import ./playing {
  add_ruby_home, answer, charted, copy_link, costs, edit_row, finish_search, heading, listed,
  open_puzzle, remove, saved, score, swap, title_field, visit_puzzle,
}
import ./sample_puzzles { four_count, win_gold_tour, won_zeo, zeo }

with test_tabs

test "the ceiling can go back up and a goal be added, and a friend gets the edited puzzle" {
  tab = open_puzzle(four_count("gold-passed", 3))
  swap(tab, "Ada, beat 2", "Bo, beat 2")
  tab.click("Undo")
  edit_row(tab, 1)
  expect tab.texts(css("label option")) == ["3", "4"] and answer(tab) == "Par is 3."
  tab.type("Ceiling", "4")
  expect answer(tab) == "Par is 2."
  add_ruby_home(tab)
  expect answer(tab) == "Par is 3."
  tab.click("Save")
  link = copy_link(tab)
  expect link == four_count("gold-passed_ruby-home", 4) and tab.address() == link
  expect listed(tab) == ["Untitled puzzle, Par 3, 0 stars"]
  for player in [tab, open_puzzle(link, browser: "friend")] {
    expect charted(player) == "3p 3 3 3 | 3p 3 3 3" and score(player) == "0 swaps · par 3"
    expect player.texts(css(".goal strong"))
      == ["Make every throw of the gold club a pass", "Keep the ruby club with Bo"]
  }
}

fn expect_no_save(tab: BrowserTab) {
  expect tab.texts(css(".actions button")) == ["Cancel"]
  tab.press_in(title_field, "enter")
  expect heading(tab) == "Edit a puzzle"
}

test "Save isn't offered without a par, or with a long title" {
  tab = open_puzzle(four_count("gold-passed_ruby-home", 4))
  swap(tab, "Ada, beat 2", "Bo, beat 2")
  tab.click("Undo")
  before = saved(tab)
  edit_row(tab, 1)
  tab.type("Ceiling", "3")
  expect_no_save(tab)
  expect answer(tab) == "There’s no way in 4 swaps or fewer."
  expect_no_save(tab)

  tab.type("Ceiling", "4")
  tab.click("Remove goal 2")
  tab.type("Goal 1", "Through all four hands")
  expect answer(tab) == "The pattern already meets all the goals."
  expect_no_save(tab)

  tab.type("Goal 1", "Passed on every throw")
  add_ruby_home(tab)
  tab.type(title_field, "x".repeat(41))
  expect answer(tab) == "Par is 3." and tab.is_visible("A title can have 40 characters at most.")
  expect_no_save(tab)
  tab.click("Cancel")
  expect saved(tab) == before and listed(tab) == ["Untitled puzzle, Par 3, 0 stars"]
}

test "an edit's swaps are on the chart, even if its link was already open" {
  tab = open_puzzle(four_count("gold-passed", 3))
  swap(tab, "Ada, beat 2", "Bo, beat 2")
  visit_puzzle(tab, four_count("gold-passed", 4))
  edit_row(tab, 1)
  tab.type("Ceiling", "4")
  finish_search()
  tab.click("Save")
  expect score(tab) == "1 swap · par 2" and listed(tab) == ["Untitled puzzle, Par 2, 0 stars"]
}

test "Save goes by what other tabs have done since the form opened" {
  (editing, other) = (won_zeo(), open_puzzle(zeo))
  is_removed = each(true, false)
  edit_row(editing, 1)
  editing.type(title_field, "Zoë")
  other.click("Undo")
  if is_removed { remove(other, "Zeo") }
  editing.click("Save")
  expect score(editing)
    == if is_removed { "0 swaps · par 3" } else { "2 swaps · par 3 · your best 3" }
  expect listed(other) == ["Zoë, Par 3, {if is_removed { 0 } else { 3 }} stars"]
}

test "a tab that has the old puzzle open doesn't bring its row back" {
  (other, editing) = (won_zeo(), open_puzzle(zeo))
  edit_row(editing, 1)
  editing.type("Ceiling", "5")
  finish_search()
  editing.click("Save")
  expect score(other) == "0 swaps · par 3" and score(editing) == "3 swaps · par 3 · your best 3"
  expect listed(other) == ["Zeo, Par 3, 3 stars"]
}

test "the keyboard can edit, save and cancel" {
  tab = won_zeo()
  tab.press_in("Acts", "enter")
  tab.press_in("Edit Zeo", "enter")
  expect tab.is_focused("Goal 1")
  finish_search()
  tab.type(title_field, "Zoë")
  if each(true, false) {
    tab.press("enter")
    expect heading(tab) == "Zoë"
  } else {
    for key in ["tab", "tab", "enter"] { tab.press(key) }
    expect heading(tab) == "Zeo"
  }

  expect tab.is_focused("Acts")
  tab.press("ctrl+z")
  expect score(tab) == "2 swaps · par 3 · your best 3"
}

fn fewer_stars(left: Int) -> Text {
  "This changes what it takes to win, so your stars would go from 3 to {left}."
}

test "the form says what a lower ceiling costs, and Save costs just that" {
  tab = won_zeo()
  edit_row(tab, 1)
  expect costs(tab) == []
  tab.click("Remove goal 1")
  tab.type("Goal 1", "Number of circuits")
  tab.type("Goal 1: Circuits", "4 circuits")
  expect costs(tab) == [fewer_stars(0)]
  tab.type("Ceiling", "3")
  expect costs(tab)
    == [fewer_stars(0), "Your swap number 2 goes over this ceiling, so you’d keep 1 of 3."]
  tab.click("Save")
  expect score(tab).starts_with("1 swap") and not score(tab).contains("best")
  expect charted(tab) == "3 3 3 3p 3 3 | 3 3 3 3p 3 3"
}

test "a best that's kept earns its stars by the new par" {
  tab = open_puzzle(four_count("gold-passed", 3))
  for beat in 2..=4 { swap(tab, "Ada, beat {beat}", "Bo, beat {beat}") }
  tab.click("Start over")
  edit_row(tab, 1)
  tab.type("Ceiling", "4")
  expect costs(tab) == [fewer_stars(2)]
  tab.click("Save")
  expect score(tab) == "0 swaps · par 2 · your best 3"
  expect listed(tab) == ["Untitled puzzle, Par 2, 2 stars"]
}

test "an edit that makes one row the same as another says so, and joins them in its own place" {
  tab = open_puzzle("{four_count("gold-passed", 4)}&title=High")
  for beat in 2..=3 { swap(tab, "Ada, beat {beat}", "Bo, beat {beat}") }
  visit_puzzle(tab, zeo)
  win_gold_tour(tab)
  visit_puzzle(tab, "{four_count("gold-passed", 3)}&title=Low")
  for beat in 2..=4 { swap(tab, "Ada, beat {beat}", "Bo, beat {beat}") }
  edit_row(tab, 3)
  tab.type("Ceiling", "3")
  expect costs(tab)
    == ["You already have this puzzle as “Low”. Saving makes them one row, with that one’s swaps."]
  tab.click("Save")
  expect heading(tab) == "High" and score(tab) == "3 swaps · par 3 · your best 3"
  expect listed(tab) == ["Zeo, Par 3, 3 stars", "High, Par 3, 3 stars"]
}
