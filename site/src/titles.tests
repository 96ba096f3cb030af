// A title that's saved in Edit outranks any link's.
import test_tabs { BrowserTab, css, open_tab }
import ./playing {
  add_ruby_home, charted, copy_link, edit_row, finish_search, heading, listed, open_puzzle, score,
  swap, visit_puzzle, win_zoe,
}

with test_tabs

const zeo = "/?puzzle=3p33_3p33&goals=gold-tours_ruby-home&title=Zeo&ceiling=6"

const copied_zoe =
  "/?puzzle=3p-3-3-3p-3-3_3p-3-3-3p-3-3&goals=gold-tours_ruby-home&title=Zo%C3%AB&ceiling=6"

// Gives the first row a title.
fn rename(tab: BrowserTab, title: Str) {
  edit_row(tab, 1)
  tab.type("Title (optional)", title)
  tab.click("Save")
}

fn remove(tab: BrowserTab) {
  for button in ["Acts", css(".puzzles button.icon"), "Remove", "Close"] { tab.click(button) }
}

// Sets the puzzle that `zeo` links to.
fn set_and_play(tab: BrowserTab, title: Str) {
  tab.click("Free play")
  tab.click("Set a puzzle")
  add_ruby_home(tab)
  tab.type("Title (optional)", title)
  finish_search()
  tab.click("Play it")
}

test "a dealt puzzle keeps its name when Back leads to the link that it was dealt with" {
  tab = open_tab("/")
  for button in ["Acts", "Deal Easy"] { tab.click(button) }
  finish_search()
  swap(tab, "Ada, beat 2", "Bo, beat 2")
  first = charted(tab)
  for button in ["Acts", "Deal Easy"] { tab.click(button) }
  finish_search()
  rename(tab, "Tuesday")
  for _ in 0..2 { tab.back() }
  for _ in 0..2 {
    finish_search()
    expect charted(tab) == first and score(tab) == "1 swap · par 2" and heading(tab) == "Tuesday"
    expect listed(tab) == ["Tuesday, Par 2, 0 stars"]
    tab.reload()
  }
}

test "a mended title outlasts Back and its old link, but only in this browser" {
  tab = open_puzzle(zeo)
  win_zoe(tab)
  for button in ["Acts", css(".puzzles a")] { tab.click(button) }
  finish_search()
  rename(tab, "Zoë")
  tab.back()
  finish_search()
  expect listed(tab) == ["Zoë, Par 3, 3 stars"]

  tab.visit(zeo)
  expect tab.is_visible("Searching for par…") and heading(tab) == "Zoë"
  finish_search()
  expect heading(tab) == "Zoë" and tab.title() == "Zoë · Steal My Clubs"
  expect copy_link(tab) == copied_zoe and heading(open_puzzle(zeo, browser: "friend")) == "Zeo"
}

test "a saved title, even an empty one, holds in every tab until its row is removed" {
  (first, second) = (open_puzzle(zeo), open_puzzle(zeo))
  swap(first, "Ada, beat 1", "Bo, beat 1")
  rename(first, "Zoë")
  second.reload()
  finish_search()
  expect heading(second) == "Zoë"
  swap(second, "Ada, beat 1", "Bo, beat 2")
  expect listed(second) == ["Zoë, Par 3, 0 stars"]

  rename(second, "")
  visit_puzzle(second, zeo)
  expect heading(second) == "Untitled puzzle"

  remove(second)
  visit_puzzle(second, zeo)
  expect heading(second) == "Zeo" and score(second) == "0 swaps · par 3"
  swap(second, "Ada, beat 1", "Bo, beat 1")
  visit_puzzle(second, zeo.replace("Zeo", "Ann"))
  expect listed(second) == ["Ann, Par 3, 0 stars"]
}

test "setting the same puzzle replaces its saved title, if it's given one" {
  tab = open_puzzle(zeo)
  win_zoe(tab)
  rename(tab, "Zoë")
  set_and_play(tab, each("", "  "))
  expect heading(tab) == "Zoë"
  set_and_play(tab, "Gift")
  expect listed(tab) == ["Gift, Par 3, 3 stars"]
  visit_puzzle(tab, zeo)
  expect heading(tab) == "Gift" and listed(tab) == ["Gift, Par 3, 3 stars"]
}

test "a title is saved with another ceiling too, and the old link opens the puzzle as it was" {
  tab = open_puzzle(zeo)
  win_zoe(tab)
  edit_row(tab, 1)
  tab.type("Ceiling", "5")
  tab.type("Title (optional)", "Zoë")
  finish_search()
  tab.click("Save")
  visit_puzzle(tab, zeo.replace("ceiling=6", "ceiling=5"))
  expect heading(tab) == "Zoë"
  visit_puzzle(tab, zeo)
  expect heading(tab) == "Zeo" and score(tab) == "0 swaps · par 3"
  expect listed(tab) == ["Zoë, Par 3, 3 stars"]
}

test "a row from before titles were saved keeps its stars and swaps, and takes a link's title" {
  tab = open_tab("/")
  id = "3p-3-3-3p-3-3_3p-3-3-3p-3-3 6 gold-tours ruby-home"
  row = `{"query":"QUERY","par":3,"turn":0,"best":3,"route":[[0,1]]}`.replace(
    "QUERY",
    copied_zoe[2..],
  )
  tab.store(:local, "steal-my-clubs.puzzles", "\{\"entries\":\{\"{id}\":{row}}}")
  expect listed(tab) == ["Zoë, Par 3, 3 stars"]
  visit_puzzle(tab, zeo)
  expect score(tab) == "1 swap · par 3 · your best 3" and listed(tab) == ["Zeo, Par 3, 3 stars"]
}
