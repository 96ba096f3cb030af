import test_tabs { BrowserTab, css, open_tab, wait }
import ./playing {
  charted, copy_link, finish_search, follow_hints, listed, open_puzzle, score, swap,
}

with test_tabs

fn deal_from_acts(tab: BrowserTab, level: Str) {
  tab.click("Acts")
  tab.click("Deal {level}")
  finish_search()
}

test "the hints win a deal in its par, and its applause deals another like it" {
  set_time_limit(120s)
  (level, par) = each(("Easy", 2), ("Medium", 3), ("Hard", 4))
  tab = open_tab("/")
  tab.click("Pause")
  deal_from_acts(tab, level)
  expect tab.count(css("dialog")) == 0 and score(tab) == "0 swaps · par {par}" and listed(tab) == []
  first = tab.address()
  expect follow_hints(tab) == par and listed(tab) == ["Untitled puzzle, Par {par}, 3 stars"]
  expect tab.texts(css(".applause button")) == ["Deal {level}"]
  tab.click("Deal {level}")
  finish_search()
  expect tab.address() != first and score(tab) == "0 swaps · par {par}"
}

test "a reload keeps a dealt puzzle, and Undo takes its swaps back" {
  tab = open_tab("/")
  deal_from_acts(tab, "Medium")
  (goals, start, link) = (tab.texts(css(".goal strong")), charted(tab), copy_link(tab))
  for beat in [2, 3] { swap(tab, "Ada, beat {beat}", "Bo, beat {beat}") }
  made = charted(tab)
  tab.reload()
  finish_search()
  expect tab.texts(css(".goal strong")) == goals and charted(tab) == made
  expect score(tab) == "2 swaps · par 3" and tab.address() == link
  for _ in 0..2 { tab.click("Undo") }
  expect charted(tab) == start and tab.is_disabled("Undo")
}

const par_one = "/?puzzle=3p333_3p333&goals=gold-home_ruby-home&ceiling=4"

test "a puzzle of par 1 offers an Easy deal" {
  tab = open_puzzle(par_one)
  swap(tab, "Ada, beat 1", "Bo, beat 1")
  tab.click("Deal Easy")
  expect tab.texts(css(".applause button")) == ["Dealing…"]
  finish_search()
  expect score(tab) == "0 swaps · par 2"
}

test "a deal that's left behind takes the player nowhere" {
  tab = open_puzzle(par_one)
  swap(tab, "Ada, beat 1", "Bo, beat 1")
  if each(true, false) {
    tab.click("Deal Easy")
    tab.click("Undo")
  } else {
    tab.click("Acts")
    tab.click("Deal Medium")
    tab.click("Close")
  }

  wait(1s)
  expect tab.address() == par_one
}

test "a change of level in mid-deal gives the later one" {
  tab = open_tab("/")
  tab.click("Acts")
  tab.click("Deal Medium")
  tab.click("Deal Easy")
  wait(1s)
  expect score(tab) == "0 swaps · par 2"
  tab.back()
  expect tab.address() == "/"
}
