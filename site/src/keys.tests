import test_tabs { css, open_tab }
import ./playing { charted, siteswap_field, swap }

with test_tabs

test "the keyboard can swap, let go, undo and redo" {
  tab = open_tab("/")
  tab.press_in("Ada, beat 3", "enter")
  tab.press("escape")
  tab.press_in("Ada, beat 1", "enter")
  tab.press("tab")
  tab.press("space")
  expect charted(tab) == "3p 3 3 3 3 3 | 3p 3 3 3 3 3"
  tab.press("ctrl+z")
  expect charted(tab) == "3 3 3 3 3 3 | 3 3 3 3 3 3"
  tab.press("ctrl+shift+z")
  expect tab.is_visible("Next act")
}

test "P pauses before anything has the focus, but not while a siteswap is typed" {
  tab = open_tab("/")
  tab.press("p")
  expect tab.is_visible("Play")
  tab.click("Free play")
  tab.press_in(siteswap_field, "p")
  expect tab.is_visible("Play")
}

test "the keys work straight after reading the help that lists them" {
  tab = open_tab("/")
  tab.click("Ada, beat 1")
  tab.click("How to play")
  tab.click("Close")
  tab.press("p")
  expect tab.is_visible("Play")
}

test "every key works from every stop of the Tab key, apart from the siteswap field" {
  set_time_limit(120s)
  tab = open_tab(each("/?act=give-it-back", "/?pattern=3p-3-3-3_3p-3-3-3"))
  tab.click("Pause")
  swap(tab, "Ada, beat 2", "Ada, beat 3")
  swap(tab, "Bo, beat 2", "Bo, beat 3")
  swap(tab, "Ada, beat 2", "Bo, beat 2")
  tab.press("ctrl+z")

  // The history has a step to spare each way, so no control is disabled while it has the focus.
  for stop in 0..30 {
    tab.click("Ada, beat 1")
    tab.focus("Acts")
    for _ in 0..stop { tab.press("tab") }
    if tab.count(css("#siteswap:focus")) == 1 { continue }

    tab.press("p")
    expect tab.count(css("button[aria-label='Pause']")) == 1
    tab.press("n")
    expect tab.count(css("button[aria-label='Play']")) == 1

    // An open tooltip would take the Escape, but those keys have hidden it.
    tab.press("escape")
    expect tab.count(css(".picked")) == 0
    tab.press("ctrl+z")
    expect charted(tab) == "3p 4 2 3 | 3p 3 3 3"
    tab.press("ctrl+shift+z")
    expect charted(tab) == "3p 4 2 3 | 3p 4 2 3"
  }
}

test "a key that's pressed with no show on isn't kept for the next one" {
  tab = open_tab("/?pattern=nonsense")
  tab.press("p")
  tab.click("Back to the show")
  expect tab.is_visible("Pause")
}
