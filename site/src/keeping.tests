// Nothing that a player makes is lost by leaving it and coming back.
import test_tabs { css, open_tab }
import ./playing { charted, swap }

with test_tabs

const made = "3p 4 2 3p 3 3 | 3p 3 3 3p 3 3"

test "a pattern made in free play outlasts a reload" {
  tab = open_tab("/")
  tab.click("Free play")
  swap(tab, "Ada, beat 2", "Ada, beat 3")
  tab.reload()
  expect charted(tab) == made
}

test "Back returns to the pattern that a classic replaced" {
  tab = open_tab("/")
  tab.click("Free play")
  swap(tab, "Ada, beat 2", "Ada, beat 3")
  tab.click("Start from a classic")
  tab.click("Four-club warm-up")
  tab.back()
  expect charted(tab) == made
  tab.forward()
  expect charted(tab) == "2p 2 2p 2 | 2p 2 2p 2"
}

test "Enter in the siteswap field, with nothing new in it, leaves the swaps to undo" {
  tab = open_tab("/")
  tab.click("Free play")
  swap(tab, "Ada, beat 2", "Ada, beat 3")
  tab.press_in("Or write a siteswap", "enter")
  expect charted(tab) == made and not tab.is_disabled("Undo")
}

test "an act's swaps outlast a reload" {
  tab = open_tab("/?act=hot-potato")
  swap(tab, "Ada, beat 1", "Bo, beat 1")
  tab.reload()
  expect charted(tab) == "3p 3 3 3 3 3 | 3p 3 3 3 3 3"
  expect tab.texts(css(".score")) == ["1 swap · par 2"]
}
