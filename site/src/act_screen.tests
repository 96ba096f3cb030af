import test_tabs { css, open_tab }
import ./playing { swap }

with test_tabs

test "the goal, the score and the journeys follow each swap" {
  tab = open_tab("/")
  expect tab.texts(css(".goal:not(.met) small")) == ["Catches there: 0 of 2"]
  expect tab.texts(css(".facts dd")) == ["6", "6", "5"]
  swap(tab, "Ada, beat 1", "Ada, beat 2")
  swap(tab, "Ada, beat 2", "Bo, beat 2")
  expect tab.texts(css(".journey.dye-gold li"))
    == ["Ada R", "Ada R", "Ada L", "Bo R", "Bo L", "Ada L"]
  expect tab.texts(css(".journey.dye-ruby li")) == ["Bo R", "Bo L"]
  expect tab.texts(css(".journey small")) == ["back in 3 laps", "back in 1 lap"]
  expect tab.texts(css(".goal.met small")) == ["Catches there: 1 of 6"]
  expect tab.texts(css(".facts dd")) == ["6", "4", "5"]
  expect tab.texts(css(".score")) == ["2 swaps · par 1 · your best 2"]
  tab.click("Undo")
  expect tab.texts(css(".score")) == ["1 swap · par 1 · your best 2"]
    and tab.count(css(".met")) == 0
}
