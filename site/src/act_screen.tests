import test_tabs { css, open_tab }
import ./playing { commentary, swap }
import ./wording { slot_label }

with test_tabs

test "the goal, the score and the journeys follow each swap" {
  tab = open_tab("/")
  expect tab.texts(css(".goal:not(.met) small")) == ["Catches there: 0 of 2"]
  expect tab.texts(css(".facts dd")) == ["6", "6", "5"]
  swap(tab, "Ada, beat 1", "Ada, beat 2")
  swap(tab, "Ada, beat 2", "Bo, beat 2")
  expect tab.texts(css(".journey.dye-gold li"))
    == ["Ada R", "Ada R", "Ada L", "Bo R", "Bo L", "Ada L"]
  expect tab.texts(css(".journey.dye-ruby li")) == ["Bo R", "Bo L"]
  expect tab.texts(css(".journey small")) == ["back in 3 laps", "back in 1 lap"]
  expect tab.texts(css(".goal.met small")) == ["Catches there: 1 of 6"]
  expect tab.texts(css(".facts dd")) == ["6", "4", "5"]
  expect tab.texts(css(".score")) == ["2 swaps · par 1 · your best 2"]
  tab.click("Undo")
  expect tab.texts(css(".score")) == ["1 swap · par 1 · your best 2"]
    and tab.count(css(".met")) == 0
}

test "a hint names and marks two throws, until a swap is made" {
  tab = open_tab("/?act=hot-potato")
  tab.click("Hint")
  expect commentary(tab)
    == "Swap Ada’s throw on beat 1 with Bo’s throw on beat 1. You’re 2 swaps away."
  tab.click("Ada, beat 1")
  expect tab.count(css(".hinted [aria-label$='beat 1']")) == 2
  tab.click("Bo, beat 1")
  expect tab.count(css(".hinted")) == 0
}

test "a hint says when starting over is shorter" {
  tab = open_tab("/?act=give-it-back")
  swap(tab, "Ada, beat 3", "Bo, beat 3")
  tab.click("Hint")
  expect commentary(tab) == "It’s more than 1 swap from here, so starting over is shorter."
}

test "following the hints wins every star" {
  set_time_limit(120s)
  tab = open_tab("/")
  tab.click("Pause")
  for index, act in program {
    for _ in 0..act.par {
      tab.click("Hint")
      labels = act.start.slots().map(slot => slot_label(slot))
      hinted = labels.filter(label => tab.count(css(".hinted [aria-label='{label}']")) == 1)
      swap(tab, hinted[0], hinted[1])
    }

    tab.click(if index + 1 < program.size { "Next act" } else { "Count your stars" })
  }

  expect tab.texts(css(".total")) == ["48 of 48 stars"]
}
