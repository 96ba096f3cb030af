import test_tabs { BrowserTab, css, open_tab }
import ./playing { charted, heading, score, swap }

with test_tabs

fn solve_first_act_in_two(tab: BrowserTab) {
  swap(tab, "Ada, beat 2", "Ada, beat 3")
  swap(tab, "Ada, beat 1", "Bo, beat 1")
}

test "solving an act earns stars, and leads to a fresh one" {
  tab = open_tab("/")
  expect not tab.is_visible("Next act")
  solve_first_act_in_two(tab)
  expect tab.count(css(".applause .earned")) == 2 and tab.is_visible("It can be done in 1.")
  tab.click("Bo, beat 6")
  tab.click("Next act")
  expect charted(tab) == "3p 3 3 3 | 3p 3 3 3"
  expect tab.count(css(".picked, .applause")) == 0 and tab.is_disabled("Undo")
  expect score(tab) == "0 swaps · par 1"
}

test "a worse try leaves the best score, and a reload opens the first unsolved act" {
  tab = open_tab("/")
  swap(tab, "Ada, beat 1", "Bo, beat 1")
  tab.click("Start over")
  solve_first_act_in_two(tab)
  tab.reload()
  expect heading(tab) == "Give it back"
  tab.click("Acts")
  expect tab.texts(css(".total")) == ["3 of 48 stars"]
  tab.click(css("a[href$='lucky-seven']"))
  expect heading(tab) == "Lucky seven"
  expect tab.count(css("dialog")) == 0 and tab.count(css(".club")) == 7
}

test "two tabs keep each other's scores" {
  (first, second) = (open_tab("/"), open_tab("/?act=give-it-back"))
  solve_first_act_in_two(first)
  swap(second, "Ada, beat 1", "Bo, beat 1")
  first.click("Acts")
  expect first.texts(css(".total")) == ["5 of 48 stars"]
}

test "a wrong address and unreadable scores still give a game" {
  tab = open_tab("/?act=nothing")
  tab.store(:local, "steal-my-clubs.scores", "junk")
  tab.reload()
  expect heading(tab) == "Sticky fingers"
}

test "an act can still be won when the browser has no room for its score" {
  tab = open_tab("/")
  tab.set_storage_full(true)
  swap(tab, "Ada, beat 1", "Bo, beat 1")
  tab.click("Next act")
  expect heading(tab) == "Give it back"
}

test "with every act solved, the page opens on the first" {
  tab = open_tab("/")
  bests = program.map(act => "\"{act.id}\":{act.par + 3}").join(",")
  tab.store(:local, "steal-my-clubs.scores", "\{\"fewest_swaps\":\{{bests}}}")
  tab.reload()
  tab.click("Acts")
  expect heading(tab) == "Sticky fingers" and tab.texts(css(".total")) == ["16 of 48 stars"]
}
