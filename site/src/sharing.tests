import test_tabs { open_tab }
import ./playing { open_puzzle, score, swap }

with test_tabs

const zeo = "/?puzzle=3p33_3p33&goals=gold-tours_ruby-home&title=Zeo&ceiling=6"

test "Undo can be pressed straight after Copy link" {
  set_time_limit(120s)
  tab = open_puzzle(zeo)
  tab.resize(each(1280, 390), 800)
  swap(tab, "Ada, beat 1", "Bo, beat 1")
  tab.click("Copy link")
  expect tab.is_visible("Link copied.")

  // A click would wait until the button was uncovered.
  tab.point_at("Undo", 30.0, 15.0)
  tab.pointer_down()
  tab.pointer_up()
  expect score(tab) == "0 swaps · par 3"
}
