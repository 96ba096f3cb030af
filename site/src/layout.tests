// Every screen fits the window, even on a narrow phone.
import test_tabs { BrowserTab, css, open_tab }
import ./playing { finish_search, swap, title_field, visit_puzzle }
import ./sample_puzzles { win_gold_tour }

with test_tabs

test "the longest loop fits a phone" {
  tab = open_tab("/?act=whats-yours-is-mine")
  tab.resize(340, 700)
  expect not tab.overflows_horizontally(css("html"))
  expect tab.bounding_box("Bo, beat 8").width >= 30.0
}

fn expect_inside(tab: BrowserTab, outer: Str, parts: Str) {
  (frame, boxes) = (tab.bounding_box(css(outer)), tab.bounding_boxes(css("{outer} :is({parts})")))
  expect not boxes.is_empty() and not tab.overflows_horizontally(css(outer))
  expect boxes.all(box => frame.x <= box.x and box.x + box.width <= frame.x + frame.width)
  expect not tab.overflows_horizontally(css("html"))
}

test "setting, playing and listing a puzzle fit the window, even with the widest title" {
  set_time_limit(120s)
  title = "W".repeat(40)
  tab = open_tab("/?pattern=3p33_3p33")
  tab.resize(each(340, 390, 1000), 700)
  tab.click("Pause")
  tab.click("Set a puzzle")
  tab.click("Add a goal")
  tab.type("Goal 2", "Caught more by the other")
  tab.type(title_field, title)
  finish_search()
  expect_inside(tab, ".brief", "button, select, input")

  tab.type("Goal 2", "Kept with its owner")
  tab.type("Goal 2: Club", "Ruby")
  finish_search()
  tab.click("Play it")
  win_gold_tour(tab)
  expect_inside(tab, ".brief", "h1")
  expect_inside(tab, ".board", "button")
  expect_inside(tab, "body", ".applause")
  tab.click("Acts")
  expect_inside(tab, ".playbill", "a, button")
  tab.click("Remove {title}")
  expect_inside(tab, ".confirm", "button")
}

test "the editor fits the window, even when it quotes the widest title" {
  set_time_limit(120s)
  tab = open_tab("/")
  tab.resize(each(340, 1000), 700)
  tab.click("Pause")
  for (ceiling, title) in [(4, "W".repeat(40)), (3, "Low")] {
    visit_puzzle(tab, "/?puzzle=3p333_3p333&goals=gold-passed&title={title}&ceiling={ceiling}")
    swap(tab, "Ada, beat 2", "Bo, beat 2")
  }

  tab.click("Acts")
  tab.click("Edit Low")
  tab.type("Ceiling", "4")
  finish_search()
  expect tab.count(css(".costs p")) == 1
  expect_inside(tab, ".brief", "button, select, input, p")
}
