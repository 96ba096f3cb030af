import test_tabs { css, wait }
import ./playing { finish_search, open_puzzle, score, swap, title_field }
import ./sample_puzzles { zeo }

with test_tabs

test "Undo can be pressed straight after Copy link" {
  set_time_limit(120s)
  tab = open_puzzle(zeo)
  tab.resize(each(1280, 390), 800)
  swap(tab, "Ada, beat 1", "Bo, beat 1")
  tab.click("Copy link")
  expect tab.is_visible("Link copied.")

  // A click would wait until the button was uncovered.
  tab.point_at("Undo", 30.0, 15.0)
  tab.pointer_down()
  tab.pointer_up()
  expect score(tab) == "0 swaps · par 3"
}

type Place = puzzle | free_play | setter

test "wherever a link is copied, the message is announced, in view, and covers and moves nothing" {
  set_time_limit(120s)
  (place, width) = (each(Place.puzzle, :free_play, :setter), each(340, 390, 700, 1000, 1280))
  tab = open_puzzle(if place == :puzzle { zeo } else { "/?pattern=3p33_3p33" })
  tab.resize(width, 800)
  tab.click("Pause")

  // A held throw has the longest commentary.
  if place == :setter { tab.click("Set a puzzle") } else { tab.click("Ada, beat 6") }
  finish_search()
  tab.hover("Copy link")
  controls = css(".app :is(a, button, input, select, textarea, .chart)")
  before = tab.bounding_boxes(controls)

  tab.click("Copy link")
  announced = ":is([role=status], [aria-live])"
  for box in tab.bounding_boxes(css("{announced} *", text: "Link copied.")) {
    expect 0.0 <= box.x and box.x + box.width <= F64(width)
    expect 0.0 <= box.y and box.y + box.height <= 800.0
    expect not before.any(control => control.overlaps(box))
  }

  expect tab.bounding_boxes(controls) == before
}

test "the message goes after five seconds, or sooner if there's something else to say" {
  tab = open_puzzle("/?pattern=3p33_3p33")
  tab.click("Pause")
  ending = each("time", "a pick", "another screen", "another goal", "a title")
  if ending is "another goal" | "a title" { tab.click("Set a puzzle") }
  finish_search()
  for _ in 0..2 {
    tab.click("Copy link")
    wait(4s)
    expect tab.texts(css(".copy-notice")) == ["Link copied."]
  }

  match ending {
    "time" => wait(1100ms)
    "a pick" => tab.click("Ada, beat 1")
    "another screen" => tab.click("Set a puzzle")
    "another goal" => tab.type("Goal 1: Club", "Ruby")
    else => tab.type(title_field, "Gift")
  }

  expect not tab.is_visible("Link copied.")
}
