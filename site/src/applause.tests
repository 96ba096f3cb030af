import test_tabs { BrowserTab, css, open_tab, wait }
import ./acts { program }
import ./playing { heading, swap }
import ./solver { solve }
import ./wording { slot_label }

with test_tabs

fn expect_nobody_hidden(tab: BrowserTab) {
  card = tab.bounding_box(css(".applause"))
  expect not tab.bounding_boxes(css(".club, .ada, .bo, .glove")).any(box => box.overlaps(card))
}

test "no club goes behind the card on gold's whole journey in The grand tour" {
  set_time_limit(120s)
  tab = open_tab("/?act=grand-tour")
  tab.resize(each(1280, 390), 800)
  tab.set_frame_rate(10)
  swap(tab, "Ada, beat 1", "Ada, beat 2")
  swap(tab, "Ada, beat 1", "Bo, beat 2")
  expect tab.count(css(".applause .earned")) == 3
  expect tab.texts(css(".journey.dye-gold small")) == ["back in 3 laps"]

  // Three laps take six seconds, and the clubs glide to their places for half of one first.
  for _ in 0..65 {
    wait(100ms)
    expect_nobody_hidden(tab)
  }
}

// motion.tests checks that no club of any pattern leaves the scene, so a card that's clear of the
// scene hides none at any moment. The last act has the widest button.
test "the card is in full view and clear of the scene, in a window of any shape" {
  set_time_limit(120s)
  act = program[each(0, 9, program.size - 1)]
  tab = open_tab("/?act={act.id}")
  tab.click("Pause")
  for (a, b) in solve(act.start, act.goals, act.par) else panic("par can't be reached") {
    swap(tab, slot_label(a), slot_label(b))
  }

  for width in [340, 390, 699, 700, 999, 1000, 1280, 1920] {
    for height in [400, 650, 800, 1200] {
      tab.resize(width, height)
      (card, stage) = (tab.bounding_box(css(".applause")), tab.bounding_box(css(".stage")))
      expect not card.overlaps(tab.bounding_box(css(".scene")))
      expect stage.x <= card.x and card.x + card.width <= stage.x + stage.width
      expect stage.y <= card.y and card.y + card.height <= stage.y + stage.height
      expect_nobody_hidden(tab)
    }
  }
}

test "the card doesn't move the chart, and the tent doesn't cover it" {
  tab = open_tab("/")
  tab.resize(each(1280, 390), 800)
  before = tab.bounding_box(css(".chart"))
  swap(tab, "Ada, beat 1", "Bo, beat 1")
  expect tab.bounding_box(css(".chart")) == before
  tab.click("Next act")
  expect heading(tab) == "Give it back"
}
