import test_tabs { BrowserTab, css, open_tab, wait }
import ./playing { swap }

with test_tabs

fn expect_nobody_hidden(tab: BrowserTab) {
  card = tab.bounding_box(css(".applause"))
  expect not tab.bounding_boxes(css(".club, .ada, .bo, .glove")).any(box => box.overlaps(card))
}

test "no club goes behind the card on gold's whole journey in The grand tour" {
  set_time_limit(120s)
  tab = open_tab("/?act=grand-tour")
  tab.resize(each(1280, 390), 800)
  tab.set_frame_rate(10)
  swap(tab, "Ada, beat 1", "Ada, beat 2")
  swap(tab, "Ada, beat 1", "Bo, beat 2")
  expect tab.count(css(".applause .earned")) == 3
  expect tab.texts(css(".journey.dye-gold small")) == ["back in 3 laps"]

  // Three laps take six seconds, and the clubs glide to their places for half of one first.
  for _ in 0..65 {
    wait(100ms)
    expect_nobody_hidden(tab)
  }
}
