import test_tabs { BrowserTab, css, open_blank_tab, open_tab, wait }
import ./playing { beat_shown, swap, x_of }

with test_tabs

// Ada stands at x = -185 and Bo at 185, and their right hands are on the left of the screen.
fn hand_with_gold(tab: BrowserTab) -> Text {
  x = x_of(tab, ".gold .club")
  if x < -185.0 { "Ada R" } else if x < 0.0 { "Ada L" } else if x < 185.0 { "Bo R" } else { "Bo L" }
}

test "after a swap, the gold club on the stage goes round all four hands" {
  tab = open_tab("/")
  tab.click("Pause")
  swap(tab, "Ada, beat 1", "Bo, beat 1")
  wait(1s)
  expect tab.count(css(".club")) == 6
  for hand in ["Ada R", "Bo L", "Bo R", "Ada L", "Ada R"] {
    expect hand_with_gold(tab) == hand
    expect tab.texts(css(".dye-gold .now")) == [hand]
    for _ in 0..3 { tab.click("Next beat") }
  }

  // The chart agrees that gold is now on beat 4 of Bo's row.
  expect tab.attribute(css(".playhead .gold"), "cy") == "234"
  expect beat_shown(tab) == 4
}

test "the clubs keep to the tempo, and stop when paused" {
  tab = open_tab("/")
  tab.type("Tempo", "60")
  wait(3s)
  expect hand_with_gold(tab) == "Ada L"
  tab.click("Pause")
  wait(3s)
  expect hand_with_gold(tab) == "Ada L"
  tab.click("Play")
  wait(3s)
  expect hand_with_gold(tab) == "Ada R"
}

test "the key has each shade of the journeys' chips, and says what it means" {
  tab = open_tab("/?act=give-it-back")
  tab.click("Pause")
  (shade, words, hands) = each(
    (".now", "where it was last thrown from", "Ada R"),
    (".away:not(.now)", "with the other juggler", "Bo"),
    (":not(.away, .now)", "with its owner", "Ada"),
  )
  expect tab.texts(css(".shades p:has(.chip{shade})")) == [words]
  chips = tab.texts(css(".journey.dye-gold .chip{shade}"))
  expect not chips.is_empty() and chips.all(chip => chip.starts_with(hands))
}

test "on the stage, gold peaks above the heads and in view, however high it's thrown" {
  set_time_limit(120s)
  (siteswap, height) = each(("3_3", 3), ("6622_3333", 6))
  tab = open_blank_tab()
  tab.set_reduced_motion(true)
  tab.resize(each(1280, 390), 800)
  tab.visit("/?pattern={siteswap}")

  // At a beat a second, a club is in the air for 0.6 s less than its height.
  tab.set_frame_rate(10)
  tab.type("Tempo", "60")
  tab.click("Play")
  wait(500ms * height - 200ms)
  gold = tab.bounding_box(css(".gold .club"))
  expect tab.bounding_box(css(".scene")).y < gold.y
  expect gold.y + gold.height < tab.bounding_box(css(".scene .ada")).y
}
