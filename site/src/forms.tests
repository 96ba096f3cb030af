// Leaving a form in any way but Cancel, which canceling.tests has.
import test_tabs { css, open_tab, role }
import ./playing {
  beat_shown, charted, copy_link, edit_row, finish_search, heading, listed, open_puzzle, rename,
  score, siteswap_field, start_setting, swap, title_field, visit_puzzle,
}
import ./sample_puzzles { awkward_link, four_count, gold_tour, listed_zeo, won_zeo }

with test_tabs

// This is where the Free play button links to.
const three_count = "/?pattern=3p-3-3-3p-3-3_3p-3-3-3p-3-3"

test "going to a screen ends the edit, even if it's the one that was covered" {
  set_time_limit(120s)
  tab = won_zeo()
  (address, link, expected) = each(
    ("/?act=hot-potato", "a[href$='hot-potato']", "Hot potato"),
    (three_count, "nav a", "Free play"),
    (gold_tour("Zeo"), ".puzzles a", "Zeo"),
    ("/?act=hot-potato", ".levels button:first-child", "Untitled puzzle"),
    ("/?act=hot-potato", "", "Zeo"),
  )
  visit_puzzle(tab, address)
  edit_row(tab, 1)
  tab.type(title_field, "Zoë")
  if link is not "" | "nav a" { tab.click("Acts") }
  if link == "" { tab.back() } else { tab.click(css(link)) }
  finish_search()
  expect heading(tab) == expected and listed(tab) == ["Zeo, Par 3, 3 stars"]
}

test "Edit on another row starts the form again" {
  tab = won_zeo()
  visit_puzzle(tab, four_count("ruby-stolen-2_gold-reaches-bo-left", 4))
  swap(tab, "Ada, beat 2", "Bo, beat 2")
  edit_row(tab, 2)
  tab.type(title_field, "Zoë")
  edit_row(tab, 1)
  expect tab.value(title_field) == "" and charted(tab) == "3p 3 3 3 | 3p 3 3 3"
  expect tab.is_focused("Goal 1")
  tab.click("Save")
  expect copy_link(tab) == four_count("ruby-stolen-2_gold-reaches-bo-left", 4)
}

test "going to another pattern ends the setting" {
  tab = start_setting("Chocolate bar")
  tab.back()
  expect heading(tab) == "Free play" and charted(tab) == "2 2 2 2 | 2 2 2 2"
}

test "Free play leaves the setting form for Three-count" {
  tab = open_tab("/")
  tab.click("Free play")
  if each(false, true) { swap(tab, "Ada, beat 1", "Bo, beat 1") }
  tab.click("Set a puzzle")
  tab.click("Free play")
  expect heading(tab) == "Free play" and charted(tab) == "3p 3 3 3p 3 3 | 3p 3 3 3p 3 3"
  swap(tab, "Ada, beat 2", "Ada, beat 3")
  expect charted(tab) == "3p 4 2 3p 3 3 | 3p 3 3 3p 3 3"
}

test "from any form over any screen, Free play is as it is in a new tab, and Back loses no pattern" {
  set_time_limit(120s)
  fresh = open_tab(three_count, browser: "another")
  fresh.click("Pause")

  tab = open_puzzle(awkward_link)
  swap(tab, "Ada, beat 1", "Bo, beat 1")
  address =
    each(three_count, "/?pattern=3p33_3p33", "/?pattern=2_2", "/?act=hot-potato", awkward_link)
  visit_puzzle(tab, address)
  start = charted(tab)
  swap(tab, "Ada, beat 2", "Bo, beat 2")
  tab.press("ctrl+z")
  var purposes: List<Purpose> = [:editing]
  if address.contains("pattern") {
    tab.type(siteswap_field, "4p")
    purposes = each<List<Purpose>>([:setting], [:editing], [:setting, :editing])
  }

  for purpose in purposes {
    if purpose == :setting { tab.click("Set a puzzle") } else { edit_row(tab, 1) }
    tab.click(role(:button, "Next beat"))
  }

  is_new_address = tab.address() != three_count
  tab.click("Free play")
  expect tab.screen() == fresh.screen() and charted(tab) == charted(fresh)
  expect beat_shown(tab) == 1
  if is_new_address {
    tab.back()
    finish_search()
    expect charted(tab) == start and tab.count(css(".setter")) == 0
  }
}

test "an edit hides a refusal, and saving one over the setting form closes both forms" {
  tab = listed_zeo()
  refusal = "It takes 9 clubs, and 8 is the most."
  tab.visit("/?pattern=5_4")
  edit_row(tab, 1)
  expect heading(tab) == "Edit a puzzle" and not tab.is_visible(refusal)
  tab.click("Cancel")
  expect tab.is_visible(refusal) and tab.address() == "/?pattern=5_4"

  tab.click("Free play")
  swap(tab, "Ada, beat 2", "Ada, beat 3")
  tab.click("Set a puzzle")
  rename(tab, "Zoë")
  expect heading(tab) == "Zoë" and score(tab) == "1 swap · par 3"
  tab.back()
  expect heading(tab) == "Free play" and charted(tab) == "3p 4 2 3p 3 3 | 3p 3 3 3p 3 3"
}

test "with Three-count on the chart, Free play only starts afresh if a form is open" {
  tab = open_tab("/")
  tab.click("Free play")
  swap(tab, "Ada, beat 2", "Ada, beat 3")
  tab.click("Undo")
  tab.type(siteswap_field, "4p")
  tab.click("Free play")
  expect tab.value(siteswap_field) == "4p" and tab.is_enabled("Redo")
  for button in ["Set a puzzle", "Free play"] { tab.click(button) }
  expect tab.value(siteswap_field) == "3p 3 3 3p 3 3 | 3p 3 3 3p 3 3" and tab.is_disabled("Redo")
}
