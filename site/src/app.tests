import test_tabs { BrowserTab, css, open_tab }
import ./playing {
  charted, finish_search, heading, open_puzzle, siteswap_field, swap, title_field, visit_puzzle,
}
import ./sample_puzzles { awkward_link, awkward_title, win_gold_tour }

with test_tabs

test "the keyboard can swap, let go, undo and redo" {
  tab = open_tab("/")
  tab.press_in("Ada, beat 3", "enter")
  tab.press("escape")
  tab.press_in("Ada, beat 1", "enter")
  tab.press("tab")
  tab.press("space")
  expect charted(tab) == "3p 3 3 3 3 3 | 3p 3 3 3 3 3"
  tab.press("ctrl+z")
  expect charted(tab) == "3 3 3 3 3 3 | 3 3 3 3 3 3"
  tab.press("ctrl+shift+z")
  expect tab.is_visible("Next act")
}

test "P pauses before anything has the focus, but not while a siteswap is typed" {
  tab = open_tab("/")
  tab.press("p")
  expect tab.is_visible("Play")
  tab.click("Free play")
  tab.press_in(siteswap_field, "p")
  expect tab.is_visible("Play")
}

test "reading the help doesn't drop a held throw" {
  tab = open_tab("/")
  tab.click("Ada, beat 1")
  tab.click("How to play")
  expect tab.is_visible("Let go of a throw")
  tab.press("escape")
  expect tab.count(css("dialog")) == 0 and tab.count(css(".picked")) == 1
}

test "the keys work straight after reading the help that lists them" {
  tab = open_tab("/")
  tab.click("Ada, beat 1")
  tab.click("How to play")
  tab.click("Close")
  tab.press("p")
  expect tab.is_visible("Play")
}

test "every key works from every stop of the Tab key, apart from the siteswap field" {
  set_time_limit(120s)
  tab = open_tab(each("/?act=give-it-back", "/?pattern=3p-3-3-3_3p-3-3-3"))
  tab.click("Pause")
  swap(tab, "Ada, beat 2", "Ada, beat 3")
  swap(tab, "Bo, beat 2", "Bo, beat 3")
  swap(tab, "Ada, beat 2", "Bo, beat 2")
  tab.press("ctrl+z")

  // The history has a step to spare each way, so no control is disabled while it has the focus.
  for stop in 0..30 {
    tab.click("Ada, beat 1")
    tab.focus("Acts")
    for _ in 0..stop { tab.press("tab") }
    if tab.count(css("#siteswap:focus")) == 1 { continue }

    tab.press("p")
    expect tab.count(css("button[aria-label='Pause']")) == 1
    tab.press("n")
    expect tab.count(css("button[aria-label='Play']")) == 1

    // An open tooltip would take the Escape, but those keys have hidden it.
    tab.press("escape")
    expect tab.count(css(".picked")) == 0
    tab.press("ctrl+z")
    expect charted(tab) == "3p 4 2 3 | 3p 3 3 3"
    tab.press("ctrl+shift+z")
    expect charted(tab) == "3p 4 2 3 | 3p 4 2 3"
  }
}

test "a key that's pressed with no show on isn't kept for the next one" {
  tab = open_tab("/?pattern=nonsense")
  tab.press("p")
  tab.click("Back to the show")
  expect tab.is_visible("Pause")
}

test "/index.html opens the act that / would" {
  expect heading(open_tab("/index.html")) == "Sticky fingers"
  expect heading(open_tab("/index.html?act=hot-potato")) == "Hot potato"
}

test "a swap in a pattern opened at /index.html can be undone, and outlasts a reload" {
  tab = open_tab("/index.html?pattern=3p-3-3-3_3p-3-3-3")
  swap(tab, "Ada, beat 1", "Bo, beat 1")
  expect charted(tab) == "3 3 3 3 | 3 3 3 3" and not tab.is_disabled("Undo")
  tab.reload()
  expect charted(tab) == "3 3 3 3 | 3 3 3 3"
}

test "whatever the query, the page looks and acts the same at /index.html as at /" {
  set_time_limit(120s)
  query = each(
    "",
    "?act=lucky-seven",
    "?act=nothing",
    "?pattern=4-2-3-3_3-3-3-3",
    "?pattern=3p+3+3+3%20%7C%203p+3+3+3",
    "?pattern=3-3-3-3%26_3-3-3-3",
    "?from=a-friend&act=hot-potato&pattern=2-2-2-2_2-2-2-2",
  )
  var seen = List<List<Text>>()
  for path in ["/", "/index.html"] {
    tab = open_tab("/?act=crossfire", browser: path)
    tab.visit("{path}{query}")
    var screens: List<Text> = [shown(tab)]
    if tab.is_visible(css(".chart")) { swap(tab, "Ada, beat 2", "Bo, beat 2") }
    screens.push(shown(tab))
    tab.reload()
    screens.push(shown(tab))
    tab.back()
    screens.push(shown(tab))
    seen.push(screens)
  }

  expect seen[1] == seen[0]
}

// All that the page shows, apart from its address.
fn shown(tab: BrowserTab) -> Text { "{tab.screen().cut('\n').1 else ""} {charted(tab)}" }

test "the longest loop fits a phone" {
  tab = open_tab("/?act=whats-yours-is-mine")
  tab.resize(340, 700)
  expect not tab.overflows_horizontally(css("html"))
  expect tab.bounding_box("Bo, beat 8").width >= 30.0
}

fn expect_inside(tab: BrowserTab, outer: Str, parts: Str) {
  (frame, boxes) = (tab.bounding_box(css(outer)), tab.bounding_boxes(css("{outer} :is({parts})")))
  expect not boxes.is_empty() and not tab.overflows_horizontally(css(outer))
  expect boxes.all(box => frame.x <= box.x and box.x + box.width <= frame.x + frame.width)
  expect not tab.overflows_horizontally(css("html"))
}

test "setting, playing and listing a puzzle fit the window, even with the widest title" {
  set_time_limit(120s)
  title = "W".repeat(40)
  tab = open_tab("/?pattern=3p33_3p33")
  tab.resize(each(340, 390, 1000), 700)
  tab.click("Pause")
  tab.click("Set a puzzle")
  tab.click("Add a goal")
  tab.type("Goal 2", "Caught more by the other")
  tab.type(title_field, title)
  finish_search()
  expect_inside(tab, ".brief", "button, select, input")

  tab.type("Goal 2", "Kept with its owner")
  tab.type("Goal 2: Club", "Ruby")
  finish_search()
  tab.click("Play it")
  win_gold_tour(tab)
  expect_inside(tab, ".brief", "h1")
  expect_inside(tab, ".board", "button")
  expect_inside(tab, "body", ".applause")
  tab.click("Acts")
  expect_inside(tab, ".playbill", "a, button")
  tab.click("Remove {title}")
  expect_inside(tab, ".confirm", "button")
}

test "the editor fits the window, even when it quotes the widest title" {
  set_time_limit(120s)
  tab = open_tab("/")
  tab.resize(each(340, 1000), 700)
  tab.click("Pause")
  for (ceiling, title) in [(4, "W".repeat(40)), (3, "Low")] {
    visit_puzzle(tab, "/?puzzle=3p333_3p333&goals=gold-passed&title={title}&ceiling={ceiling}")
    swap(tab, "Ada, beat 2", "Bo, beat 2")
  }

  tab.click("Acts")
  tab.click("Edit Low")
  tab.type("Ceiling", "4")
  finish_search()
  expect tab.count(css(".costs p")) == 1
  expect_inside(tab, ".brief", "button, select, input, p")
}

test "the help explains setting, dealing and editing" {
  tab = open_tab("/")
  tab.click("How to play")
  expect tab.texts(css(".help strong"))[4..]
    == ["Set a puzzle.", "Deal a puzzle.", "Edit a puzzle."]
}

test "random use of a puzzle or the setter breaks nothing" {
  set_time_limit(120s)
  is_setting = each(true, false)
  tab = open_puzzle(if is_setting { "/?pattern=3p333_3p333" } else { awkward_link })
  tab.set_frame_rate(4)
  tab.click("Pause")
  if is_setting { tab.click("Set a puzzle") } else { win_gold_tour(tab) }
  tab.run_random_steps(60)
}

test "random use of the editor breaks nothing" {
  set_time_limit(120s)
  tab = open_puzzle(awkward_link)
  tab.set_frame_rate(4)
  tab.click("Pause")
  win_gold_tour(tab)
  tab.click("Acts")
  tab.click("Edit {awkward_title}")
  tab.run_random_steps(60)
}

test "random use breaks nothing" {
  set_time_limit(120s)
  tab = open_tab(each("/", "/?act=lucky-seven", "/?pattern=3p-3-3-3_3p-3-3-3"))
  tab.set_frame_rate(4)
  tab.click("Pause")
  tab.run_random_steps(80)
}
