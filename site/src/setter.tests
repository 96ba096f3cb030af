import test_tabs { BrowserTab, css, open_tab, role, wait }
import ./classics { Classic }
import ./goal_kinds { settable_goals }
import ./plain { Plain }
import ./playing {
  answer, charted, copy_link, drawn_with, finish_search, heading, open_puzzle, score, swap,
  title_field, verdict,
}
import ./sample_puzzles { awkward_link, awkward_title }

with test_tabs

fn start_setting(classic: Str) -> BrowserTab {
  tab = open_tab("/?pattern=2_2")
  tab.click("Start from a classic")
  tab.click(classic)
  tab.click("Set a puzzle")
  tab
}

fn is_offered(tab: BrowserTab) -> Bool { tab.is_visible("Play it") or tab.is_visible("Copy link") }

const too_far = "There’s no way in 4 swaps or fewer."

test "a setter's link is the one that a friend plays" {
  tab = start_setting("Three-count")
  expect tab.value("Ceiling") == "6"
  tab.click("Add a goal")
  tab.type("Goal 2", "Kept with its owner")
  tab.type("Goal 2: Club", "Ruby")
  expect answer(tab) == "Par is 3."
  tab.type(title_field, awkward_title)
  expect copy_link(tab) == awkward_link and tab.stored_keys(:local).is_empty()
  tab.click("Play it")
  expect tab.address() == awkward_link and score(tab) == "0 swaps · par 3"
  tab.back()
  expect heading(tab) == "Free play"
}

test "the ceiling changes par, and the swaps on offer" {
  tab = start_setting("Four-count")
  expect tab.texts(css("label option")) == ["3", "4"]
  tab.type("Goal 1", "Passed on every throw")
  expect answer(tab) == "Par is 2."
  tab.type("Ceiling", "3")
  expect answer(tab) == "Par is 3."
  tab.click("Play it")
  tab.click("Ada, beat 1")
  expect drawn_with(tab, Plain.of(Classic.four_count.under(3)), "ring") == [1]
}

test "a puzzle is refused for the first reason that applies" {
  tab = start_setting("Four-count")
  expect answer(tab) == "The pattern already meets all the goals." and not is_offered(tab)
  tab.click("Add a goal")
  tab.type("Goal 2", "Through all four hands")
  expect answer(tab) == "The same goal is there twice." and not is_offered(tab)
  tab.type("Goal 2", "Kept with its owner")
  expect answer(tab) == too_far and not is_offered(tab)
  tab.click("Remove goal 1")
  expect tab.texts(css(".choice small")) == ["Keep the gold club with Ada"]
  tab.type("Goal 1", "Number of circuits")
  tab.type("Goal 1: Circuits", "5 circuits")
  expect answer(tab) == "Par is 4." and is_offered(tab)
  tab.type("Goal 1: Circuits", "6 circuits")
  expect answer(tab) == too_far and not is_offered(tab)
}

test "the longest loop is searched four swaps deep" {
  set_time_limit(120s)
  (kind, field, count, expected) = each(
    ("circuits", "Circuits", "6 circuits", "Par is 4."),
    ("passes", "Passes", "1 pass", too_far),
  )
  tab = start_setting("Chocolate bar")
  tab.type("Goal 1", "Number of {kind}")
  tab.type("Goal 1: {field}", count)
  expect answer(tab) == expected
}

test "a change takes par and the link away at once" {
  tab = start_setting("Three-count")
  expect answer(tab) == "Par is 1." and is_offered(tab)
  (field, choice) = each(("Ceiling", "4"), ("Goal 1: Club", "Ruby"), ("Goal 1", "Into one hand"))
  tab.type(field, choice)
  expect verdict(tab) == "Searching for par…" and not is_offered(tab)
  tab.press_in(title_field, "enter")
  expect heading(tab) == "Set a puzzle"
}

test "a search that's overtaken never answers" {
  set_time_limit(120s)
  tab = start_setting("Chocolate bar")
  tab.type("Goal 1", "Number of passes")
  tab.type("Goal 1: Passes", "1 pass")
  wait(5ms)
  tab.type("Goal 1: Passes", "10 passes")
  for _ in 0..20 {
    wait(2ms)
    expect ["Searching for par…", "Par is 1."].has(verdict(tab))
  }

  wait(11s)
  expect verdict(tab) == "Par is 1." and copy_link(tab).contains("goals=passes-10&")
}

test "every goal can be chosen" {
  set_time_limit(120s)
  tab = start_setting("Four-club warm-up")
  var chosen = List<Text>()
  for kind in tab.texts(css("#goal-1 option")) {
    tab.type("Goal 1", kind)
    club = css("[aria-label='Goal 1: Club']")
    detail = "[aria-label^='Goal 1:']:is(select):not([aria-label$='Club'])"
    for prize in ["Gold", "Ruby"] {
      if tab.count(club) == 1 { tab.type(club, prize) } else if prize == "Ruby" { continue }
      options = tab.texts(css("{detail} option"))
      if options.is_empty() { chosen.extend(tab.texts(css(".choice small"))) }
      for option in options {
        tab.type(css(detail), option)
        chosen.extend(tab.texts(css(".choice small")))
      }
    }
  }

  expect chosen == settable_goals.map(goal => goal_wording.demand(goal))
}

expect settable_goals.all(goal => Choice.of(goal).goal() == goal)

test "there are one to three goals, and the focus follows them" {
  tab = start_setting("Four-count")
  expect tab.is_focused("Goal 1") and not tab.is_visible("Remove goal 1")
  for number in [2, 3] {
    tab.press_in("Add a goal", "enter")
    expect tab.is_focused("Goal {number}")
  }

  expect not tab.is_visible("Add a goal")
  tab.press_in("Remove goal 3", "enter")
  expect tab.is_focused("Goal 2") and tab.count(css(".choice")) == 2
}

test "a letter that picks an option isn't also a shortcut" {
  tab = start_setting("Four-count")
  tab.press_in("Goal 1", each("p", "n"))
  expect tab.is_visible(role(:button, "Pause"))
}

test "a title of over forty characters gets no link" {
  tab = start_setting("Three-count")
  expect answer(tab) == "Par is 1."
  tab.type(title_field, "👩‍👩‍👧".repeat(41))
  expect tab.is_visible("A title can have 40 characters at most.") and not is_offered(tab)
  tab.type(title_field, "👩‍👩‍👧".repeat(40))
  expect heading(open_puzzle(copy_link(tab), browser: "friend")) == "👩‍👩‍👧".repeat(40)
}

test "setting starts from the chart, and cancelling leaves the chart, Undo and Redo as they were" {
  tab = open_tab("/?pattern=3p333_3p333")
  swap(tab, "Ada, beat 2", "Ada, beat 3")
  swap(tab, "Bo, beat 2", "Bo, beat 3")
  tab.click("Undo")
  tab.click("Set a puzzle")
  expect tab.is_visible("From 3p 4 2 3 | 3p 3 3 3") and tab.texts(css("label option")) == ["4"]
  tab.press_in("Cancel", "ctrl+z")
  if each(true, false) { finish_search() }
  tab.click("Cancel")
  expect charted(tab) == "3p 4 2 3 | 3p 3 3 3" and tab.is_focused("Set a puzzle")
  tab.click("Redo")
  expect charted(tab) == "3p 4 2 3 | 3p 4 2 3"
  for _ in 0..2 { tab.click(role(:button, "Undo")) }
  expect charted(tab) == "3p 3 3 3 | 3p 3 3 3"
}

test "going to another pattern ends the setting" {
  tab = start_setting("Chocolate bar")
  tab.back()
  expect heading(tab) == "Free play" and charted(tab) == "2 2 2 2 | 2 2 2 2"
}
