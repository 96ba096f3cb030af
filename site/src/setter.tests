import test_tabs { css, role, wait }
import ./classics { Classic }
import ./goal_kinds { settable_goals }
import ./goal_wording
import ./plain { Plain }
import ./playing {
  answer, can_be_played, copy_link, drawn_with, heading, score, start_setting, title_field, verdict,
}
import ./sample_puzzles { awkward_link, awkward_title }

with test_tabs

const too_far = "There’s no way in 4 swaps or fewer."

test "a setter's link is the one that a friend plays" {
  tab = start_setting("Three-count")
  expect tab.value("Ceiling") == "6"
  tab.click("Add a goal")
  tab.type("Goal 2", "Kept with its owner")
  tab.type("Goal 2: Club", "Ruby")
  expect answer(tab) == "Par is 3."
  tab.type(title_field, awkward_title)
  expect copy_link(tab) == awkward_link and tab.stored_keys(:local).is_empty()
  tab.click("Play it")
  expect tab.address() == awkward_link and score(tab) == "0 swaps · par 3"
  tab.back()
  expect heading(tab) == "Free play"
}

test "the ceiling changes par, and the swaps on offer" {
  tab = start_setting("Four-count")
  expect tab.texts(css("label option")) == ["3", "4"]
  tab.type("Goal 1", "Passed on every throw")
  expect answer(tab) == "Par is 2."
  tab.type("Ceiling", "3")
  expect answer(tab) == "Par is 3."
  tab.click("Play it")
  tab.click("Ada, beat 1")
  expect drawn_with(tab, Plain.of(Classic.four_count.under(3)), "ring") == [1]
}

test "a puzzle is refused for the first reason that applies" {
  tab = start_setting("Four-count")
  expect answer(tab) == "The pattern already meets all the goals." and not can_be_played(tab)
  tab.click("Add a goal")
  tab.type("Goal 2", "Through all four hands")
  expect answer(tab) == "The same goal is there twice." and not can_be_played(tab)
  tab.type("Goal 2", "Kept with its owner")
  expect answer(tab) == too_far and not can_be_played(tab)
  tab.click("Remove goal 1")
  expect tab.texts(css(".choice small")) == ["Keep the gold club with Ada"]
  tab.type("Goal 1", "Number of circuits")
  tab.type("Goal 1: Circuits", "5 circuits")
  expect answer(tab) == "Par is 4." and can_be_played(tab)
  tab.type("Goal 1: Circuits", "6 circuits")
  expect answer(tab) == too_far and not can_be_played(tab)
}

test "the longest loop is searched four swaps deep" {
  set_time_limit(120s)
  (kind, field, count, expected) = each(
    ("circuits", "Circuits", "6 circuits", "Par is 4."),
    ("passes", "Passes", "1 pass", too_far),
  )
  tab = start_setting("Chocolate bar")
  tab.type("Goal 1", "Number of {kind}")
  tab.type("Goal 1: {field}", count)
  expect answer(tab) == expected
}

test "a change takes par and the link away at once" {
  tab = start_setting("Three-count")
  expect answer(tab) == "Par is 1." and can_be_played(tab)
  (field, choice) = each(("Ceiling", "4"), ("Goal 1: Club", "Ruby"), ("Goal 1", "Into one hand"))
  tab.type(field, choice)
  expect verdict(tab) == "Searching for par…" and not can_be_played(tab)
  tab.press_in(title_field, "enter")
  expect heading(tab) == "Set a puzzle"
}

test "a search that's overtaken never answers" {
  set_time_limit(120s)
  tab = start_setting("Chocolate bar")
  tab.type("Goal 1", "Number of passes")
  tab.type("Goal 1: Passes", "1 pass")
  wait(5ms)
  tab.type("Goal 1: Passes", "10 passes")
  for _ in 0..20 {
    wait(2ms)
    expect ["Searching for par…", "Par is 1."].has(verdict(tab))
  }

  wait(11s)
  expect verdict(tab) == "Par is 1." and copy_link(tab).contains("goals=passes-10&")
}

test "every goal can be chosen" {
  set_time_limit(120s)
  tab = start_setting("Four-club warm-up")
  var chosen = List<Text>()
  for kind in tab.texts(css("#goal-1 option")) {
    tab.type("Goal 1", kind)
    club = css("[aria-label='Goal 1: Club']")
    detail = "[aria-label^='Goal 1:']:is(select):not([aria-label$='Club'])"
    for prize in ["Gold", "Ruby"] {
      if tab.count(club) == 1 { tab.type(club, prize) } else if prize == "Ruby" { continue }
      options = tab.texts(css("{detail} option"))
      if options.is_empty() { chosen.extend(tab.texts(css(".choice small"))) }
      for option in options {
        tab.type(css(detail), option)
        chosen.extend(tab.texts(css(".choice small")))
      }
    }
  }

  expect chosen == settable_goals.map(goal => goal_wording.demand(goal))
}

test "there are one to three goals, and the focus follows them" {
  tab = start_setting("Four-count")
  expect tab.is_focused("Goal 1") and not tab.is_visible("Remove goal 1")
  for number in [2, 3] {
    tab.press_in("Add a goal", "enter")
    expect tab.is_focused("Goal {number}")
  }

  expect not tab.is_visible("Add a goal")
  tab.press_in("Remove goal 3", "enter")
  expect tab.is_focused("Goal 2") and tab.count(css(".choice")) == 2
}

test "a letter that picks an option isn't also a shortcut" {
  tab = start_setting("Four-count")
  tab.press_in("Goal 1", each("p", "n"))
  expect tab.is_visible(role(:button, "Pause"))
}
