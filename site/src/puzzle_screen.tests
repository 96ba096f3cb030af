import test_tabs { css, open_tab, role }
import ./playing {
  ask_for_hint, charted, commentary, copy_link, finish_search, follow_hints, heading, open_puzzle,
  score, swap,
}
import ./sample_puzzles { awkward_link, awkward_title, win_gold_tour }

with test_tabs

test "a link opens its puzzle, which plays as an act does" {
  tab = open_puzzle(awkward_link.replace("/?", each("/?", "/index.html?")))
  expect heading(tab) == awkward_title and tab.title() == "{awkward_title} · Steal My Clubs"
  expect tab.texts(css(".goal strong"))
    == ["Send the gold club through all four hands", "Keep the ruby club with Bo"]
  expect score(tab) == "0 swaps · par 3" and charted(tab) == "3p 3 3 3p 3 3 | 3p 3 3 3p 3 3"
  win_gold_tour(tab)
  expect charted(tab) == "4p 3 3 3 3 3 | 3 2p 3 3 3 3"
  expect tab.count(css(".applause .earned")) == 3 and copy_link(tab) == awkward_link
  tab.click("Undo")
  expect tab.count(css(".applause")) == 0 and follow_hints(tab) == 1
}

test "the README's example is won in two swaps" {
  tab = open_puzzle("/?puzzle=3p333_3p333&goals=gold-passed&ceiling=4")
  expect heading(tab) == "Untitled puzzle" and score(tab) == "0 swaps · par 2"
  swap(tab, "Ada, beat 1", "Bo, beat 2")
  expect charted(tab) == "4p 3 3 3 | 3p 2 3 3"
  swap(tab, "Bo, beat 1", "Ada, beat 2")
  expect charted(tab) == "4p 2 3 3 | 4p 2 3 3" and tab.count(css(".applause .earned")) == 3
}

test "until par is found, the page says so, and only the chart is locked" {
  tab = open_tab(awkward_link)
  expect tab.is_visible("Searching for par…") and tab.count(css(".club")) == 6
  expect tab.count(css(".board[inert]")) == 1 and score(tab) == ""
  tab.press("p")
  expect tab.is_visible(role(:button, "Play"))
  finish_search()
  expect not tab.is_visible("Searching for par…") and tab.count(css(".board[inert]")) == 0
}

test "a link can't name its own par" {
  expect score(open_puzzle("{awkward_link}&par=1#par=1")) == "0 swaps · par 3"
}

test "a link may have a goal that's never dealt" {
  tab = open_puzzle("/?puzzle=3p333_3p333&goals=gold-reaches-ada-right_ruby-passed&ceiling=3")
  expect score(tab) == "0 swaps · par 3" and tab.count(css(".goal")) == 2
}

test "a hint in a puzzle says when starting over is shorter" {
  tab = open_puzzle("/?puzzle=3p333_3p333&goals=gold-home_ruby-home&ceiling=4")
  swap(tab, "Ada, beat 3", "Bo, beat 3")
  ask_for_hint(tab)
  expect commentary(tab) == "It’s more than 1 swap from here, so starting over is shorter."
}

const range = "The ceiling must be from 3, which is the highest throw, up to 6."

// Each has a part of the link, what it's changed to, and the reason that's given.
const edits: List<(Text, Text, Text)> = [
  ("ceiling=6", "ceiling=2", range),
  ("ceiling=6", "ceiling=7", range),
  ("ceiling=6", "ceiling=%E0%", range),
  ("ceiling=6", "ceiling=6&ceiling=5", "The link has “ceiling” more than once."),
  ("gold-tours_ruby-home", "", "It has 0 goals, but a puzzle has from 1 to 3."),
  ("ruby-home", "ruby-home_apart_all-tour", "It has 4 goals, but a puzzle has from 1 to 3."),
  ("ruby-home", "ruby-juggles", "The link’s goal number 2 doesn’t exist."),
  (
    "3p-3-3-3p-3-3_3p-3-3-3p-3-3",
    "4 3 3 3 | 3 3 3 3",
    "Ada’s throws on beats 1 and 2 meet in Ada’s right hand.",
  ),
  ("3p-3-3-3p-3-3_3p-3-3-3p-3-3", "4_4", "For this pattern, the ceiling must be 4."),
  ("title=", "title={"x".repeat(23)}", "A title can have 40 characters at most."),
  ("ruby-home", "gold-tours", "The same goal is there twice."),
  ("gold-tours_ruby-home", "apart", "The pattern already meets all the goals."),
  ("ruby-home", "gold-home", "There’s no way in 4 swaps or fewer."),
]

test "a link that's malformed, or that setting would refuse, gives its reason and saves nothing" {
  set_time_limit(120s)
  (from, to, reason) = edits[each(0..edits.size)]
  tab = open_puzzle(awkward_link.replace(from, to.replace(" ", "%20")))
  expect tab.texts(css("main :is(h1, p)")) == ["That puzzle can’t be played.", reason]
  expect tab.stored_keys(:local).is_empty()
}
