// Opening a form and canceling it loses nothing.
import random
import test_tabs { BrowserTab, css, open_tab, role, wait }
import ./playing {
  add_ruby_home, ask_for_hint, beat_shown, charted, edit_row, finish_search, heading, listed,
  open_puzzle, saved, score, siteswap_field, swap, title_field, verdict, visit_puzzle, x_of,
}
import ./sample_puzzles { four_count, list_two_puzzles, listed_zeo, won_zeo, zeo, zoe }

with test_tabs

test "Cancel from either form keeps a siteswap that's being written, and the paused beat" {
  tab = listed_zeo()
  tab.click("Pause")
  tab.click("Free play")
  tab.type(siteswap_field, "<4p 3 4p 3|3 4p 3 4p>")
  for _ in 0..2 { tab.click(role(:button, "Next beat")) }
  for is_editing in each([true, false], [false, true]) {
    if is_editing { edit_row(tab, 1) } else { tab.click("Set a puzzle") }
    tab.click("Cancel")
    expect tab.value(siteswap_field) == "<4p 3 4p 3|3 4p 3 4p>" and tab.is_enabled("Juggle it")
    expect charted(tab) == "3p 3 3 3p 3 3 | 3p 3 3 3p 3 3"
    expect beat_shown(tab) == 3
    expect tab.is_visible(role(:button, "Play"))
  }
}

test "an act that's paused on beat 3 is still there after an edit is canceled" {
  tab = listed_zeo()
  tab.visit("/?act=hot-potato")
  for _ in 0..2 { tab.click(role(:button, "Next beat")) }
  edit_row(tab, 1)
  tab.click("Cancel")
  expect beat_shown(tab) == 3
}

// All that the page shows and has saved. A show that's playing has no one beat.
fn everything(tab: BrowserTab) -> List<Text?> {
  finish_search()
  [
    tab.screen(),
    tab.title(),
    charted(tab),
    tab.texts(css(".picked .throw")).join(""),
    if tab.is_visible(role(:button, "Play")) { "{x_of(tab, ".playhead")}" } else { none },
    tab.stored(:local, "steal-my-clubs.puzzles"),
  ]
}

// Makes some moves on whatever is on screen, and then types in its field if it has one.
fn fiddle(tab: BrowserTab, edit rng: random.Rng) {
  is_form = tab.count(css(".setter")) == 1
  for _ in 0..6 {
    match rng.below(5) {
      0 => tab.click(css(".controls button:first-child"))
      1 | 2 => tab.click(role(:button, "Next beat"))
      3 => if is_form { tab.type("Goal 1: Club", "Ruby") } else { tab.click("Ada, beat 2") }
      else => if is_form { tab.type("Ceiling", "4") } else { tab.click("Bo, beat 2") }
    }
  }

  text = "4p {rng.below(100)}".repeat(1 + rng.below(10))
  if is_form { tab.type(title_field, text) }
  if tab.count(css("#siteswap")) == 1 { tab.type(siteswap_field, text) }
}

test "however forms are piled up and used, each Cancel brings back all that its form covered" {
  set_time_limit(120s)
  tab = list_two_puzzles()
  visit_puzzle(tab, each("/?act=hot-potato", zeo, "/?pattern=3p333_3p333"))
  var rng = random.new(each(0..3)), covered = List<List<Text?>>()

  // These are rows to edit, and none is Set a puzzle.
  var forms: List<Int?> = [1, 2, 1]
  if heading(tab) == "Free play" { forms.insert(0, none) }
  for form in forms {
    fiddle(tab, edit rng)
    covered.push(everything(tab))
    if form is some(row) { edit_row(tab, row) } else { tab.click("Set a puzzle") }
  }

  for before in reverse covered {
    fiddle(tab, edit rng)
    tab.click("Cancel")
    expect everything(tab) == before
  }
}

test "an edit with nothing changed gives way to another row's, so one Cancel leaves both" {
  tab = list_two_puzzles()
  for _ in 0..2 { tab.click(role(:button, "Next beat")) }
  before = everything(tab)
  for row in [1, 2, 2] { edit_row(tab, row) }
  tab.click("Cancel")
  expect everything(tab) == before
}

test "setting starts from the chart, and cancelling leaves the chart, Undo and Redo as they were" {
  tab = open_tab("/?pattern=3p333_3p333")
  swap(tab, "Ada, beat 2", "Ada, beat 3")
  swap(tab, "Bo, beat 2", "Bo, beat 3")
  tab.click("Undo")
  tab.click("Set a puzzle")
  expect tab.is_visible("From 3p 4 2 3 | 3p 3 3 3") and tab.texts(css("label option")) == ["4"]
  tab.press_in("Cancel", "ctrl+z")
  if each(true, false) { finish_search() }
  tab.click("Cancel")
  expect charted(tab) == "3p 4 2 3 | 3p 3 3 3" and tab.is_focused("Set a puzzle")
  tab.click("Redo")
  expect charted(tab) == "3p 4 2 3 | 3p 4 2 3"
  for _ in 0..2 { tab.click(role(:button, "Undo")) }
  expect charted(tab) == "3p 3 3 3 | 3p 3 3 3"
}

test "neither Cancel nor a reload saves an edit, and the act is back with its swap" {
  tab = won_zeo()
  tab.visit("/?act=hot-potato")
  swap(tab, "Ada, beat 1", "Bo, beat 1")
  before = saved(tab)
  always(
    () => saved(tab) == before,
    () => {
      for is_canceled in [true, false] {
        edit_row(tab, 1)
        expect tab.value(title_field) == "Zeo"
        tab.type(title_field, "Zoë")
        if is_canceled { tab.click("Cancel") } else { tab.reload() }
        expect heading(tab) == "Hot potato" and score(tab) == "1 swap · par 2"
        expect listed(tab) == ["Zeo, Par 3, 3 stars"]
      }
    },
  )
}

fn type_and_cancel(tab: BrowserTab) {
  edit_row(tab, 1)
  expect heading(tab) == "Edit a puzzle" and tab.count(css("main")) == 1
  tab.type(title_field, "Zoë")
  tab.press_in("Cancel", "ctrl+z")
  tab.click("Cancel")
}

test "Cancel leaves an act, a puzzle or free play as it was, down to Undo and Redo" {
  set_time_limit(120s)
  tab = won_zeo()

  // The first of these is an act that one swap wins, after which / would open the next.
  visit_puzzle(tab, each("/", "/?pattern=3p333_3p333", four_count("gold-passed", 4)))
  start = charted(tab)
  for beat in [1, 2] { swap(tab, "Ada, beat {beat}", "Bo, beat {beat}") }
  furthest = charted(tab)
  tab.press("ctrl+z")
  before = (heading(tab), charted(tab), score(tab), tab.address(), tab.title(), saved(tab))
  type_and_cancel(tab)
  expect (heading(tab), charted(tab), score(tab), tab.address(), tab.title(), saved(tab)) == before
  tab.press("ctrl+shift+z")
  expect charted(tab) == furthest
  for _ in 0..2 { tab.press("ctrl+z") }
  expect charted(tab) == start
}

test "Cancel also returns to a puzzle that's half set, or to a refused link" {
  tab = won_zeo()
  is_setting = each(true, false)
  tab.visit(if is_setting { "/?pattern=3p333_3p333" } else { "/?puzzle=nonsense" })
  if is_setting {
    tab.click("Set a puzzle")
    add_ruby_home(tab)
    finish_search()
  }

  before = (tab.texts(css("h1, .choice small, .verdict")), charted(tab))
  type_and_cancel(tab)
  expect (tab.texts(css("h1, .choice small, .verdict")), charted(tab)) == before
}

test "Cancel neither takes another tab's swaps nor brings back an old title" {
  (first, second) = (won_zeo(), open_puzzle(zoe))
  second.click("Undo")
  before = (charted(first), saved(first))
  type_and_cancel(first)
  expect (charted(first), saved(first)) == before and listed(first) == ["Zoë, Par 3, 3 stars"]
}

test "Edit on the same row keeps the form, and one Cancel brings back a held throw and a hint" {
  tab = listed_zeo()
  tab.visit("/?act=hot-potato")
  ask_for_hint(tab)
  tab.click("Ada, beat 1")
  edit_row(tab, 1)
  tab.type(title_field, "Zoë")
  tab.type("Ceiling", "5")
  edit_row(tab, 1)
  expect tab.value(title_field) == "Zoë" and tab.value("Ceiling") == "5"
  tab.click("Cancel")
  expect heading(tab) == "Hot potato" and tab.count(css(".picked [aria-label='Ada, beat 1']")) == 1
  expect tab.is_visible(css(".hinted [aria-label='Bo, beat 1'] .ring"))
  expect listed(tab) == ["Zeo, Par 3, 0 stars"]
}

test "a tempo that's chosen in either form lasts, but playing there doesn't" {
  tab = listed_zeo()
  tab.click("Pause")
  tab.click("Free play")
  for _ in 0..2 { tab.click(role(:button, "Next beat")) }
  for (is_editing, tempo) in [(false, "60"), (true, "200")] {
    if is_editing { edit_row(tab, 1) } else { tab.click("Set a puzzle") }
    tab.type("Tempo", tempo)
    tab.click(role(:button, "Play"))
    wait(1s)
    tab.click("Cancel")
    expect beat_shown(tab) == 3 and tab.is_visible(role(:button, "Play"))
    expect tab.value("Tempo") == tempo
  }
}

test "the setting form's search goes on under an edit, so its par is there after Cancel" {
  tab = listed_zeo()
  for button in ["Free play", "Set a puzzle"] { tab.click(button) }
  expect verdict(tab) == "Searching for par…"
  edit_row(tab, 1)
  tab.click("Cancel")
  expect verdict(tab) == "Par is 1."
}
