// Opening a form and canceling it loses nothing.
import random
import test_tabs { BrowserTab, css, role }
import ./playing {
  beat_shown, charted, edit_row, finish_search, heading, open_puzzle, siteswap_field, swap,
  title_field, visit_puzzle, x_of,
}
import ./sample_puzzles { listed_zeo, zeo }

with test_tabs

test "Cancel from either form keeps a siteswap that's being written, and the paused beat" {
  tab = listed_zeo()
  tab.click("Pause")
  tab.click("Free play")
  tab.type(siteswap_field, "<4p 3 4p 3|3 4p 3 4p>")
  for _ in 0..2 { tab.click(role(:button, "Next beat")) }
  for is_editing in each([true, false], [false, true]) {
    if is_editing { edit_row(tab, 1) } else { tab.click("Set a puzzle") }
    tab.click("Cancel")
    expect tab.value(siteswap_field) == "<4p 3 4p 3|3 4p 3 4p>" and tab.is_enabled("Juggle it")
    expect charted(tab) == "3p 3 3 3p 3 3 | 3p 3 3 3p 3 3"
    expect beat_shown(tab) == 3
    expect tab.is_visible(role(:button, "Play"))
  }
}

test "an act that's paused on beat 3 is still there after an edit is canceled" {
  tab = listed_zeo()
  tab.visit("/?act=hot-potato")
  for _ in 0..2 { tab.click(role(:button, "Next beat")) }
  edit_row(tab, 1)
  tab.click("Cancel")
  expect beat_shown(tab) == 3
}

// All that the page shows and has saved. A show that's playing has no one beat.
fn everything(tab: BrowserTab) -> List<Text?> {
  finish_search()
  [
    tab.screen(),
    tab.title(),
    charted(tab),
    tab.texts(css(".picked .throw")).join(""),
    if tab.is_visible(role(:button, "Play")) { "{x_of(tab, ".playhead")}" } else { none },
    tab.stored(:local, "steal-my-clubs.puzzles"),
  ]
}

// Makes some moves on whatever is on screen, and then types in its field if it has one.
fn fiddle(tab: BrowserTab, edit rng: random.Rng) {
  is_form = tab.count(css(".setter")) == 1
  for _ in 0..6 {
    match rng.below(5) {
      0 => tab.click(css(".controls button:first-child"))
      1 | 2 => tab.click(role(:button, "Next beat"))
      3 => if is_form { tab.type("Goal 1: Club", "Ruby") } else { tab.click("Ada, beat 2") }
      else => if is_form { tab.type("Ceiling", "4") } else { tab.click("Bo, beat 2") }
    }
  }

  text = "4p {rng.below(100)}".repeat(1 + rng.below(10))
  if is_form { tab.type(title_field, text) }
  if tab.count(css("#siteswap")) == 1 { tab.type(siteswap_field, text) }
}

fn list_two_puzzles() -> BrowserTab {
  tab = listed_zeo()
  visit_puzzle(tab, "/?puzzle=3p333_3p333&goals=gold-passed&ceiling=3")
  swap(tab, "Ada, beat 2", "Bo, beat 2")
  tab
}

test "however forms are piled up and used, each Cancel brings back all that its form covered" {
  set_time_limit(120s)
  tab = list_two_puzzles()
  visit_puzzle(tab, each("/?act=hot-potato", zeo, "/?pattern=3p333_3p333"))
  var rng = random.new(each(0..3)), covered = List<List<Text?>>()

  // These are rows to edit, and none is Set a puzzle.
  var forms: List<Int?> = [1, 2, 1]
  if heading(tab) == "Free play" { forms.insert(0, none) }
  for form in forms {
    fiddle(tab, edit rng)
    covered.push(everything(tab))
    if form is some(row) { edit_row(tab, row) } else { tab.click("Set a puzzle") }
  }

  for before in reverse covered {
    fiddle(tab, edit rng)
    tab.click("Cancel")
    expect everything(tab) == before
  }
}

test "an edit with nothing changed gives way to another row's, so one Cancel leaves both" {
  tab = list_two_puzzles()
  for _ in 0..2 { tab.click(role(:button, "Next beat")) }
  before = everything(tab)
  for row in [1, 2, 2] { edit_row(tab, row) }
  tab.click("Cancel")
  expect everything(tab) == before
}

test "going anywhere else still starts the show on beat 1" {
  tab = list_two_puzzles()
  tab.click("Pause")
  ways: List<List<Text>> = [
    ["Acts", css("a[href$='hot-potato']")],
    ["Acts", css(".puzzles a[href*='Zeo']")],
    ["Acts", "Edit Zeo"],
    ["Save"],
    ["Free play"],
    ["Start from a classic", "Three-count"],
    ["Set a puzzle"],
    ["Play it"],
  ]
  for buttons in ways {
    finish_search()
    tab.click(role(:button, "Next beat"))
    for button in buttons { tab.click(button) }
    expect beat_shown(tab) == 1
  }
}

test "a swap, Undo or a classic still replaces what's typed in the field" {
  tab = open_puzzle("/?pattern=3p33_3p33")
  ways: List<List<Text>> = [
    ["Ada, beat 1", "Bo, beat 1"],
    ["Undo"],
    ["Start from a classic", "Three-count"],
  ]
  for buttons in ways {
    tab.type(siteswap_field, "4p")
    for button in buttons { tab.click(button) }
    expect tab.value(siteswap_field) == charted(tab) and not tab.is_visible("Juggle it")
  }
}
