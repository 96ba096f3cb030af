// Steps and readings that the page tests share.
import test_tabs { BrowserTab, css, open_tab, role, wait }
import ./plain { Game, Move, Plain }
import ./wording { slot_label }

pub const siteswap_field = "Or write a siteswap"
pub const title_field = "Title (optional)"

pub fn swap(tab: BrowserTab, first: Str, second: Str) {
  tab.click(first)
  tab.click(second)
}

// A search takes 10 ms of a test's time.
pub fn finish_search() { wait(20ms) }

pub fn ask_for_hint(tab: BrowserTab) {
  tab.click("Hint")
  finish_search()
}

// The numbers on the chart, as a siteswap.
pub fn charted(tab: BrowserTab) -> Text {
  rows = ["Ada", "Bo"].map(name => tab.texts(css(".throw[aria-label^='{name}']")).join(" "))
  rows.join(" | ")
}

pub fn heading(tab: BrowserTab) -> Text { tab.texts(css("h1")).join(" and ") }
pub fn score(tab: BrowserTab) -> Text { tab.texts(css(".score")).join("") }
pub fn commentary(tab: BrowserTab) -> Text { tab.texts(css(".commentary")).join("") }

// The beat whose throws the playhead is on, counting from 1. It's none between two beats.
pub fn beat_shown(tab: BrowserTab) -> Int? {
  playhead = x_of(tab, ".playhead")
  for beat in 1..=tab.count(css(".throw[aria-label^='Ada']")) {
    // A disc's place is rounded to a tenth.
    if (x_of(tab, "[aria-label='Ada, beat {beat}'] > g") - playhead).abs() <= 0.05 { return beat }
  }

  none
}

// How far across a part of the chart or the stage has been placed.
pub fn x_of(tab: BrowserTab, part: Str) -> F64 {
  transform = tab.attribute(css(part), "transform") else panic("{part} isn't placed")
  transform["translate(".size..].cut(')').0.cut(' ').0.to_float() else panic("{part} has no x")
}

// All that the browser has kept.
pub fn saved(tab: BrowserTab) -> List<(Text, Text?)> {
  tab.stored_keys(:local).map(key => (key, tab.stored(:local, key)))
}

// The slots whose throws have a class, such as "offered".
pub fn marked(tab: BrowserTab, pattern: Plain, class: Str) -> List<Int> {
  slots = List.filled_by(pattern.tosses.size, slot => slot)
  slots.filter(slot => tab.count(css(".{class} [aria-label='{pattern.tosses[slot].label()}']")) > 0)
}

// The slots whose throws show a part, such as "ring", once the style sheets have had their say.
pub fn drawn_with(tab: BrowserTab, pattern: Plain, part: Str) -> List<Int> {
  slots = List.filled_by(pattern.tosses.size, slot => slot)
  slots.filter(slot => tab.is_visible(css("[aria-label='{pattern.tosses[slot].label()}'] .{part}")))
}

// Makes a move both on the page and in a plain game. Buttons are found by role, since a tooltip has
// the same words.
pub fn play(tab: BrowserTab, edit game: Game, move: Move) {
  if move is not :pick(_) { tab.press("escape") }
  match move {
    :undo => if game.can_undo() { tab.click(role(:button, "Undo")) }
    :redo => if game.can_redo() { tab.click(role(:button, "Redo")) }
    :start_over => if game.swaps() > 0 { tab.click(role(:button, "Start over")) }
    else => {}
  }

  for slot in game.play(move) { tab.click(game.pattern().tosses[slot].label()) }
}

pub fn expect_board(tab: BrowserTab, game: Game) {
  expect charted(tab) == game.pattern().siteswap()
  expect tab.is_disabled(role(:button, "Undo")) == not game.can_undo()
  expect tab.is_disabled(role(:button, "Redo")) == not game.can_redo()
  expect tab.is_disabled(role(:button, "Start over")) == (game.swaps() == 0)
}

pub fn open_puzzle(address: Str, browser: Str = "tab") -> BrowserTab {
  tab = open_tab(address, browser: browser)
  finish_search()
  tab
}

pub fn visit_puzzle(tab: BrowserTab, address: Str) {
  tab.visit(address)
  finish_search()
}

// The path and query of the link that Copy link gives.
pub fn copy_link(tab: BrowserTab) -> Text {
  tab.click("Copy link")
  "/?{(tab.copied() else "").cut('?').1 else ""}"
}

// Follows the hints until the applause, and returns the swaps that it took.
pub fn follow_hints(tab: BrowserTab) -> Int {
  var swaps = 0
  while tab.count(css(".applause")) == 0 {
    ask_for_hint(tab)
    labels = List.filled_by(16, slot => slot_label(slot))
    hinted = labels.filter(label => tab.count(css(".hinted [aria-label='{label}']")) == 1)
    swap(tab, hinted[0], hinted[1])
    swaps += 1
  }

  swaps
}

// Each row of Your puzzles, as its title, its par and its stars.
pub fn listed(tab: BrowserTab) -> List<Text> {
  tab.click("Acts")
  var rows = List<Text>()
  for index, title in tab.texts(css(".puzzles strong")) {
    row = ".puzzles li:nth-child({index + 1})"
    par = tab.texts(css("{row} small"))[1].cut_text(" · ").0
    rows.push("{title}, {par}, {tab.count(css("{row} .earned"))} stars")
  }

  tab.click("Close")
  rows
}

// Rows count from 1.
pub fn edit_row(tab: BrowserTab, row: Int) {
  tab.click("Acts")
  tab.click(css(".puzzles li:nth-child({row}) button", text: "Edit"))
  finish_search()
}

// Gives the first row a title.
pub fn rename(tab: BrowserTab, title: Str) {
  edit_row(tab, 1)
  tab.type(title_field, title)
  tab.click("Save")
}

pub fn remove(tab: BrowserTab, title: Str) {
  tab.click("Acts")
  tab.click("Remove {title}")
  tab.click("Remove")
  expect tab.is_focused(css("#your-puzzles"))
  tab.click("Close")
}

// What either form says of par now, and once its search is over.
pub fn verdict(tab: BrowserTab) -> Text { tab.texts(css(".verdict")).join("") }

pub fn answer(tab: BrowserTab) -> Text {
  finish_search()
  verdict(tab)
}

// What the editing form says that Save would cost.
pub fn costs(tab: BrowserTab) -> List<Text> {
  finish_search()
  tab.texts(css(".costs p"))
}

pub fn can_be_played(tab: BrowserTab) -> Bool {
  tab.is_visible("Play it") or tab.is_visible("Copy link")
}

// The club is chosen first, since gold can't both tour and stay home, and that search is slow.
pub fn add_ruby_home(tab: BrowserTab) {
  tab.click("Add a goal")
  tab.type("Goal 2: Club", "Ruby")
  tab.type("Goal 2", "Kept with its owner")
}

// Opens the setting form on a classic, which replaced another pattern in free play.
pub fn start_setting(classic: Str) -> BrowserTab {
  tab = open_tab("/?pattern=2_2")
  tab.click("Start from a classic")
  tab.click(classic)
  tab.click("Set a puzzle")
  tab
}
