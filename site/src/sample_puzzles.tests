// The puzzles that the page tests play, by their links.
import test_tabs { BrowserTab }
import ./playing { add_ruby_home, finish_search, open_puzzle, swap, title_field, visit_puzzle }

// One puzzle of par 3, under any title. This spells it as the page's own links do.
pub fn gold_tour(encoded_title: Str) -> Text {
  "/?puzzle=3p-3-3-3p-3-3_3p-3-3-3p-3-3&goals=gold-tours_ruby-home&title={encoded_title}&ceiling=6"
}

pub const zoe = gold_tour("Zo%C3%AB")

pub const awkward_title = "Zoë & Bo: 100% #1?"
pub const awkward_link = gold_tour("Zo%C3%AB+%26+Bo%3A+100%25+%231%3F")

// This is the same puzzle with a short siteswap, as someone might write it by hand.
pub const zeo = "/?puzzle=3p33_3p33&goals=gold-tours_ruby-home&title=Zeo&ceiling=6"

// And this has its goals in the other order.
pub const again = "/?puzzle=3p33_3p33&goals=ruby-home_gold-tours&title=Again&ceiling=6"

pub fn win_gold_tour(tab: BrowserTab) {
  swap(tab, "Ada, beat 1", "Bo, beat 1")
  swap(tab, "Ada, beat 1", "Bo, beat 2")
  swap(tab, "Ada, beat 4", "Bo, beat 4")
}

// Sets that puzzle in free play.
pub fn set_gold_tour(tab: BrowserTab, title: Str) {
  tab.click("Free play")
  tab.click("Set a puzzle")
  add_ruby_home(tab)
  tab.type(title_field, title)
  finish_search()
  tab.click("Play it")
}

// A new tab in which Zeo has had its first swap, and so is in Your puzzles.
pub fn listed_zeo() -> BrowserTab {
  tab = open_puzzle(zeo)
  swap(tab, "Ada, beat 1", "Bo, beat 1")
  tab
}

pub fn won_zeo() -> BrowserTab {
  tab = open_puzzle(zeo)
  win_gold_tour(tab)
  tab
}

pub fn four_count(goals: Str, ceiling: Int) -> Text {
  "/?puzzle=3p-3-3-3_3p-3-3-3&goals={goals}&ceiling={ceiling}"
}

// The first row is untitled, and the second is Zeo.
pub fn list_two_puzzles() -> BrowserTab {
  tab = listed_zeo()
  visit_puzzle(tab, "/?puzzle=3p333_3p333&goals=gold-passed&ceiling=3")
  swap(tab, "Ada, beat 2", "Bo, beat 2")
  tab
}
