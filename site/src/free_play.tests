import test_tabs { css, open_tab }
import ./playing { charted, swap }

with test_tabs

test "a copied link opens the swapped pattern" {
  tab = open_tab("/")
  tab.click("Free play")
  swap(tab, "Ada, beat 2", "Ada, beat 3")
  expect tab.value("Or write a siteswap") == "3p 4 2 3p 3 3 | 3p 3 3 3p 3 3"
  tab.click("Copy link")
  query = (tab.copied() else "").cut('?').1 else ""
  expect charted(open_tab("/?{query}")) == "3p 4 2 3p 3 3 | 3p 3 3 3p 3 3"
}

test "choosing a classic starts afresh, even in mid-swap or for a second time" {
  tab = open_tab("/")
  tab.click("Free play")
  tab.click("Bo, beat 6")
  for _ in 0..2 {
    tab.click("Start from a classic")
    tab.click("Four-club warm-up")
    expect charted(tab) == "2p 2 2p 2 | 2p 2 2p 2" and tab.count(css(".club")) == 4
    swap(tab, "Ada, beat 1", "Bo, beat 1")
  }
}

test "a written siteswap is only juggled if it can be" {
  tab = open_tab("/")
  tab.click("Free play")
  tab.type("Or write a siteswap", "4 3 3 2 | 3 3 3 3")
  expect tab.is_disabled("Juggle it")
  tab.type("Or write a siteswap", "4p 4 4 4 | 4p 4 4 4")
  tab.click("Juggle it")
  expect charted(tab) == "4p 4 4 4 | 4p 4 4 4"
  expect tab.is_focused("Or write a siteswap")
  expect tab.texts(css(".facts dd")) == ["8", "7", "4"]
}

test "a link to a pattern that collides says so" {
  tab = open_tab("/?pattern=4-3-3-2_3-3-3-3")
  expect tab.is_visible("That pattern can’t be juggled here.")
  tab.click("Back to the show")
  expect tab.texts(css("h1")) == ["Sticky fingers"]
}
