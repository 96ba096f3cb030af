import test_tabs { css, open_tab }

with test_tabs

test "the help explains setting, dealing and editing" {
  tab = open_tab("/")
  tab.click("How to play")
  expect tab.texts(css(".help strong"))[4..]
    == ["Set a puzzle.", "Deal a puzzle.", "Edit a puzzle."]
}

test "reading the help doesn't drop a held throw" {
  tab = open_tab("/")
  tab.click("Ada, beat 1")
  tab.click("How to play")
  expect tab.is_visible("Let go of a throw")
  tab.press("escape")
  expect tab.count(css("dialog")) == 0 and tab.count(css(".picked")) == 1
}
