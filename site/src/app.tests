import test_tabs { css, open_tab }

with test_tabs

test "the page opens on two cascades" {
  tab = open_tab("/")
  expect tab.texts(css(".throw")) == List.filled(12, "3")
  expect tab.count(css(".throw.dye-gold")) == 2
}
