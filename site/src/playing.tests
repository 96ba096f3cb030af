// Steps and readings that the page tests share.
import test_tabs { BrowserTab, css }

pub fn swap(tab: BrowserTab, first: Str, second: Str) {
  tab.click(first)
  tab.click(second)
}

// The numbers on the chart, as a siteswap.
pub fn charted(tab: BrowserTab) -> Text {
  rows = ["Ada", "Bo"].map(name => tab.texts(css(".throw[aria-label^='{name}']")).join(" "))
  rows.join(" | ")
}

pub fn commentary(tab: BrowserTab) -> Text { tab.texts(css(".commentary")).join("") }
