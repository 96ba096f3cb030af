// Steps and readings that the page tests share.
import test_tabs { BrowserTab, css }
import ./plain { Plain }

pub fn swap(tab: BrowserTab, first: Str, second: Str) {
  tab.click(first)
  tab.click(second)
}

// The numbers on the chart, as a siteswap.
pub fn charted(tab: BrowserTab) -> Text {
  rows = ["Ada", "Bo"].map(name => tab.texts(css(".throw[aria-label^='{name}']")).join(" "))
  rows.join(" | ")
}

pub fn commentary(tab: BrowserTab) -> Text { tab.texts(css(".commentary")).join("") }

// The slots whose throws have a class, such as "offered".
pub fn marked(tab: BrowserTab, pattern: Plain, class: Str) -> List<Int> {
  slots = List.filled_by(pattern.tosses.size, slot => slot)
  slots.filter(slot => tab.count(css(".{class} [aria-label='{pattern.tosses[slot].label()}']")) > 0)
}
