import test_tabs { BrowserTab, css, open_tab }
import ./playing { charted, heading, swap }

with test_tabs

test "/index.html opens the act that / would" {
  expect heading(open_tab("/index.html")) == "Sticky fingers"
  expect heading(open_tab("/index.html?act=hot-potato")) == "Hot potato"
}

test "a swap in a pattern opened at /index.html can be undone, and outlasts a reload" {
  tab = open_tab("/index.html?pattern=3p-3-3-3_3p-3-3-3")
  swap(tab, "Ada, beat 1", "Bo, beat 1")
  expect charted(tab) == "3 3 3 3 | 3 3 3 3" and not tab.is_disabled("Undo")
  tab.reload()
  expect charted(tab) == "3 3 3 3 | 3 3 3 3"
}

test "whatever the query, the page looks and acts the same at /index.html as at /" {
  set_time_limit(120s)
  query = each(
    "",
    "?act=lucky-seven",
    "?act=nothing",
    "?pattern=4-2-3-3_3-3-3-3",
    "?pattern=3p+3+3+3%20%7C%203p+3+3+3",
    "?pattern=3-3-3-3%26_3-3-3-3",
    "?from=a-friend&act=hot-potato&pattern=2-2-2-2_2-2-2-2",
  )
  var seen = List<List<Text>>()
  for path in ["/", "/index.html"] {
    tab = open_tab("/?act=crossfire", browser: path)
    tab.visit("{path}{query}")
    var screens: List<Text> = [shown(tab)]
    if tab.is_visible(css(".chart")) { swap(tab, "Ada, beat 2", "Bo, beat 2") }
    screens.push(shown(tab))
    tab.reload()
    screens.push(shown(tab))
    tab.back()
    screens.push(shown(tab))
    seen.push(screens)
  }

  expect seen[1] == seen[0]
}

// All that the page shows, apart from its address.
fn shown(tab: BrowserTab) -> Text { "{tab.screen().cut('\n').1 else ""} {charted(tab)}" }
