// Opening a form and canceling it loses nothing.
import test_tabs { BrowserTab, css, role }
import ./playing { charted, edit_row, open_puzzle, swap }

with test_tabs

const zeo = "/?puzzle=3p33_3p33&goals=gold-tours_ruby-home&title=Zeo&ceiling=6"
const field = "Or write a siteswap"

fn playhead(tab: BrowserTab) -> Text? { tab.attribute(css(".playhead"), "transform") }

test "Cancel from either form keeps a siteswap that's being written, and the paused beat" {
  tab = open_puzzle(zeo)
  swap(tab, "Ada, beat 1", "Bo, beat 1")
  tab.click("Pause")
  tab.click("Free play")
  tab.type(field, "<4p 3 4p 3|3 4p 3 4p>")
  for _ in 0..2 { tab.click(role(:button, "Next beat")) }
  for is_editing in each([true, false], [false, true]) {
    if is_editing { edit_row(tab, 1) } else { tab.click("Set a puzzle") }
    tab.click("Cancel")
    expect tab.value(field) == "<4p 3 4p 3|3 4p 3 4p>" and tab.is_enabled("Juggle it")
    expect charted(tab) == "3p 3 3 3p 3 3 | 3p 3 3 3p 3 3"

    // Beat 3 is at x = 443.3.
    expect (playhead(tab) else "").starts_with("translate(443.3")
    expect tab.is_visible(role(:button, "Play"))
  }
}

test "an act that's paused on beat 3 is still there after an edit is canceled" {
  tab = open_puzzle(zeo)
  swap(tab, "Ada, beat 1", "Bo, beat 1")
  tab.visit("/?act=hot-potato")
  for _ in 0..2 { tab.click(role(:button, "Next beat")) }
  edit_row(tab, 1)
  tab.click("Cancel")
  expect (playhead(tab) else "").starts_with("translate(443.3")
}
