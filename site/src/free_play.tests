import test_tabs { css, open_tab }
import ./playing { charted, heading, open_puzzle, siteswap_field, swap }

with test_tabs

test "a copied link opens the swapped pattern" {
  tab = open_tab("/")
  tab.click("Free play")
  swap(tab, "Ada, beat 2", "Ada, beat 3")
  expect tab.value(siteswap_field) == "3p 4 2 3p 3 3 | 3p 3 3 3p 3 3"
  tab.click("Copy link")
  query = (tab.copied() else "").cut('?').1 else ""
  expect charted(open_tab("/?{query}")) == "3p 4 2 3p 3 3 | 3p 3 3 3p 3 3"
}

test "choosing a classic starts afresh, even in mid-swap or for a second time" {
  tab = open_tab("/")
  tab.click("Free play")
  tab.click("Bo, beat 6")
  for _ in 0..2 {
    tab.click("Start from a classic")
    tab.click("Four-club warm-up")
    expect charted(tab) == "2p 2 2p 2 | 2p 2 2p 2" and tab.count(css(".club")) == 4
    swap(tab, "Ada, beat 1", "Bo, beat 1")
  }
}

test "a written siteswap is only juggled if it can be" {
  tab = open_tab("/")
  tab.click("Free play")
  tab.type(siteswap_field, "4 3 3 2 | 3 3 3 3")
  expect tab.is_disabled("Juggle it")
  tab.type(siteswap_field, "4p 4 4 4 | 4p 4 4 4")
  tab.click("Juggle it")
  expect charted(tab) == "4p 4 4 4 | 4p 4 4 4"
  expect tab.is_focused(siteswap_field)
  expect tab.texts(css(".facts dd")) == ["8", "7", "4"]
}

test "a link to a pattern that collides says so" {
  tab = open_tab("/?pattern=4-3-3-2_3-3-3-3")
  expect tab.is_visible("That pattern can’t be juggled here.")
  tab.click("Back to the show")
  expect heading(tab) == "Sticky fingers"
}

const form = "That isn’t in the form <3p 3 3|3p 3 3>, with Ada’s throws, a | and then Bo’s."

const refusals: List<(Text, Text)> = [
  ("<3p 3|3p 3", form),
  ("3 3 3 -3 | 3 3 3 3", form),
  ("3p 3 3 | 3p 3", "The rows differ in length: Ada has 3 throws and Bo has 2."),
  ("3|12", "The rows differ in length: Ada has 1 throw and Bo has 2."),
  ("73333|33333", "Each row has 5 throws, but its length must be 1, 2, 3, 4, 6 or 8."),
  ("7 1 | 3 3", "Ada’s throw on beat 1 is 7 high, but a height must be from 1 to 6."),
  ("3 3 | 6 0", "Bo’s throw on beat 2 is 0 high, but a height must be from 1 to 6."),
  ("4 3 3 3 | 3 3 3 3", "Ada’s throws on beats 1 and 2 meet in Ada’s right hand."),
  ("3333|3334", "Bo’s throws on beats 1 and 4 meet in Bo’s left hand."),
  ("3p-3-3-3_3-3-3-3", "Ada’s and Bo’s throws on beat 1 meet in Bo’s left hand."),
  ("3333|4p333", "Bo’s throw on beat 1 and Ada’s throw on beat 2 meet in Ada’s right hand."),
  ("5|4", "It takes 9 clubs, and 8 is the most."),
]

test "the field gives one reason for a refusal, and leaves the chart as it was" {
  tab = open_tab("/?pattern=3p-3-3-3_3p-3-3-3")
  swap(tab, "Ada, beat 2", "Ada, beat 3")
  for (text, reason) in refusals {
    tab.type(siteswap_field, text)
    tab.press("enter")
    expect tab.texts(css("form small")) == [reason] and tab.is_disabled("Juggle it")
    expect charted(tab) == "3p 4 2 3 | 3p 3 3 3" and not tab.is_disabled("Undo")
    expect tab.address() == "/?pattern=3p-4-2-3_3p-3-3-3"
  }
}

test "a link is refused for the same reason" {
  (text, reason) = refusals[each(0..refusals.size)]
  tab = open_tab("/?pattern={text.replace(" ", "%20")}")
  expect tab.texts(css("main p")) == [reason] and tab.count(css(".chart")) == 0
}

// Each has what's written, the whole loop, and the loop's clubs and ceiling.
const shorthands: List<(Text, Text, Text, Text)> = [
  ("<3p 3 3|3p 3 3>", "3p 3 3 3p 3 3 | 3p 3 3 3p 3 3", "6", "6"),
  ("3p33|3p33", "3p 3 3 3p 3 3 | 3p 3 3 3p 3 3", "6", "6"),
  ("3p33_3p33", "3p 3 3 3p 3 3 | 3p 3 3 3p 3 3", "6", "6"),
  ("<4p 3|3 4p>", "4p 3 4p 3 | 3 4p 3 4p", "7", "4"),
  ("5 3 1 3 | 3 3 3 3", "5 3 1 3 5 3 1 3 | 3 3 3 3 3 3 3 3", "6", "6"),
  ("51|33", "5 1 5 1 5 1 | 3 3 3 3 3 3", "6", "6"),
]

test "a short siteswap, typed or linked, gives its whole loop everywhere, and after a reload" {
  (text, whole, clubs, ceiling) = shorthands[each(0..shorthands.size)]
  tab = open_tab("/?pattern=3p-3-3-3_3p-3-3-3")
  if each(true, false) {
    tab.type(siteswap_field, text)
    tab.click("Juggle it")
  } else {
    tab.visit("/?pattern={text.replace(" ", "%20")}")
  }

  for _ in 0..2 {
    expect charted(tab) == whole and tab.value(siteswap_field) == whole
    facts = tab.texts(css(".facts dd"))
    expect facts[0] == clubs and facts[2] == ceiling
    tab.click("Copy link")
    expect (tab.copied() else "").ends_with(
      "/?pattern={whole.replace(" | ", "_").replace(" ", "-")}"
    )
    tab.reload()
  }
}

test "a short way to write the pattern on the chart is spelled out, and costs no Undo" {
  tab = open_tab("/?pattern=3-3-3-3_3-3-3-3")
  swap(tab, "Ada, beat 1", "Bo, beat 1")
  swap(tab, "Ada, beat 3", "Bo, beat 3")
  tab.type(siteswap_field, "<3p 3|3p 3>")
  if each(true, false) { tab.click("Juggle it") } else { tab.press("enter") }
  expect tab.value(siteswap_field) == "3p 3 3p 3 | 3p 3 3p 3"
  expect tab.is_focused(siteswap_field) and not tab.is_visible("Juggle it")
  tab.click("Undo")
  expect charted(tab) == "3p 3 3 3 | 3p 3 3 3"
}

test "the longest loops are whole in the field, which is no taller for them" {
  set_time_limit(120s)
  tab = open_tab("/?pattern=3_3")
  tab.resize(each(340, 390, 1000, 1280), 800)
  field = css("#siteswap")
  height = tab.bounding_box(field).height
  for link in ["3p3p333p3p33_3p3p333p3p33", "4p4p4p4p4p4p4p4p_4p4p4p4p4p4p4p4p"] {
    tab.visit("/?pattern={link}")
    expect not tab.overflows_horizontally(field) and tab.bounding_box(field).height == height
  }

  // The field grows for what doesn't fit, so those did.
  tab.paste(field, "4p".repeat(80))
  expect tab.bounding_box(field).height > height and not tab.overflows_horizontally(css(".brief"))
}

test "a swap, Undo or a classic still replaces what's typed in the field" {
  tab = open_puzzle("/?pattern=3p33_3p33")
  ways: List<List<Text>> = [
    ["Ada, beat 1", "Bo, beat 1"],
    ["Undo"],
    ["Start from a classic", "Three-count"],
  ]
  for buttons in ways {
    tab.type(siteswap_field, "4p")
    for button in buttons { tab.click(button) }
    expect tab.value(siteswap_field) == charted(tab) and not tab.is_visible("Juggle it")
  }
}
