import random
import test_tabs { BrowserTab, css, open_tab }
import ./acts { program }
import ./notation
import ./plain { Plain }
import ./playing { ask_for_hint, charted, commentary, drawn_with, marked, swap }

with test_tabs

const cascades = "3 3 3 3 3 3 | 3 3 3 3 3 3"

test "a swap joins two circuits, and making it again splits them" {
  tab = open_tab("/")
  expect charted(tab) == cascades and tab.count(css(".dye-gold .throw")) == 2
  swap(tab, "Ada, beat 1", "Bo, beat 2")
  expect charted(tab) == "4p 3 3 3 3 3 | 3 2p 3 3 3 3"
  expect commentary(tab) == "That joined two circuits into one."
  expect tab.count(css(".dye-gold .throw")) == 4 and tab.count(css(".line.dye-gold")) == 4
  swap(tab, "Ada, beat 1", "Bo, beat 2")
  expect charted(tab) == cascades and commentary(tab) == "That split one circuit in two."
}

test "a swap that would land a throw as it leaves isn't offered, and says why" {
  tab = open_tab("/")
  tab.click("Ada, beat 1")
  expect tab.count(css(".offered")) == 9
  expect tab.count(css(".refused [aria-label$='beat 4']")) == 2
  tab.click("Bo, beat 4")
  expect charted(tab) == cascades
  expect commentary(tab) == "No swap: Bo’s throw on beat 4 wouldn’t land after it leaves."

  // The first throw is still held.
  tab.click("Bo, beat 1")
  expect charted(tab) == "3p 3 3 3 3 3 | 3p 3 3 3 3 3"
}

const sticky_fingers = Plain.of(program[0].start)

// With Ada's beat 1 held, this is every other throw but the two on beat 4.
const nine_offers: List<Int> = [1, 2, 3, 4, 5, 8, 9, 10, 11]

test "no ring is drawn until a throw is held, and then nine are" {
  tab = open_tab("/")
  expect drawn_with(tab, sticky_fingers, "ring").is_empty()
  tab.click("Ada, beat 1")
  expect drawn_with(tab, sticky_fingers, "ring") == nine_offers
}

test "the focus on a refused throw doesn't ring it" {
  tab = open_tab("/")
  tab.click("Ada, beat 1")
  for _ in 0..6 { tab.press("tab") }
  expect tab.is_focused("Ada, beat 4") and drawn_with(tab, sticky_fingers, "corners") == [6]
  expect drawn_with(tab, sticky_fingers, "ring") == nine_offers
}

test "a click just outside a disc picks it, though its ring is hidden" {
  tab = open_tab("/")
  tab.click("Pause")

  // Bo's beat 2 is at (330, 234), and a disc's radius is 19.
  tab.point_at(css(".chart"), 353.0, 234.0)
  tab.pointer_down()
  tab.pointer_up()
  expect marked(tab, sticky_fingers, "picked") == [3]
}

fn expect_rings_of_every_throw(tab: BrowserTab, pattern: Plain) {
  tab.click("Pause")
  slots = List.filled_by(pattern.tosses.size, slot => slot)
  for held, toss in pattern.tosses {
    tab.click(toss.label())
    legal = slots.filter(other => pattern.swapped(held, other) is not none)
    expect marked(tab, pattern, "offered") == legal and drawn_with(tab, pattern, "ring") == legal
    expect marked(tab, pattern, "refused")
      == slots.filter(other => other != held and not legal.has(other))
    tab.click(toss.label())
  }
}

test "in every act, each throw rings just those that it can be swapped with" {
  set_time_limit(120s)
  act = program[each(0..program.size)]
  expect_rings_of_every_throw(open_tab("/?act={act.id}"), Plain.of(act.start))
}

test "and so it does in a pattern of uneven heights" {
  set_time_limit(120s)
  link = each(
    "4-2p-2p-3_2-4p-1p-2",
    "4-2-3p-4-2-5p_1-1-6p-6-2-6p",
    "3p-2-2-6-1p-1p-6p-3p_5p-5p-5-4p-5-5p-2p-1",
  )
  :accepted(pattern) = notation.read(link) else panic("{link} can't be juggled")
  expect_rings_of_every_throw(open_tab("/?pattern={link}"), Plain.of(pattern))
}

test "with a throw held, the rings are the legal swaps, whatever has the focus, pointer or hint" {
  set_time_limit(120s)
  (has_hint, act) = (each(true, false), program[each(1, 3)])
  (tab, pattern) = (open_tab("/?act={act.id}"), Plain.of(act.start))
  tab.click("Pause")
  if has_hint { ask_for_hint(tab) }
  slots = act.start.slots()
  for held, toss in pattern.tosses {
    tab.click(toss.label())
    legal = slots.filter(other => pattern.swapped(held, other) is not none)
    expect drawn_with(tab, pattern, "ring") == legal

    tab.focus("Tempo")
    for focused, other in pattern.tosses {
      tab.hover(other.label())
      tab.press("tab")
      expect tab.is_focused(other.label()) and drawn_with(tab, pattern, "ring") == legal
      expect drawn_with(tab, pattern, "corners") == [focused]
    }

    tab.click(toss.label())
  }
}

test "a swap that would hit the ceiling is refused" {
  tab = open_tab("/")
  swap(tab, "Ada, beat 2", "Ada, beat 4")
  swap(tab, "Ada, beat 2", "Bo, beat 1")
  expect charted(tab) == "3 5 3 1 3 3 | 3 3 3 3 3 3"
  expect commentary(tab) == "No swap: Bo’s throw on beat 1 would be 6 high, and the ceiling is 5."
}

test "pointing at a second throw previews the swap without making it" {
  tab = open_tab("/")
  tab.click("Ada, beat 6")
  expect commentary(tab)
    .starts_with("Ada’s throw on beat 6 lands in Ada’s right hand on beat 3 of the next lap.")
  tab.hover("Bo, beat 1")
  expect commentary(tab) == "Joins two circuits: Ada’s 3 becomes a 4p, and Bo’s 3 becomes a 2p."
  expect tab.count(css(".preview")) == 2 and charted(tab) == cascades
}

test "pointing at a throw on the same circuit previews a split" {
  tab = open_tab("/?act=give-it-back")
  tab.click("Ada, beat 1")
  tab.hover("Bo, beat 1")
  expect commentary(tab) == "Splits a circuit: Ada’s 3p becomes a 3, and Bo’s 3p becomes a 3."
}

test "picking a throw twice lets go of it" {
  tab = open_tab("/")
  swap(tab, "Ada, beat 1", "Ada, beat 1")
  expect tab.count(css(".picked, .offered")) == 0 and tab.is_disabled("Undo")
}

test "Enter that's held a moment too long doesn't pick the throw again" {
  tab = open_tab("/")
  tab.focus("Ada, beat 1")
  tab.key_down("enter")
  tab.key_repeat("enter")
  tab.key_up("enter")
  expect tab.count(css(".picked")) == 1
}

test "a swap that's refused from the keyboard says so, wherever the pointer is" {
  tab = open_tab("/")
  tab.click("Ada, beat 1")
  tab.focus("Bo, beat 4")
  tab.hover("Bo, beat 2")
  tab.press("enter")
  expect commentary(tab) == "No swap: Bo’s throw on beat 4 wouldn’t land after it leaves."
}

test "a key on a throw does what one click does, however long it's held and wherever the pointer is" {
  var rng = random.new(each(0..3))
  (clicked, keyed) = (open_tab("/"), open_tab("/", browser: "another"))
  for tab in [clicked, keyed] { tab.click("Pause") }

  pattern = Plain.of(program[0].start)
  labels = pattern.tosses.map(toss => toss.label())
  for _ in 0..20 {
    (label, key) = (labels[rng.below(labels.size)], ["enter", "space"][rng.below(2)])
    clicked.click(label)

    keyed.focus(label)
    keyed.hover(labels[rng.below(labels.size)])
    keyed.key_down(key)
    for _ in 0..rng.below(4) { keyed.key_repeat(key) }
    keyed.key_up(key)

    expect charted(keyed) == charted(clicked) and commentary(keyed) == commentary(clicked)
    expect marked(keyed, pattern, "picked") == marked(clicked, pattern, "picked")
  }
}

test "Undo drops a half-made swap, and takes back Start over too" {
  tab = open_tab("/")
  swap(tab, "Ada, beat 1", "Ada, beat 2")
  tab.click("Bo, beat 3")
  expect tab.count(css(".picked")) == 1
  tab.click("Undo")
  expect charted(tab) == cascades and tab.count(css(".picked")) == 0
  tab.click("Redo")
  tab.click("Start over")
  expect charted(tab) == cascades and tab.is_visible("0 swaps")
  tab.click("Undo")
  expect charted(tab) == "4 2 3 3 3 3 | 3 3 3 3 3 3"
}

test "a throw's repeat in the margin picks that throw" {
  tab = open_tab("/")
  expect tab.count(css(".echo")) == 4
  tab.click("Ada, beat 6")
  tab.click(css(".dye-gold .echo"))
  expect charted(tab) == "2 3 3 3 3 4 | 3 3 3 3 3 3"
}

// Beats 1, 2, 4 and 5 are at x = 216.7, 330, 556.7 and 670. Ada's row is at y = 118 and Bo's
// at 234.
test "the preview and then the chart draw each throw to the other's landing" {
  lines = ["M 216.7 118 C 367.8 176 518.9 176 670 234", "M 330 234 C 405.6 176 481.1 176 556.7 118"]
  tab = open_tab("/")
  tab.click("Ada, beat 1")
  tab.hover("Bo, beat 2")
  expect lines.all(line => tab.count(css(".preview[d*='{line}']")) == 1)
  expect lines.all(line => tab.count(css(".ink[d*='{line}']")) == 0)
  tab.click("Bo, beat 2")
  expect lines.all(line => tab.count(css(".dye-gold .ink[d*='{line}']")) == 1)
}

test "the names are in view, and lie over no disc or ring" {
  set_time_limit(120s)
  tab = open_tab("/?pattern={each("3_3", "333_333", "3p3p333p3p33_3p3p333p3p33")}")
  tab.click("Pause")
  tab.click("Ada, beat 2")
  for width in [340, 390, 699, 700, 1280] {
    tab.resize(width, 800)
    (chart, discs) = (tab.bounding_box(css(".chart")), tab.bounding_boxes(css(".disc, .ring")))
    for name in tab.bounding_boxes(css(".name")) {
      expect name.x >= chart.x and not discs.any(disc => disc.overlaps(name))
    }
  }
}
