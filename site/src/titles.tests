// How long a title may be, and which one a puzzle goes by.
import random
import test_tabs { BrowserTab, css, open_tab }
import url
import ./playing {
  answer, can_be_played, charted, copy_link, costs, edit_row, finish_search, heading, listed,
  open_puzzle, remove, rename, score, start_setting, swap, title_field, visit_puzzle,
}
import ./sample_puzzles {
  again, awkward_link, gold_tour, listed_zeo, set_gold_tour, win_gold_tour, won_zeo, zeo, zoe,
}

with test_tabs

test "a title of over forty characters gets no link" {
  tab = start_setting("Three-count")
  expect answer(tab) == "Par is 1."
  tab.type(title_field, "👩‍👩‍👧".repeat(41))
  expect tab.is_visible("A title can have 40 characters at most.") and not can_be_played(tab)
  tab.type(title_field, "👩‍👩‍👧".repeat(40))
  expect heading(open_puzzle(copy_link(tab), browser: "friend")) == "👩‍👩‍👧".repeat(40)
}

test "the same puzzle shares its best and swaps under the last title, until it's removed" {
  tab = open_puzzle(awkward_link)
  win_gold_tour(tab)
  visit_puzzle(tab, again)
  expect score(tab) == "3 swaps · par 3 · your best 3" and tab.count(css(".applause")) == 1
  visit_puzzle(tab, awkward_link.replace("ceiling=6", "ceiling=7"))
  expect listed(tab) == ["Again, Par 3, 3 stars"]
  visit_puzzle(tab, again)
  remove(tab, "Again")
  for _ in 0..2 {
    expect score(tab) == "0 swaps · par 3" and tab.is_disabled("Undo") and listed(tab) == []
    visit_puzzle(tab, again)
  }

  swap(tab, "Ada, beat 1", "Bo, beat 1")
  expect listed(tab) == ["Again, Par 3, 0 stars"]
}

test "mending a title keeps the win, and a reload and Copy link have the new one" {
  tab = won_zeo()
  edit_row(tab, 1)
  expect tab.texts(css(".choice small"))
    == ["Send the gold club through all four hands", "Keep the ruby club with Bo"]
  expect tab.value("Ceiling") == "6"
    and tab.value(title_field) == "Zeo"
    and answer(tab) == "Par is 3."
  expect charted(tab) == "3p 3 3 3p 3 3 | 3p 3 3 3p 3 3" and tab.count(css(".board[inert]")) == 1
  expect tab.texts(css(".actions button")) == ["Save", "Cancel"]
  expect heading(tab) == "Edit a puzzle" and tab.title() == "Edit a puzzle · Steal My Clubs"
  tab.type(title_field, "Zoë")
  tab.click("Save")
  for _ in 0..2 {
    expect heading(tab) == "Zoë" and tab.title() == "Zoë · Steal My Clubs"
    expect tab.count(css(".applause")) == 1 and score(tab) == "3 swaps · par 3 · your best 3"
    expect listed(tab) == ["Zoë, Par 3, 3 stars"] and copy_link(tab) == zoe
    tab.reload()
    finish_search()
  }
}

test "a dealt puzzle that's named keeps its swap and its place" {
  tab = open_tab("/")
  var starts = List<Text>()
  for _ in 0..2 {
    tab.click("Acts")
    tab.click("Deal Easy")
    finish_search()
    starts.push(charted(tab))
    swap(tab, "Ada, beat 2", "Bo, beat 2")
  }

  edit_row(tab, 2)
  expect tab.value(title_field) == ""
  tab.type(title_field, "Tuesday")
  tab.click("Save")
  expect heading(tab) == "Tuesday" and score(tab) == "1 swap · par 2"
  tab.click("Undo")
  for _ in 0..2 {
    expect charted(tab) == starts[0] and score(tab) == "0 swaps · par 2"
    expect listed(tab) == ["Untitled puzzle, Par 2, 0 stars", "Tuesday, Par 2, 0 stars"]
    tab.reload()
    finish_search()
  }
}

test "Back after Save doesn't bring back the old title" {
  tab = open_tab("/?act=hot-potato")
  visit_puzzle(tab, gold_tour("Zeo"))
  win_gold_tour(tab)
  rename(tab, "Zoë")
  tab.back()
  finish_search()
  expect heading(tab) == "Hot potato" and listed(tab) == ["Zoë, Par 3, 3 stars"]
}

test "a dealt puzzle keeps its name when Back leads to the link that it was dealt with" {
  tab = open_tab("/")
  for button in ["Acts", "Deal Easy"] { tab.click(button) }
  finish_search()
  swap(tab, "Ada, beat 2", "Bo, beat 2")
  first = charted(tab)
  for button in ["Acts", "Deal Easy"] { tab.click(button) }
  finish_search()
  rename(tab, "Tuesday")
  for _ in 0..2 { tab.back() }
  for _ in 0..2 {
    finish_search()
    expect charted(tab) == first and score(tab) == "1 swap · par 2" and heading(tab) == "Tuesday"
    expect listed(tab) == ["Tuesday, Par 2, 0 stars"]
    tab.reload()
  }
}

test "a mended title outlasts Back and its old link, but only in this browser" {
  tab = won_zeo()
  for button in ["Acts", css(".puzzles a")] { tab.click(button) }
  finish_search()
  rename(tab, "Zoë")
  tab.back()
  finish_search()
  expect listed(tab) == ["Zoë, Par 3, 3 stars"]

  tab.visit(zeo)
  expect tab.is_visible("Searching for par…") and heading(tab) == "Zoë"
  finish_search()
  expect heading(tab) == "Zoë" and tab.title() == "Zoë · Steal My Clubs"
  expect copy_link(tab) == zoe and heading(open_puzzle(zeo, browser: "friend")) == "Zeo"
}

test "a saved title, even an empty one, holds in every tab until its row is removed" {
  (first, second) = (open_puzzle(zeo), open_puzzle(zeo))
  swap(first, "Ada, beat 1", "Bo, beat 1")
  rename(first, "Zoë")
  second.reload()
  finish_search()
  expect heading(second) == "Zoë"
  swap(second, "Ada, beat 1", "Bo, beat 2")
  expect listed(second) == ["Zoë, Par 3, 0 stars"]

  rename(second, "")
  visit_puzzle(second, zeo)
  expect heading(second) == "Untitled puzzle"

  remove(second, "Untitled puzzle")
  visit_puzzle(second, zeo)
  expect heading(second) == "Zeo" and score(second) == "0 swaps · par 3"
  swap(second, "Ada, beat 1", "Bo, beat 1")
  visit_puzzle(second, zeo.replace("Zeo", "Ann"))
  expect listed(second) == ["Ann, Par 3, 0 stars"]
}

test "setting the same puzzle replaces its saved title, if it's given one" {
  tab = won_zeo()
  rename(tab, "Zoë")
  set_gold_tour(tab, each("", "  "))
  expect heading(tab) == "Zoë"
  set_gold_tour(tab, "Gift")
  expect listed(tab) == ["Gift, Par 3, 3 stars"]
  visit_puzzle(tab, zeo)
  expect heading(tab) == "Gift" and listed(tab) == ["Gift, Par 3, 3 stars"]
}

test "a title is saved with another ceiling too, and the old link opens the puzzle as it was" {
  tab = won_zeo()
  edit_row(tab, 1)
  tab.type("Ceiling", "5")
  tab.type(title_field, "Zoë")
  finish_search()
  tab.click("Save")
  visit_puzzle(tab, zeo.replace("ceiling=6", "ceiling=5"))
  expect heading(tab) == "Zoë"
  visit_puzzle(tab, zeo)
  expect heading(tab) == "Zeo" and score(tab) == "0 swaps · par 3"
  expect listed(tab) == ["Zoë, Par 3, 3 stars"]
}

test "a row from before titles were saved keeps its stars and swaps, and takes a link's title" {
  tab = open_tab("/")
  id = "3p-3-3-3p-3-3_3p-3-3-3p-3-3 6 gold-tours ruby-home"
  row = `{"query":"QUERY","par":3,"turn":0,"best":3,"route":[[0,1]]}`.replace("QUERY", zoe[2..])
  tab.store(:local, "steal-my-clubs.puzzles", "\{\"entries\":\{\"{id}\":{row}}}")
  expect listed(tab) == ["Zoë, Par 3, 3 stars"]
  visit_puzzle(tab, zeo)
  expect score(tab) == "1 swap · par 3 · your best 3" and listed(tab) == ["Zeo, Par 3, 3 stars"]
}

test "a row that has a saved title opens with it, and with its best and swaps" {
  tab = open_tab("/")
  tab.store(
    :local,
    "steal-my-clubs.puzzles",
    `{"entries":{"3p-3-3-3p-3-3_3p-3-3-3p-3-3 6 gold-tours ruby-home":{"query":`
      + `"puzzle=3p-3-3-3p-3-3_3p-3-3-3p-3-3&goals=gold-tours_ruby-home&title=Mine&ceiling=6",`
      + `"par":3,"turn":2,"best":3,"route":[[0,1],[0,3]],"saved_title":"Mine"}}}`,
  )
  visit_puzzle(tab, zeo)
  expect heading(tab) == "Mine" and score(tab) == "2 swaps · par 3 · your best 3"
  expect charted(tab) == "4p 3 3 3p 3 3 | 3 2p 3 3p 3 3" and listed(tab) == ["Mine, Par 3, 3 stars"]
  swap(tab, "Ada, beat 4", "Bo, beat 4")
  expect tab.count(css(".applause .earned")) == 3
}

test "Save with nothing changed still saves the title, and another link keeps its address" {
  tab = listed_zeo()
  edit_row(tab, 1)
  tab.click("Save")
  ann = zeo.replace("Zeo", "Ann")
  visit_puzzle(tab, ann)
  expect heading(tab) == "Zeo" and tab.title() == "Zeo · Steal My Clubs" and tab.address() == ann
  expect listed(tab) == ["Zeo, Par 3, 0 stars"] and copy_link(tab) == gold_tour("Zeo")
}

test "joining two rows names the other by its saved title, and then saves the edited row's" {
  low = "/?puzzle=3p333_3p333&goals=gold-passed&title=Low&ceiling=3"
  tab = open_puzzle(low)
  swap(tab, "Ada, beat 2", "Bo, beat 2")
  rename(tab, "Mine")
  visit_puzzle(tab, low)
  visit_puzzle(tab, low.replace("Low&ceiling=3", "High&ceiling=4"))
  swap(tab, "Ada, beat 3", "Bo, beat 3")
  edit_row(tab, 1)
  tab.type("Ceiling", "3")
  expect costs(tab)
    == ["You already have this puzzle as “Mine”. Saving makes them one row, with that one’s swaps."]
  tab.click("Save")
  expect listed(tab) == ["High, Par 3, 0 stars"] and score(tab) == "1 swap · par 3"
  expect charted(tab) == "3p 3p 3 3 | 3p 3p 3 3"
  visit_puzzle(tab, low)
  expect heading(tab) == "High"
}

type Step = open | reload | back_and_forward | swap | rename | set | remove

// The rules for one puzzle's title. `row` is none while it isn't listed.
type Titles { row: Text? = none, is_saved: Bool = false }

// The title in the tab's address, which is none if that isn't a puzzle's.
fn linked_title(tab: BrowserTab) -> Text? {
  params = url.parse_query(tab.address().cut('?').1 else "")
  if not params.any(param => param.name == "puzzle") { return none }
  params.first_where(param => param.name == "title")?.value else ""
}

fn Titles.open(edit self, tab: BrowserTab) {
  finish_search()
  if @row is not none and not @is_saved and linked_title(tab) is some(title) { @row = title }
}

fn shown(title: Str) -> Text {
  if title.is_empty() { "Untitled puzzle" } else { title }
}

fn Titles.expect_in(self, tab: BrowserTab) {
  expect listed(tab).map(row => row.cut(',').0) == if @row is some(row) { [shown(row)] } else { [] }
  linked = linked_title(tab) else return
  title = if @is_saved and @row is some(saved) { saved } else { linked }
  expect heading(tab) == shown(title) and tab.title() == "{shown(title)} · Steal My Clubs"
  expect copy_link(tab).contains(if title.is_empty() { "title=" } else { "title={title}&" })
    != title.is_empty()
}

test "whatever two tabs do, a saved title only changes by Edit, Remove or a titled Play it" {
  set_time_limit(120s)
  var rng = random.new(each(0..4)), titles = Titles {}
  tabs = [open_puzzle(zeo), open_puzzle(zeo)]
  for tab in tabs { visit_puzzle(tab, zeo.replace("Zeo", "Ann")) }

  // Removing is the rarest, so that most steps are taken with a title saved.
  var steps: List<Step> = [:remove, :swap]
  for _ in 0..2 { steps.extend(Step.all.filter(step => step != :remove)) }
  rng.shuffle(edit steps)
  steps.insert(0, :swap)

  for number, step in steps {
    (tab, title) = (tabs[rng.below(2)], if rng.below(4) == 0 { "" } else { "T{number}" })
    match step {
      :open => {
        goals = ["gold-tours_ruby-home", "ruby-home_gold-tours"][rng.below(2)]
        tab.visit("/?puzzle=3p33_3p33&goals={goals}&title={title}&ceiling=6&from={number}")
        titles.open(tab)
      }
      :reload => {
        tab.reload()
        titles.open(tab)
      }
      :back_and_forward => {
        tab.back()
        titles.open(tab)
        titles.expect_in(tab)
        tab.forward()
        titles.open(tab)
      }
      :swap => {
        swap(tab, "Ada, beat 2", "Bo, beat 2")
        if titles.row is none { titles.row = linked_title(tab) }
      }
      :rename => if titles.row is not none {
        rename(tab, title)
        titles = Titles { row: title, is_saved: true }
      }
      :set => {
        set_gold_tour(tab, title)
        if titles.is_saved and not title.is_empty() { titles.row = title }
        titles.open(tab)
      }
      :remove => if titles.row is some(row) {
        remove(tab, shown(row))
        titles = Titles {}
      }
    }

    for each_tab in tabs { titles.expect_in(each_tab) }
  }
}
