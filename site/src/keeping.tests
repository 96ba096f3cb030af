// Nothing that a player makes is lost by leaving it and coming back.
import random
import test_tabs { BrowserTab, css, open_tab }
import ./plain { Game, Move }
import ./playing { ask_for_hint, charted, expect_board, play, score, siteswap_field, swap }
import ./samples { known }

with test_tabs

const made = "3p 4 2 3p 3 3 | 3p 3 3 3p 3 3"

test "a pattern made in free play outlasts a reload" {
  tab = open_tab("/")
  tab.click("Free play")
  swap(tab, "Ada, beat 2", "Ada, beat 3")
  tab.reload()
  expect charted(tab) == made
}

test "Back returns to the pattern that a classic replaced" {
  tab = open_tab("/")
  tab.click("Free play")
  swap(tab, "Ada, beat 2", "Ada, beat 3")
  tab.click("Start from a classic")
  tab.click("Four-club warm-up")
  tab.back()
  expect charted(tab) == made
  tab.forward()
  expect charted(tab) == "2p 2 2p 2 | 2p 2 2p 2"
}

test "Enter in the siteswap field, with nothing new in it, leaves the swaps to undo" {
  tab = open_tab("/")
  tab.click("Free play")
  swap(tab, "Ada, beat 2", "Ada, beat 3")
  tab.press_in(siteswap_field, "enter")
  expect charted(tab) == made and not tab.is_disabled("Undo")
}

test "an act's swaps outlast a reload" {
  tab = open_tab("/?act=hot-potato")
  swap(tab, "Ada, beat 1", "Bo, beat 1")
  tab.reload()
  expect charted(tab) == "3p 3 3 3 3 3 | 3p 3 3 3 3 3"
  expect score(tab) == "1 swap · par 2"
}

// Each of these leaves the screen, and then comes back to it. Only free play has the last two.
type Detour = reload | new_tab | another_act | free_play | classic | siteswap

fn go_round(edit tab: BrowserTab, detour: Detour) {
  match detour {
    :reload => tab.reload()
    :new_tab => {
      address = tab.address()
      tab.close()
      tab = open_tab(address)
    }
    :another_act => {
      tab.click("Acts")
      tab.click(css("a[href$='hot-potato']"))
    }
    :free_play => tab.click("Free play")
    :classic => {
      tab.click("Start from a classic")
      tab.click("Chocolate bar")
    }
    :siteswap => {
      tab.type(siteswap_field, "4 2 3 3 3 3 | 3 3 3 3 3 3")
      tab.press("enter")
    }
  }

  if detour is :reload | :new_tab { return }
  swap(tab, "Ada, beat 1", "Bo, beat 1")
  tab.back()
}

test "after any moves and any detour, the chart is as the player left it" {
  set_time_limit(120s)
  is_act = each(true, false)
  var rng = random.new(each(0..2))
  var tab = open_tab(if is_act { "/?act=give-it-back" } else { "/?pattern=3p-3-3-3_3p-3-3-3" })
  var game = Game(known("3p 3 3 3 | 3p 3 3 3", 4))
  var detours = Detour.all.filter(detour => not is_act or detour is not :classic | :siteswap)
  detours = detours + detours
  rng.shuffle(edit detours)

  for detour in detours {
    for _ in 0..4 {
      number = u8(rng.below(256))
      choices: List<Move> = [:swap(number), :swap(number), :swap(number), :undo, :redo, :start_over]
      play(tab, edit game, choices[rng.below(choices.size)])
      expect_board(tab, game)
    }

    go_round(edit tab, detour)

    // An act keeps each swap, since they're scored. Free play keeps the pattern that they made.
    game = game.keeping(if is_act { game.swaps() } else { 0 })
    expect_board(tab, game)
    if is_act {
      expect tab.texts(css(".score strong")) == [game.swaps().with_noun("swap", "swaps")]
    }
  }
}

test "two tabs keep each other's acts, and neither undoes a swap by being open" {
  (first, second) = (open_tab("/?act=hot-potato"), open_tab("/?act=crossfire"))
  idle = open_tab("/?act=hot-potato")
  swap(first, "Ada, beat 1", "Bo, beat 1")
  swap(second, "Ada, beat 2", "Bo, beat 2")
  ask_for_hint(idle)
  for tab in [idle, first, second] { tab.reload() }
  expect charted(first) == "3p 3 3 3 3 3 | 3p 3 3 3 3 3" and charted(idle) == charted(first)
  expect charted(second) == "3p 3 3p 3p 3p 3p | 3p 3 3p 3p 3p 3p"
}

test "saved swaps that make no sense cost no stars, and leave the act at its start" {
  tab = open_tab("/?act=sticky-fingers")
  swap(tab, "Ada, beat 1", "Bo, beat 1")
  route = each("junk", "[[0,-1]]", "[[0,12]]", "[[0,7]]")
  tab.store(:local, "steal-my-clubs.routes", "\{\"by_act\":\{\"sticky-fingers\":{route}}}")
  tab.reload()
  expect score(tab) == "0 swaps · par 1 · your best 1"
}
