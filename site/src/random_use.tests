// No run of clicks, keys and reloads makes the page panic or hang.
import test_tabs { open_tab }
import ./playing { open_puzzle }
import ./sample_puzzles { awkward_link, awkward_title, win_gold_tour }

with test_tabs

test "random use breaks nothing" {
  set_time_limit(120s)
  tab = open_tab(each("/", "/?act=lucky-seven", "/?pattern=3p-3-3-3_3p-3-3-3"))
  tab.set_frame_rate(4)
  tab.click("Pause")
  tab.run_random_steps(80)
}

test "random use of a puzzle or the setter breaks nothing" {
  set_time_limit(120s)
  is_setting = each(true, false)
  tab = open_puzzle(if is_setting { "/?pattern=3p333_3p333" } else { awkward_link })
  tab.set_frame_rate(4)
  tab.click("Pause")
  if is_setting { tab.click("Set a puzzle") } else { win_gold_tour(tab) }
  tab.run_random_steps(60)
}

test "random use of the editor breaks nothing" {
  set_time_limit(120s)
  tab = open_puzzle(awkward_link)
  tab.set_frame_rate(4)
  tab.click("Pause")
  win_gold_tour(tab)
  tab.click("Acts")
  tab.click("Edit {awkward_title}")
  tab.run_random_steps(60)
}
