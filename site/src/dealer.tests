import ./goal_wording
import ./puzzle_link

fn has_a_dull_goal(draft: Draft) -> Bool {
  draft.goals.has(:reaches(:gold, :ada_right)) or draft.goals.has(:reaches(:ruby, :bo_right))
}

fn expect_fair(puzzle: Puzzle, par: Int) {
  (start, goals) = (puzzle.draft.start, puzzle.draft.goals)
  expect puzzle.par == par and 2 <= goals.size <= 3
  expect Classic.all.any(classic => classic.pattern().landings == start.landings)
  demands = goals.map(goal => goal_wording.demand(goal))
  expect demands.any(demand => demand.contains("gold") or demand.contains("ruby"))
  expect not has_a_dull_goal(puzzle.draft)

  // It's an ordinary puzzle, so its link opens it.
  link = puzzle_link.Link { draft: puzzle.draft, title: "" }
  expect puzzle_link.read(link.query()) == :accepted(link)
}

test "a deal has its level's par, starts from a classic, and names a prize" {
  set_time_limit(120s)
  (level, par) = each((Level.easy, 2), (Level.medium, 3), (Level.hard, 4))
  expect_fair(deal(level, [], each(0..8)), par)
}

test "a deal passes over the puzzles that are listed" {
  var listed = List<Text>()
  for _ in 0..10 {
    puzzle = deal(:easy, listed, 7)
    expect_fair(puzzle, 2)
    listed.push(id_of(puzzle.draft))
  }

  expect Set.of(listed).size == 10
}

test "deals vary, and use every classic and every kind of goal" {
  set_time_limit(120s)
  drafts = List.filled_by(100, seed => deal(:easy, [], seed).draft)
  expect Set.of(drafts.map(draft => id_of(draft))).size >= 90
  expect Set.of(drafts.map(draft => draft.start.landings)).size == Classic.all.size
  for kind in Kind.all {
    of_kind = kind.goals(:gold) + kind.goals(:ruby)
    expect 0 < drafts.count(draft => draft.goals.any(goal => of_kind.has(goal))) < 50
  }
}

test "a deal may send a prize to any hand but the one that it sets off from" {
  set_time_limit(120s)
  dealt = Set.of(List.filled_by(200, seed => deal(:easy, [], seed)).flat_map(it => it.draft.goals))
  of_kind = Kind.reaches.goals(:gold) + Kind.reaches.goals(:ruby)
  expect of_kind.filter(goal => not dealt.has(goal))
    == [:reaches(:gold, :ada_right), :reaches(:ruby, :bo_right)]
}

// Lucky seven could be dealt, if it weren't an act.
expect act_ids.has(id_of(Draft {
  start: Classic.seven_clubs.under(4),
  goals: [:tours(:ruby), :stays_home(:gold)],
}))

expect [1, 2, 3, 4].map(par => level_after(par).title) == ["Easy", "Easy", "Medium", "Hard"]
