import ./goal_kinds { settable_goals }

expect settable_goals.all(goal => GoalChoice.of(goal).goal() == goal)
