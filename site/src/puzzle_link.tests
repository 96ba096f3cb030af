import unicode
import ./classics { Classic }
import ./pattern { Pattern }
import ./samples { Sample }

const awkward = Link {
  draft: Draft { start: Classic.three_count.under(6), goals: [:tours(:gold), :stays_home(:ruby)] },
  title: "Zoë & Bo: 100% #1?",
}

expect awkward.query()
  == "puzzle=3p-3-3-3p-3-3_3p-3-3-3p-3-3&goals=gold-tours_ruby-home"
    + "&title=Zo%C3%AB+%26+Bo%3A+100%25+%231%3F&ceiling=6"

expect read("ceiling=6&from=chat&goals=gold-tours_ruby-home&puzzle=%3C3p33|3p33%3E")
  == :accepted(Link { ..awkward, title: "" })

expect id_of(awkward.draft) == "3p-3-3-3p-3-3_3p-3-3-3p-3-3 6 gold-tours ruby-home"
expect is_meant("puzzle=") and is_meant("goals=apart") and not is_meant("pattern=3_3&title=puzzle")

test "each goal has the code that README.md gives it" {
  (code, goal): (Text, Goal) = each(
    ("gold-reaches-bo-left", :reaches(:gold, :bo_left)),
    ("ruby-reaches-ada-right", :reaches(:ruby, :ada_right)),
    ("ruby-tours", :tours(:ruby)),
    ("gold-avoids-left", :avoids(:gold, :left)),
    ("gold-home", :stays_home(:gold)),
    ("gold-passed", :always_passed(:gold)),
    ("ruby-stolen-5", :stolen(:ruby, 5)),
    ("apart", :prizes_apart),
    ("all-tour", :every_club_tours),
    ("circuits-8", :circuit_count(8)),
    ("passes-0", :pass_count(0)),
  )
  expect parse_goals(code) == [goal]
}

test "every goal reads back from its code" {
  goal = settable_goals[each(0..settable_goals.size)]
  expect parse_goals(code_of(goal)) == [goal]
}

// Anything that a setter could choose.
data Choices { sample: Sample, headroom: u8, first: u8, others: List<u8> }

fn Choices.draft(self) -> Draft {
  pattern = @sample.pattern()
  (lowest, highest) = (pattern.highest_throw(), min(pattern.beats, 6))
  start = Pattern.of(pattern.landings, lowest + @headroom % (highest - lowest + 1))
  numbers = [@first] + @others[..@others.size % 3]
  Draft {
    start: start else panic("the ceiling doesn't fit"),
    goals: numbers.map(number => settable_goals[number % settable_goals.size]),
  }
}

test "a link gives exactly the puzzle that was set, and none if it's cut short" (
  choices: Choices,
  text: Text,
) {
  title = title_of(unicode.first_graphemes(text, 40)) else panic("the title is too long")
  link = Link { draft: choices.draft(), title }
  query = link.query()
  expect read(query) == :accepted(link) and "{link.address()}" == "/?{query}"
  for size in 0..query.size { expect read(query[..size]) is :refused(_) }
}

test "two puzzles share an id just when their loops, ceilings and sets of goals are the same" (
  choices: Choices,
  other: Choices,
) {
  draft = choices.draft()
  variants = [
    Draft { ..draft, goals: draft.goals.reversed() },
    Choices { ..choices, sample: other.sample }.draft(),
    Choices { ..choices, headroom: other.headroom }.draft(),
    Choices { ..choices, first: other.first }.draft(),
    Choices { ..choices, others: other.others }.draft(),
  ]
  for variant in variants {
    is_same = variant.start.landings == draft.start.landings
      and variant.start.ceiling == draft.start.ceiling
      and settable_goals.all(goal => {
        variant.goals.count(it => it == goal) == draft.goals.count(it => it == goal)
      })

    expect (id_of(variant) == id_of(draft)) == is_same
  }
}

test "a link is refused for its first flaw" {
  (query, flaw): (Text, Flaw) = each(
    ("puzzle=x&goals=apart&ceiling=4&ceiling=3", :repeated_part("ceiling")),
    ("goals=apart&ceiling=4", :siteswap(:malformed)),
    ("puzzle=4333_3333&goals=x&ceiling=6", :siteswap(:collision(0, 2, :ada_right))),
    ("puzzle=3_3&goals=x", :ceiling(3, 4)),
    ("puzzle=3_3&goals=apart&ceiling=5", :ceiling(3, 4)),
    ("puzzle=3_3&goals=apart&ceiling=3.5", :ceiling(3, 4)),
    ("puzzle=3_3&goals=apart&ceiling=-9223372036854775808", :ceiling(3, 4)),
    ("puzzle=3_3&goals=apart&ceiling=99999999999999999999", :ceiling(3, 4)),
    ("puzzle=42333333_33333333&goals=apart&ceiling=3", :ceiling(4, 6)),
    ("puzzle=42333333_33333333&goals=apart&ceiling=7", :ceiling(4, 6)),
    ("puzzle=3_3&goals=apart_&ceiling=4", :unknown_goal(2)),
    ("puzzle=3_3&goals=gold-stolen-1&ceiling=4", :unknown_goal(1)),
    ("puzzle=3_3&goals=apart_all-tour_passes-17&ceiling=4", :unknown_goal(3)),
    ("puzzle=3_3&ceiling=4", :goal_count(0)),
    ("puzzle=3_3&goals=apart_apart_apart_apart&ceiling=4", :goal_count(4)),
    ("puzzle=3_3&goals=apart_apart&ceiling=4&title={"x".repeat(41)}", :long_title),
  )
  expect read(query) == :refused(flaw)
}
