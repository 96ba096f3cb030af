// The goals that a puzzle can have, by kind.
import ./goals { Goal, Prize }
import ./hands { Hand, Side }

// `detail` names the one other thing that there is to choose, if there is one.
pub table Kind     | label: Str                     | has_prize: Bool | detail: Str {
  reaches          | "Into one hand"                | true            | "Hand"
  tours            | "Through all four hands"       | true            | ""
  avoids           | "Out of one side’s hands"      | true            | "Side"
  stays_home       | "Kept with its owner"          | true            | ""
  always_passed    | "Passed on every throw"        | true            | ""
  stolen           | "Caught more by the other"     | true            | "Times as often"
  prizes_apart     | "Gold and ruby apart"          | false           | ""
  every_club_tours | "Every club through all hands" | false           | ""
  circuit_count    | "Number of circuits"           | false           | "Circuits"
  pass_count       | "Number of passes"             | false           | "Passes"
}

// The goals of this kind, one for each detail.
pub fn Kind.goals(self, prize: Prize) -> List<Goal> {
  match self {
    :reaches => Hand.all.map(hand => Goal.reaches(prize, hand))
    :tours => [:tours(prize)]
    :avoids => Side.all.map(side => Goal.avoids(prize, side))
    :stays_home => [:stays_home(prize)]
    :always_passed => [:always_passed(prize)]
    :stolen => [2, 3, 4, 5].map(times => Goal.stolen(prize, u8(times)))
    :prizes_apart => [:prizes_apart]
    :every_club_tours => [:every_club_tours]
    :circuit_count => List.filled_by(8, index => Goal.circuit_count(index + 1))
    :pass_count => List.filled_by(17, count => Goal.pass_count(count))
  }
}

// Each of them once.
pub const settable_goals: List<Goal> = Kind.all.flat_map(kind => {
  kind.goals(:gold) + if kind.has_prize { kind.goals(:ruby) } else { [] }
})
