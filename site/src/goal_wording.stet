// The sentences that say what a goal asks for, and how near a pattern comes to it.
import ./circuits { all_circuits }
import ./clubs { clubs_of }
import ./goals { Goal, passes_among, visits, visits_every_hand }
import ./hands { Hand, Slot, hand_of }
import ./pattern { Pattern }

pub fn demand(goal: Goal) -> Text {
  match goal {
    :reaches(prize, hand) => "Get the {prize.name} club into {hand.title()}"
    :tours(prize) => "Send the {prize.name} club through all four hands"
    :avoids(prize, side) => "Keep the {prize.name} club out of both {side.name} hands"
    :stays_home(prize) => "Keep the {prize.name} club with {prize.owner.title}"
    :always_passed(prize) => "Make every throw of the {prize.name} club a pass"
    :stolen(prize, times) => "Have {prize.owner.partner().title} catch {prize.name} at least {times} times as often as {prize.owner.title}"
    :prizes_apart => "Keep gold and ruby on separate circuits"
    :every_club_tours => "Send every club through all four hands"
    :circuit_count(count) => "End up with exactly {count.with_noun("circuit", "circuits")}"
    :pass_count(count) => "Have exactly {count.with_noun("pass", "passes")} in each lap"
  }
}

// What sets a goal apart from the others of its kind for the same prize.
pub fn detail(goal: Goal) -> Text {
  match goal {
    :reaches(_, hand) => hand.title()
    :avoids(_, side) => "Both {side.name} hands"
    :stolen(_, times) => "{times} times as often"
    :circuit_count(count) => count.with_noun("circuit", "circuits")
    :pass_count(count) => count.with_noun("pass", "passes")
    :tours(_) | :stays_home(_) | :always_passed(_) | :prizes_apart | :every_club_tours => ""
  }
}

pub fn standing(goal: Goal, pattern: Pattern) -> Text {
  match goal {
    :reaches(prize, hand) =>
      "{catches_there(prize.circuit(pattern), catcher => catcher == hand)} (needs at least 1)"
    :tours(prize) =>
      "Hands visited: {Hand.all.count(hand => visits(prize.circuit(pattern), hand))} of 4"
    :avoids(prize, side) =>
      "{catches_there(prize.circuit(pattern), catcher => catcher.side == side)} (must be 0)"
    :stays_home(prize) | :stolen(prize, _) =>
      "Catches: Ada {prize.catches_by(:ada, pattern)}, Bo {prize.catches_by(:bo, pattern)}"
    :always_passed(prize) => {
      circuit = prize.circuit(pattern)
      "Passes: {passes_among(circuit, pattern)} of {circuit.size}"
    }
    :prizes_apart => if goal.is_met(pattern) { "They’re apart" } else { "They share a circuit" }
    :every_club_tours => {
      touring = clubs_of(pattern).count(club => visits_every_hand(club.circuit))
      "Clubs that do: {touring} of {pattern.club_count()}"
    }
    :circuit_count(_) => "Circuits: {all_circuits(pattern).size}"
    :pass_count(_) => "Passes: {passes_among(pattern.slots(), pattern)}"
  }
}

fn catches_there(circuit: [Slot], is_there: fn(Hand) -> Bool) -> Text {
  "Catches there: {circuit.count(slot => is_there(hand_of(slot)))}"
}
