// Who throws when. Both jugglers throw on every beat, with their right hands and then their left.

pub table Juggler | title: Str {
  ada             | "Ada"
  bo              | "Bo"
}

pub table Side | initial: Str {
  right        | "R"
  left         | "L"
}

pub table Hand | juggler: Juggler | side: Side {
  ada_right    | :ada             | :right
  ada_left     | :ada             | :left
  bo_right     | :bo              | :right
  bo_left      | :bo              | :left
}

pub fn Hand.title(self) -> Text { "{@juggler.title}’s {@side.name} hand" }

// A slot is one juggler's turn to catch a club and throw it again. Slots 0 and 1 are Ada's and Bo's
// on the first beat, 2 and 3 are theirs on the second, and so on.
pub type Slot = Int where it >= 0

// Beats count from 0 here, and from 1 on the page.
pub fn beat_of(slot: Slot) -> Int { slot / 2 }

pub fn juggler_of(slot: Slot) -> Juggler { hand_of(slot).juggler }

pub fn hand_of(slot: Slot) -> Hand {
  match slot % 4 {
    0 => :ada_right
    1 => :bo_right
    2 => :ada_left
    else => :bo_left
  }
}

pub fn Juggler.partner(self) -> Juggler {
  if self == :ada { :bo } else { :ada }
}

// A hand has at most one slot on each beat.
pub proof fn hand_and_beat_fix_the_slot(a: Slot, b: Slot) {
  claim (hand_of(a) == hand_of(b) and beat_of(a) == beat_of(b)) == (a == b)
}
