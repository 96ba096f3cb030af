// The puzzles, in the order that they're played.
import ./classics { Classic }
import ./goals { Goal }
import ./pattern { Pattern }

// The id is in the act's address and in saved scores. Par is the fewest swaps that meet the goals.
pub data Act {
  key id: Text,
  title: Text,
  story: Text,
  tip: Text,
  start: Pattern,
  goals: List<Goal>,
  par: Size,
}

pub const max_stars = 3

pub fn stars_for(swaps: Int, par: Int) -> Int {
  if swaps <= par { 3 } else if swaps <= par + 2 { 2 } else { 1 }
}

pub const program: List<Act> = [
  Act {
    id: "sticky-fingers",
    title: "Sticky fingers",
    story: "Ada has a gold club, and Bo can’t take his eyes off it.",
    tip: "Try Ada’s throw on beat 1, and then Bo’s just below it.",
    start: Classic.cascades.under(5),
    goals: [:reaches(:gold, :bo_left)],
    par: 1,
  },
  Act {
    id: "give-it-back",
    title: "Give it back",
    story: "All six clubs are on one circuit, and nobody likes sharing.",
    tip: "Swapping two throws of the same color splits their circuit in two.",
    start: Classic.four_count.under(4),
    goals: [:stays_home(:gold), :stays_home(:ruby)],
    par: 1,
  },
  Act {
    id: "hot-potato",
    title: "Hot potato",
    story: "The police are in row C. Neither wants to be caught with it.",
    tip: "A throw marked p is a pass. A swap also reroutes every catch after it.",
    start: Classic.cascades.under(5),
    goals: [:always_passed(:gold)],
    par: 2,
  },
  Act {
    id: "grand-tour",
    title: "The grand tour",
    story: "The right hands have had all the fun so far.",
    tip: "Only an odd height takes a club from a right hand to a left.",
    start: Classic.flips.under(4),
    goals: [:tours(:gold)],
    par: 2,
  },
  Act {
    id: "share-and-share-alike",
    title: "Share and share alike",
    story: "A truce: from now on, every club goes everywhere.",
    tip: "Swapping two throws of different colors joins their circuits.",
    start: Classic.two_count.under(5),
    goals: [:circuit_count(1)],
    par: 2,
  },
  Act {
    id: "wet-paint",
    title: "Wet paint",
    story: "They both leaned on the scenery with their left hands.",
    tip: "An even height keeps a club on the same side.",
    start: Classic.four_count.under(4),
    goals: [:reaches(:gold, :bo_right), :avoids(:gold, :left)],
    par: 2,
  },
  Act {
    id: "lions-share",
    title: "The lion’s share",
    story: "Bo promises that Ada will still see it now and then.",
    tip: "Join gold’s circuit to ones that never leave Bo.",
    start: Classic.three_count.under(5),
    goals: [:stolen(:gold, 4)],
    par: 2,
  },
  Act {
    id: "double-cross",
    title: "Double cross",
    story: "While Bo is busy with her gold, Ada helps herself to his ruby.",
    tip: "Once a prize has been passed, keep it there for as long as you can.",
    start: Classic.short_two_count.under(4),
    goals: [:stolen(:gold, 3), :stolen(:ruby, 3)],
    par: 2,
  },
  Act {
    id: "lucky-seven",
    title: "Lucky seven",
    story: "There are seven clubs now, and the roof is low.",
    tip: "The chart loops, so the last beat can swap with the first.",
    start: Classic.seven_clubs.under(4),
    goals: [:stays_home(:gold), :tours(:ruby)],
    par: 2,
  },
  Act {
    id: "whats-yours-is-mine",
    title: "What’s yours is mine",
    story: "Bo believes in sharing, as long as it’s Ada’s club.",
    tip: "A split and a join leave you with as many circuits as you had.",
    start: Classic.chocolate_bar.under(5),
    goals: [:tours(:gold), :stays_home(:ruby), :circuit_count(2)],
    par: 2,
  },
  Act {
    id: "every-club-for-itself",
    title: "Every club for itself",
    story: "The truce is off, and no two clubs will share a route.",
    tip: "Every swap has to be a split, so leave yourself another to make.",
    start: Classic.short_two_count.under(4),
    goals: [:circuit_count(6)],
    par: 4,
  },
  Act {
    id: "crossfire",
    title: "Crossfire",
    story: "Every throw is a pass, and Bo wants his ruby out of it.",
    tip: "Bring ruby home with swaps that do gold some good too.",
    start: Classic.one_count.under(5),
    goals: [:tours(:gold), :stays_home(:ruby)],
    par: 3,
  },
  Act {
    id: "pass-the-parcel",
    title: "Pass the parcel",
    story: "Everyone gets a turn, and nobody gets to keep it.",
    tip: "Gold will need both odd passes and even ones.",
    start: Classic.seven_clubs.under(5),
    goals: [:always_passed(:gold), :tours(:gold)],
    par: 3,
  },
  Act {
    id: "three-ring-circus",
    title: "Three-ring circus",
    story: "The ringmaster wants three shows at once, and all of them good.",
    tip: "No one split will do. It takes two splits and a join.",
    start: Classic.chocolate_bar.under(4),
    goals: [:every_club_tours, :circuit_count(3)],
    par: 3,
  },
  Act {
    id: "ships-in-the-night",
    title: "Ships in the night",
    story: "The prizes go all round the world, and never meet.",
    tip: "Each of these circuits has two hands. Find the one that has the other two.",
    start: Classic.pass_pass_self.under(5),
    goals: [:every_club_tours, :prizes_apart, :pass_count(6)],
    par: 3,
  },
  Act {
    id: "big-heist",
    title: "The big heist",
    story: "All eyes are on the gold, so nobody sees Bo pocket the ruby.",
    tip: "Throws on the same beat can always swap, however low the roof is.",
    start: Classic.seven_clubs.under(4),
    goals: [:always_passed(:gold), :stays_home(:ruby)],
    par: 4,
  },
]
