import random
import ./hands { Hand }
import ./plain { Plain, Toss }
import ./samples { Sample, known, slot_in }

expect known("3p 3 4 2 | 3p 3 3 3", 4).landings == [7, 6, 8, 9, 12, 11, 10, 13]
expect of_pattern(known(" 3p 3  4 2|3p 3 3 3", 4)) == "3p 3 4 2 | 3p 3 3 3"

test "text that isn't a siteswap is refused" {
  text = each("", "|", "3 3 3 3", "3 3 3 3 |", "3 3 3 x | 3 3 3 3", "3 3 3 +3 | 3 3 3 p", "3é|3")
  expect parse(text) is none
}

expect parse("12|3p0") == Siteswap {
  adas: [Throw { height: 1, is_pass: false }, Throw { height: 2, is_pass: false }],
  bos: [Throw { height: 3, is_pass: true }, Throw { height: 0, is_pass: false }],
}

// The form, from the README's words, by what has to be on either side of each mark.
fn keeps_to_form(text: Str) -> Bool {
  padded = " {text} "
  text.bytes.count(mark => mark is '|' | '_') == 1 and every at in 1..=text.size {
    (before, after) = (padded[..at], padded[at + 1..])
    (left, right) = (padded[at - 1], padded[at + 1])
    match padded[at] {
      'p' | 'P' => left.is_digit()
      '-' => (left.is_digit() or left is 'p' | 'P') and right.is_digit()
      '|' | '_' =>
        before.bytes.any(mark => mark.is_digit()) and after.bytes.any(mark => mark.is_digit())
      '<' => before.is_blank() and after.has('>')
      '>' => after.is_blank() and before.has('<')
      else => padded[at].is_digit() or padded[at] == ' '
    }
  }
}

const marks: List<Text> = ["3", "7", "p", "P", " ", "-", "|", "_", "<", ">"]

// What's read is spelled again, and has to be the text without its spaces, dashes and brackets.
fn expect_read_as_written(text: Str) {
  expect (parse(text) is not none) == keeps_to_form(text)
  written = parse(text) else return
  rows = [written.adas, written.bos].map(
    row => row.map(throw => "{throw.height}{if throw.is_pass { "p" } else { "" }}").join("")
  )
  bare = text.replace(" ", "").replace("-", "").replace("<", "").replace(">", "")
  expect rows.join("|") == bare.replace("P", "p").replace("_", "|")
}

test "any two marks, put anywhere in a siteswap, are read just if they keep to the form" {
  text = each("3|3", "<3p-4|51p>", " < 3 3p | 4-2 > ")
  for early in 0..=text.size {
    for late in early..=text.size {
      for first in marks + [""] {
        for second in marks {
          expect_read_as_written("{text[..early]}{first}{text[early..late]}{second}{text[late..]}")
        }
      }

      expect_read_as_written("{text[..early]}{text[late..]}")
    }
  }
}

// The whole loop, its clubs and its ceiling.
fn loop_of(text: Str) -> (Text, Int, Int)? {
  :accepted(pattern) = read(text) else return none
  (of_pattern(pattern), pattern.club_count(), pattern.ceiling)
}

test loop_of {
  "<3p 3 3|3p 3 3>"             => ("3p 3 3 3p 3 3 | 3p 3 3 3p 3 3", 6, 6)
  "3p33|3p33"                   => ("3p 3 3 3p 3 3 | 3p 3 3 3p 3 3", 6, 6)
  "3p33_3p33"                   => ("3p 3 3 3p 3 3 | 3p 3 3 3p 3 3", 6, 6)
  "<4p 3|3 4p>"                 => ("4p 3 4p 3 | 3 4p 3 4p", 7, 4)
  "3p|3p"                       => ("3p 3p 3p 3p | 3p 3p 3p 3p", 6, 4)
  "3 3 3 3 3 3 | 3 3 3 3 3 3"   => ("3 3 3 3 3 3 | 3 3 3 3 3 3", 6, 6)
  "5 3 1 3 | 3 3 3 3"           => ("5 3 1 3 5 3 1 3 | 3 3 3 3 3 3 3 3", 6, 6)
  "51|33"                       => ("5 1 5 1 5 1 | 3 3 3 3 3 3", 6, 6)
  "4 4 4 4 | 4 4 4 4"           => ("4 4 4 4 | 4 4 4 4", 8, 4)
  "3P 3 3 3 3 3 | 3P 3 3 3 3 3" => ("3p 3 3 3 3 3 | 3p 3 3 3 3 3", 6, 6)
}

test read {
  "<3p 3|3p 3"                => :refused(:malformed)
  "3 3 3 -3 | 3 3 3 3"        => :refused(:malformed)
  "3p 3 3 | 3p 3"             => :refused(:uneven(3, 2))
  "3 3 3 3 | 3 3 3"           => :refused(:uneven(4, 3))
  "73333|33333"               => :refused(:bad_length(5))
  "3 3 3 3 3 | 3 3 3 3 3"     => :refused(:bad_length(5))
  "7 1 | 3 3"                 => :refused(:bad_height(0, 7))
  "4 4 4 0 | 3 3 3 3"         => :refused(:bad_height(6, 0))
  "4 3 3 3 | 3 3 3 3"         => :refused(:collision(0, 2, :ada_right))
  "4 3 3 2 | 3 3 3 3"         => :refused(:collision(0, 2, :ada_right))
  "3p-3-3-3_3-3-3-3"          => :refused(:collision(0, 1, :bo_left))
  "5|4"                       => :refused(:too_many_clubs(9))
  "5 5 5 5 5 5 | 4 4 4 4 4 4" => :refused(:too_many_clubs(9))
}

test "a whole loop reads back as itself, from a link or however it's spaced" (sample: Sample) {
  pattern = sample.pattern()
  (typed, link) = (of_pattern(pattern), for_link(pattern))
  for text in [link, link.upper_ascii(), typed, " {typed}\t", "<{typed.replace(" ", "")}>"] {
    expect loop_of(text) == (typed, pattern.club_count(), if pattern.beats == 4 { 4 } else { 6 })
  }
}

// A plain model of the README's rules, for rows of one length whose heights are digits.
fn expect_true_reading(text: Str, written: Plain) {
  reading = read(text)
  if [5, 7].has(written.beats) or written.beats > 8 {
    expect reading == :refused(:bad_length(written.beats))
    return
  }

  if written.tosses.find_where(toss => toss.height == 0 or toss.height > 6) is some(slot) {
    expect reading == :refused(:bad_height(slot, u8(written.tosses[slot].height)))
    return
  }

  highest = written.tosses.map(toss => toss.height).max() else panic("there are no throws")
  beats =
    [4, 6, 8].filter(loop_beats => loop_beats % written.beats == 0 and loop_beats >= highest)[0]
  whole = List.filled_by(2 * beats, slot => Toss {
    ..written.tosses[slot % written.tosses.size],
    beat: slot / 2,
  })

  // Each catch is who makes it, and on which beat of the loop.
  catches = whole.map(toss => (toss.catcher, (toss.beat + toss.height) % beats))
  if Set.of(catches).size < catches.size {
    :refused(:collision(a, b, hand)) = reading else panic("{text} collides")
    expect a != b and catches[a] == catches[b]
    expect hand == Hand.all[2 * catches[a].0 + catches[a].1 % 2]
    return
  }

  clubs = whole.sum(toss => toss.height) / beats
  if clubs > 8 {
    expect reading == :refused(:too_many_clubs(clubs))
    return
  }

  :accepted(pattern) = reading else panic("{text} can be juggled")
  expect Plain.of(pattern)
    == Plain { beats, ceiling: if beats == 4 { 4 } else { 6 }, tosses: whole }
}

// Each pair is a throw's height, and whether it's a pass.
fn as_written(throws: [(Int, Bool)]) -> Plain {
  tosses = List.filled_by(throws.size, slot => {
    (height, is_pass) = throws[slot]
    Toss { beat: slot / 2, thrower: slot % 2, height, catcher: (slot + Int(is_pass)) % 2 }
  })

  Plain { beats: throws.size / 2, ceiling: 0, tosses }
}

test "every siteswap of one or two throws each is juggled as written, or truly refused" {
  set_time_limit(120s)
  size = each(2, 4)
  for number in 0..16.pow(size) {
    digits = List.filled_by(size, place => number / 16.pow(place) % 16)
    written = as_written(digits.map(digit => (digit / 2, digit % 2 == 1)))
    expect_true_reading(written.siteswap(), written)
  }
}

// Random throws nearly always collide. So these land on a shuffled loop, and then one may be
// changed.
test "and so is one of any length" (seed: u32) {
  var rng = random.new(seed)
  (length, usual_height) = (1 + rng.below(9), 1 + rng.below(5))
  var targets = List.filled_by(2 * length, slot => slot)
  for _ in 0..rng.below(4) {
    targets.swap(rng.below(targets.size), rng.below(targets.size))
  }

  var throws = List<(Int, Bool)>()
  for slot, target in targets {
    lowest = 1 + (usual_height + target / 2 - slot / 2 - 1).floor_mod(length)
    height = if lowest + length <= 6 { lowest + length * rng.below(2) } else { lowest }
    throws.push((height, target % 2 != slot % 2))
  }

  if rng.below(2) == 0 { throws[rng.below(throws.size)].0 = rng.below(10) }
  written = as_written(throws)
  expect_true_reading(written.siteswap().replace(" ", ""), written)
}

// The other throws leave only one landing free, so any other throw in this place is a mistake,
// unless it lands there a lap later.
test "a siteswap with any one throw changed is read as it's written, or truly refused" (
  sample: Sample,
  number: u8,
) {
  (right, slot) = (Plain.of(sample.pattern()), slot_in(sample.pattern(), number))
  for height in -12..=12 {
    for catcher in [0, 1] {
      var written = copy right
      written.tosses[slot] = Toss { ..right.tosses[slot], height, catcher }
      typed = written.siteswap()
      counts = [0, 1].map(row => right.beats + Int(row == slot % 2))
      for text in [typed, typed.replace(" | ", "_").replace(" ", "-")] {
        match height {
          0..=9 => expect_true_reading(text, written)
          10..=12 => expect read(text) == :refused(:uneven(counts[0], counts[1]))
          else => expect read(text) == :refused(:malformed)
        }
      }
    }
  }
}
