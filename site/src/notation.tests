expect known("3p 3 4 2 | 3p 3 3 3", 4).landings == [7, 6, 8, 9, 12, 11, 10, 13]
expect of_pattern(known(" 3p 3  4 2|3p 3 3 3", 4)) == "3p 3 4 2 | 3p 3 3 3"

test "text that isn't a siteswap is refused" {
  text = each("", "|", "3 3 3 3", "3 3 3 3 |", "3 3 3 x | 3 3 3 3", "3 3 3 +3 | 3 3 3 p", "3é|3")
  expect parse(text) is none
}

expect parse("12|3p0") == Siteswap {
  adas: [Throw { height: 1, is_pass: false }, Throw { height: 2, is_pass: false }],
  bos: [Throw { height: 3, is_pass: true }, Throw { height: 0, is_pass: false }],
}

// The form, from the ticket's words, by what has to be on either side of each mark.
fn keeps_to_form(text: Str) -> Bool {
  padded = " {text} "
  text.bytes.count(mark => mark == '|') == 1 and every at in 1..=text.size {
    (before, after) = (padded[..at], padded[at + 1..])
    (left, right) = (padded[at - 1], padded[at + 1])
    match padded[at] {
      'p' => left.is_digit()
      '-' => (left.is_digit() or left == 'p') and right.is_digit()
      '|' => before.bytes.any(mark => mark.is_digit()) and after.bytes.any(mark => mark.is_digit())
      '<' => before.is_blank() and after.has('>')
      '>' => after.is_blank() and before.has('<')
      else => padded[at].is_digit() or padded[at] == ' '
    }
  }
}

const marks: List<Text> = ["3", "7", "p", " ", "-", "|", "<", ">"]

// What's read is spelled again, and has to be the text without its spaces, dashes and brackets.
fn expect_read_as_written(text: Str) {
  expect (parse(text) is not none) == keeps_to_form(text)
  written = parse(text) else return
  rows = [written.adas, written.bos].map(
    row => row.map(throw => "{throw.height}{if throw.is_pass { "p" } else { "" }}").join("")
  )
  expect rows.join("|") == text.replace(" ", "").replace("-", "").replace("<", "").replace(">", "")
}

test "any two marks, put anywhere in a siteswap, are read just if they keep to the form" {
  text = each("3|3", "<3p-4|51p>", " < 3 3p | 4-2 > ")
  for early in 0..=text.size {
    for late in early..=text.size {
      for first in marks + [""] {
        for second in marks {
          expect_read_as_written("{text[..early]}{first}{text[early..late]}{second}{text[late..]}")
        }
      }

      expect_read_as_written("{text[..early]}{text[late..]}")
    }
  }
}
