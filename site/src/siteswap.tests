import ./classics { Classic }
import ./notation { of_pattern }

fn selfs(adas: [u8], bos: [u8]) -> Siteswap {
  Siteswap {
    adas: adas.map(height => Throw { height, is_pass: false }),
    bos: bos.map(height => Throw { height, is_pass: false }),
  }
}

test "the rows are repeated to fill the shortest loop that has room for the highest throw" {
  expect of_pattern(selfs([3], [2]).pattern()) == "3 3 3 3 | 2 2 2 2"
  expect of_pattern(selfs([2], [5]).pattern()) == "2 2 2 2 2 2 | 5 5 5 5 5 5"
  expect of_pattern(selfs([4, 2, 3], [1, 1, 1]).pattern()) == "4 2 3 4 2 3 | 1 1 1 1 1 1"
  expect of_pattern(selfs([5, 3, 1, 3], [3, 3, 3, 3]).pattern())
    == "5 3 1 3 5 3 1 3 | 3 3 3 3 3 3 3 3"
}

test "of several faults, the first is given" {
  expect selfs([7, 3, 3, 3, 3], [3]).pattern() fails :uneven(5, 1)
  expect selfs([7, 3, 3, 3, 3], [3, 3, 3, 3, 3]).pattern() fails :bad_length(5)
  expect selfs([6, 5], [6, 0]).pattern() fails :bad_height(3, 0)
  expect selfs([6, 5], [6, 6]).pattern() fails :collision(0, 2, :ada_right)
  expect selfs([6, 6], [6, 6]).pattern() fails :too_many_clubs(12)
}

test "a collision may be with a repeat, or across the end of the loop" {
  expect selfs([3, 3, 4], [3, 3, 3]).pattern() fails :collision(4, 6, :ada_right)
  expect selfs([3, 3, 3, 3], [3, 3, 3, 4]).pattern() fails :collision(1, 7, :bo_left)
}

test "a lowered ceiling goes back up to the one that the siteswap is read with" {
  free = each(Classic.all).pattern()
  lowered = free.lowered_to(free.highest_throw()) else panic("its own throws don't fit")
  expect unrestricted(lowered) == free
}
