// What's kept of the puzzles that the player has made a swap in.
import json { Json }
import ./acts { stars_for }
import ./puzzle { Title }
import ./puzzle_link { Link, id_of }
import ./solver { Swap }

// `query` is the link that was last opened or saved. Its title only counts until the puzzle is
// edited, and so has a `saved_title`. The puzzle with the highest `turn` was last swapped in.
pub data Entry {
  query: Text,
  par: Int,
  turn: Int,
  best: Int? = none,
  route: List<Swap> = [],
  saved_title: Title? = none,
}

Entry is Json

pub fn Entry.stars(self) -> Int { @best.map(swaps => stars_for(swaps, @par)) else 0 }

// A link to the row's puzzle, as this player is to see it. A saved title outranks the link's own.
fn Entry.titled(self, link: Link) -> Link {
  claim result.draft == link.draft and result.title == (@saved_title else link.title)

  Link { ..link, title: @saved_title else link.title }
}

// The row's link, under the title that it's listed by.
pub fn Entry.link(self) -> Link? {
  claim if result is some(link) and @saved_title is some(title) { link.title == title }

  :accepted(opened) = puzzle_link.read(@query) else return none
  @titled(opened)
}

// The keys are puzzles' ids.
pub type Shelf { pub readonly entries: Map<Text, Entry> = Map() }
  // Only editing, setting or removing a puzzle can change a saved title, or give a row one.
  claim every method except [save_title, replace_saved_title, replace, remove] {
    every id: Text { @saved_title(id) == (old self).saved_title(id) }
  }

pub Shelf is Json

pub fn Shelf.new() -> Shelf { Shelf {} }

fn Shelf.saved_title(self, id: Str) -> Title? { @entries.get(id)?.saved_title }

pub fn Shelf.entry(self, link: Link) -> Entry? { @entries.get(id_of(link.draft)) }

// A link to a puzzle that isn't listed keeps its own title.
pub fn Shelf.titled(self, link: Link) -> Link {
  claim result.draft == link.draft
  claim result.title == (@entries.get(id_of(link.draft))?.saved_title else link.title)

  if @entry(link) is some(entry) { entry.titled(link) } else { link }
}

spec fn differ_only_in(before: Shelf, after: Shelf, id: Str) -> Bool {
  every other: Text {
    other == id or after.entries.get(other) == before.entries.get(other)
  }
}

// Puts a puzzle first, and lists it if it's new.
pub fn Shelf.put_first(edit self, id: Str, query: Str, par: Int) {
  claim differ_only_in(old self, self, id)
  claim @entries.get(id) is some(entry)
    and (every other, rest in @entries { other == id or rest.turn < entry.turn })
    and entry == match old @entries.get(id) {
      some(before) => Entry { ..before, turn: entry.turn }
      none => Entry { query, par, turn: entry.turn }
    }

  var turn = 0
  for _, entry in @entries { turn = max(turn, entry.turn + 1) }
  @entries.get_or_insert(id, Entry { query, par, turn }).turn = turn
}

// These four do nothing to a puzzle that isn't listed.
pub fn Shelf.keep_link(edit self, id: Str, query: Str, par: Int) {
  claim differ_only_in(old self, self, id)
  claim @entries.get(id) == old @entries.get(id).map(before => Entry { ..before, query, par })

  if edit @entries.get(id) is some(entry) { entry = Entry { ..entry, query, par } }
}

pub fn Shelf.keep_route(edit self, id: Str, route: [Swap], is_won: Bool) {
  claim differ_only_in(old self, self, id)
  claim @entries.has(id) == old @entries.has(id)
  claim if old @entries.get(id) is some(before) and @entries.get(id) is some(after) {
    after == Entry { ..before, route, best: after.best }
      and after.best
        == if is_won { some(min(route.size, before.best else route.size)) } else { before.best }
  }

  if edit @entries.get(id) is some(entry) {
    entry.route = copy route
    if is_won { entry.best = min(route.size, entry.best else route.size) }
  }
}

pub fn Shelf.save_title(edit self, id: Str, title: Title) {
  claim differ_only_in(old self, self, id)
  claim @entries.get(id)
    == old @entries.get(id).map(before => Entry { ..before, saved_title: title })

  if edit @entries.get(id) is some(entry) { entry.saved_title = title }
}

// This never gives a row its first saved title, and an empty title replaces nothing.
pub fn Shelf.replace_saved_title(edit self, id: Str, title: Title) {
  claim differ_only_in(old self, self, id)
  claim @entries.get(id) == old @entries.get(id).map(before => {
    if title == "" or before.saved_title is none {
      before
    } else {
      Entry { ..before, saved_title: title }
    }
  })

  if not title.is_empty() and @saved_title(id) is not none { @save_title(id, title) }
}

// Puts `edited` in a row's stead. If its puzzle has another row already, the two become one.
pub fn Shelf.replace(edit self, id: Str, new_id: Str, edited: Entry) {
  claim every other: Text {
    other == id or other == new_id or @entries.get(other) == old @entries.get(other)
  }

  claim id == new_id or not @entries.has(id)
  claim @entries.get(new_id) is some(entry)
    and if id != new_id and old @entries.get(new_id) is some(twin) {
      entry == Entry { ..edited, best: entry.best, route: entry.route }
        and is_better_of(entry.best, edited.best, twin.best)
        and entry.route == if twin.route.is_empty() { edited.route } else { twin.route }
    } else {
      entry == edited
    }

  _ = @entries.swap_remove(id)
  var entry = edited
  if @entries.get(new_id) is some(twin) {
    if twin.best is some(swaps) { entry.best = min(swaps, entry.best else swaps) }
    if not twin.route.is_empty() { entry.route = twin.route }
  }

  @entries[new_id] = entry
}

spec fn is_better_of(best: Int?, a: Int?, b: Int?) -> Bool {
  (best == a or best == b) and is_no_worse(best, a) and is_no_worse(best, b)
}

pub spec fn is_no_worse(best: Int?, other: Int?) -> Bool {
  if other is some(swaps) { best is some(fewest) and fewest <= swaps }
}

pub fn Shelf.remove(edit self, id: Str) {
  claim differ_only_in(old self, self, id) and not @entries.has(id)

  _ = @entries.swap_remove(id)
}
