// The shelf that the browser keeps, and each change that the page makes to it.
import storage
import ./puzzle_link { Link, id_of }
import ./revision { Revision }
import ./shelf { Shelf }
import ./solver { Swap }

// Puzzles are saved apart from the acts, so one that copies an act shares nothing with it.
live slot = storage.slot("steal-my-clubs.puzzles", Shelf())
pub live shelf = @slot.value

// Nothing is written for a puzzle that isn't listed, until a swap lists it.
fn is_listed(link: Link) -> Bool { @shelf.entry(link) is not none }

pub fn keep_link(link: Link, par: Int) {
  if is_listed(link) {
    @slot.change(it => it.keep_link(id_of(link.draft), link.query(), par))
  }
}

// `is_swap` is false if the route came from Undo, Redo or Start over, or was already kept.
pub fn keep_route(link: Link, par: Int, route: [Swap], is_swap: Bool, is_won: Bool) {
  if not is_swap and not is_listed(link) { return }
  id = id_of(link.draft)
  @slot.change(it => {
    if is_swap { it.put_first(id, link.query(), par) }
    it.keep_route(id, route, is_won)
  })
}

pub fn replace_saved_title(link: Link) {
  if is_listed(link) {
    @slot.change(it => it.replace_saved_title(id_of(link.draft), link.title))
  }
}

pub fn revise(revision: Revision) { @slot.change(it => revision.apply(edit it)) }

pub fn remove(id: Str) { @slot.change(it => it.remove(id)) }
