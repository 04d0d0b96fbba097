// Adding, moving and removing blocks. If a piece of a copy is selected, these act on the whole
// copy, apart from Delete, which hides a piece that isn't outermost, and adding, which lands beside
// that piece or inside it.
import widgets/toasts
import ../blocks { Block, Id, Instance, MasterId, render }
import ../content { Content, Kind }
import ../outlines { Direction, Gap }
import ../starters { Part }
import ../visibility
import ../website { Site }
import ./selection
import ./store
import ./styling

fn save(take next: Site, changed: [Block]) -> ignorable Bool {
  next.set_blocks(selection.place else return false, changed)
  store.save(next)
}

pub fn add(kind: Kind) { land(starters.starter(kind)) }

pub fn place_copy(master: MasterId) {
  if not store.site.can_hold(selection.place else return, master) { return }
  land([Block { id: "", body: :instance(Instance { master }) }])
}

fn land(added: Part) { insert(added, landing(added)) }

pub fn landing(added: Part) -> Gap {
  pieces = render(added, store.shelf)
  kind = pieces.get(visibility.shown_positions(pieces).first() else 0)?.content.kind else Kind.stack
  selection.layers.landing(selection.span, selection.piece_id, kind)
}

fn insert(added: Part, gap: Gap) {
  var next = copy store.site
  fresh = next.renumber(added)
  if put(next, fresh, gap) { selection.pick(fresh[0].id) }
}

// `next` is the site that gave the blocks their ids.
pub fn put(take next: Site, fresh: [Block], gap: Gap) -> Bool {
  save(next, outlines.insert(selection.open_blocks, gap, fresh))
}

pub fn duplicate() {
  insert(selection.chosen, selection.layers.gap_after(selection.span else return))
}

// A master's block can't be removed from a copy, and an outermost one stands for the whole copy.
pub live can_only_hide = selection.inner is some(inner) and inner.depth > 0

pub fn delete() {
  if @can_only_hide {
    if styling.set_hidden(true) {
      toasts.show(
        "That block belongs to a master, so it’s hidden here. The layers can show it again."
      )
    }

    return
  }

  remove("Deleted: {selection.description}")
}

pub fn remove(news: Str) -> ignorable Bool {
  span = selection.span else return false
  if not save(store.site, outlines.remove(selection.open_blocks, span)) { return false }
  toasts.show(news)
  selection.clear()
  true
}

pub fn can_step(direction: Direction) -> Bool { gap_beyond(direction) is not none }

pub fn step(direction: Direction) {
  (some(span), some(gap)) = (selection.span, gap_beyond(direction)) else return
  save(store.site, outlines.move(selection.open_blocks, span, gap) else return)
}

fn gap_beyond(direction: Direction) -> Gap? {
  selection.layers.gap_beyond(try selection.span, direction)
}

// Moves a block that was dragged in the layers.
pub fn drop(id: Id, parent: Id?, before: Id?) {
  if selection.layers.drop(id, parent, before) is some(moved) {
    if save(store.site, moved) { selection.pick(id) }
  } else if outlines.position(selection.open_blocks, id) is none {
    toasts.show(
      "A master’s blocks can’t be rearranged in a copy. Edit the master, or detach the copy."
    )
  } else {
    toasts.show("To add that to a copy, drop it inside one of the copy’s layout blocks.")
  }
}

pub fn wrap(kind: Kind) {
  span = selection.span else return
  var next = copy store.site
  wrapper = Block { id: next.new_id(), body: :own(Content { kind }) }
  if save(next, outlines.wrap(selection.open_blocks, span, wrapper)) { selection.pick(wrapper.id) }
}

pub live can_unwrap =
  selection.count == 1 and selection.chosen.size > 1 and not selection.is_one_copy

pub fn unwrap() {
  span = selection.span else return
  if @can_unwrap {
    save(store.site, outlines.unwrap(selection.open_blocks, span.start))
  }
}
