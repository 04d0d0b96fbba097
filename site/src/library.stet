// The published masters. No master can contain itself, even indirectly.
import json { Json }
import ./blocks { Block, MasterId, Shelf, agree_on, pieces_of, render, sight, sights }

// The stamp is how Paste knows a master again, as pasting.stet explains.
pub data Master { key id: MasterId, name: Text, blocks: List<Block>, stamp: Int = 0 }

pub Master is Json

// Each master comes after all those that it holds copies of, which leaves no room for a loop.
pub type Library { pub readonly masters: List<Master> }
  // allow(slow-guard): A team has dozens of masters, and not thousands.
  claim every at, master in @masters { can_follow(@masters[..at], master) }

pub Library is Json

fn can_follow(earlier: [Master], master: Master) -> Bool {
  not lists(earlier, master.id)
    and master.blocks.all(block => block.master() is not some(used) or lists(earlier, used))
}

fn lists(masters: [Master], id: MasterId) -> Bool { masters.any(master => master.id == id) }

pub fn Library.new() -> Library { Library { masters: [] } }

// Puts masters in order. It's none if they form a loop, share an id or use one that's missing.
pub fn Library.of(take waiting: List<Master>) -> Library? {
  claim if result is some(library) { is_permutation(library.masters, old waiting) }

  var masters = List<Master>()
  while not waiting.is_empty() {
    invariant is_permutation(masters + waiting, old waiting)

    ready = try waiting.find_where(master => can_follow(masters, master))
    masters.push(waiting.remove(ready))
  }

  Library { masters }
}

// Adds a master, or replaces the one with its id. It's none if that would make a loop.
pub fn Library.including(self, master: Master) -> Library? {
  claim if result is some(library) { is_with(self, master, library) }

  var masters = @masters.filter(other => other.id != master.id)
  masters.push(master)
  Library.of(masters)
}

// It's none if another master holds a copy of this one.
pub fn Library.without(self, id: MasterId) -> Library? {
  Library.of(@masters.filter(master => master.id != id))
}

pub fn Library.stamped(self, stamp: Int) -> Library {
  claim result.masters == @masters.map(master => Master { ..master, stamp })

  Library { masters: @masters.map(master => Master { ..master, stamp }) }
}

pub fn Library.find(self, id: MasterId) -> read Master? {
  @masters.first_where(master => master.id == id)
}

pub fn Library.name_of(self, id: MasterId) -> Text { @find(id)?.name else "Missing master" }

pub fn Library.by_name(self) -> List<Master> {
  @masters.sorted_by(master => (master.name.lower_ascii(), master.id))
}

// The masters that lead from `outer` down to `inner`, with both ends. It's none if `outer` doesn't
// contain `inner`, and only then can a copy of `outer` go inside `inner`.
pub fn Library.route(self, outer: MasterId, inner: MasterId) -> List<MasterId>? {
  @routes_to(inner).get(outer)
}

fn Library.routes_to(self, inner: MasterId) -> Map<MasterId, List<MasterId>> {
  claim result.has(inner)
  claim every master in @masters { result.has(master.id) or is_off_route(master, result) }

  var routes = Map<MasterId, List<MasterId>>()
  routes[inner] = [inner]
  for at, master in @masters {
    invariant every i in 0..at {
      routes.has(@masters[i].id) or is_off_route(@masters[i], routes)
    }

    step = master.blocks.filter_map(block => block.master()).first_where(used => routes.has(used))
    if step is some(used) { routes[master.id] = [master.id] + routes[used] }
  }

  routes
}

spec fn is_off_route(master: Master, routes: Map<MasterId, List<MasterId>>) -> Bool {
  every block in master.blocks { block.master() is not some(used) or not routes.has(used) }
}

// This master, and all those that contain it.
pub fn Library.holders_of(self, id: MasterId) -> List<MasterId> {
  claim result.has(id)
  claim every master in @masters {
    result.has(master.id) or holds_none_of(master.blocks, result)
  }

  @routes_to(id).keys()
}

// What the shelf has for this master agrees with what it has for the masters inside it.
pub spec fn is_current(shelf: Shelf, master: Master) -> Bool {
  pieces_of(shelf, master.id).map(sight) == sights(master.blocks, shelf)
}

// The shelf has what each master shows, and nothing else.
pub spec fn is_shelf_of(shelf: Shelf, library: Library) -> Bool {
  (every master in library.masters { is_current(shelf, master) }) and every id, _ in shelf {
    any master in library.masters { master.id == id }
  }
}

pub fn Library.shelf(self) -> Shelf {
  claim is_shelf_of(result, self)

  var shelf = Shelf()
  for at, master in @masters {
    invariant every i in 0..at { is_current(shelf, @masters[i]) }

    spec before = shelf
    shelf[master.id] = render(master.blocks, shelf)
    prove every i in 0..=at { is_current(shelf, @masters[i]) } by {
      blocks.unused_master_is_ignored(@masters[i].blocks, before, shelf, master.id)
    }
  }

  shelf
}

// `after` has `added`, the other masters of `before`, and no more.
pub spec fn is_with(before: Library, added: Master, after: Library) -> Bool {
  (any now in after.masters { identical(now, added) })
    and (every was in before.masters {
      was.id == added.id or any now in after.masters { identical(now, was) }
    })
    and every now in after.masters {
      identical(now, added)
        or (now.id != added.id and any was in before.masters { identical(now, was) })
    }
}

pub spec fn holds_none_of(outline: [Block], ids: [MasterId]) -> Bool {
  every block in outline { block.master() is not some(id) or not ids.has(id) }
}

// What a master shows depends only on its own blocks and on those of the masters inside it.
pub proof fn untouched_masters_agree(
  library: Library,
  count: Size,
  one: Shelf,
  other: Shelf,
  touched: [MasterId],
) {
  require count <= library.masters.size
  require every master in library.masters[..count] {
    touched.has(master.id)
      or (is_current(one, master)
        and is_current(other, master)
        and holds_none_of(master.blocks, touched))
  }

  claim every at in 0..count {
    touched.has(library.masters[at].id) or agree_on(one, other, library.masters[at].id)
  }

  if count > 0 {
    untouched_masters_agree(library, count - 1, one, other, touched)
    last = library.masters[count - 1]
    if not touched.has(last.id) {
      blocks.agreeing_shelves_show_the_same(last.blocks, one, other)
    }
  }
}

// Changing a master can only change what's shown by those in `touched`, which has all that hold it.
pub proof fn change_stays_within(
  before: Library,
  changed: Master,
  after: Library,
  old_shelf: Shelf,
  new_shelf: Shelf,
  touched: [MasterId],
) {
  require is_with(before, changed, after)
    and is_shelf_of(old_shelf, before)
    and is_shelf_of(new_shelf, after)
  require touched.has(changed.id)
  require every master in before.masters {
    touched.has(master.id) or holds_none_of(master.blocks, touched)
  }

  claim every id: MasterId { touched.has(id) or agree_on(old_shelf, new_shelf, id) }

  untouched_masters_agree(before, before.masters.size, old_shelf, new_shelf, touched)
}

// Changing a master doesn't change those that it holds, since none of them holds it.
pub proof fn inner_masters_are_unchanged(
  before: Library,
  changed: Master,
  after: Library,
  old_shelf: Shelf,
  new_shelf: Shelf,
) {
  require is_with(before, changed, after)
    and is_shelf_of(old_shelf, before)
    and is_shelf_of(new_shelf, after)

  claim sights(changed.blocks, new_shelf) == sights(changed.blocks, old_shelf)

  if after.masters.find_where(master => master.id == changed.id) is some(at) {
    untouched_masters_agree(after, at, old_shelf, new_shelf, [])
    blocks.agreeing_shelves_show_the_same(changed.blocks, old_shelf, new_shelf)
  }
}

spec fn holds_copy_of(outer: Master, inner: Master) -> Bool {
  any block in outer.blocks {
    block.body is :instance(instance) and instance.master == inner.id
  }
}

// `chain` has the positions of any masters of which each holds a copy of the next.
pub proof fn no_master_contains_itself(library: Library, chain: [Size]) {
  require chain.size >= 2
  require every at in chain { at < library.masters.size }
  require every i in 1..chain.size {
    holds_copy_of(library.masters[chain[i - 1]], library.masters[chain[i]])
  }

  claim library.masters[chain[0]].id != library.masters[chain[chain.size - 1]].id

  // Each step inward goes to an earlier master, so a chain can't come back to where it began.
  prove every i in 1..chain.size { chain[i] < chain[i - 1] }
}
