// The published masters. No master can contain itself, even indirectly.
import json { Json }
import ./blocks { Block, MasterId, Shelf, pieces_of, render, sight, sights }

pub data Master { key id: MasterId, name: Text, blocks: List<Block> }
pub Master is Json

// Each master comes after all those that it holds copies of, which leaves no room for a loop.
pub type Library { pub readonly masters: List<Master> }
  // allow(slow-guard): A team has dozens of masters, and not thousands.
  claim every at, master in @masters { can_follow(@masters[..at], master) }

pub Library is Json

fn can_follow(earlier: [Master], master: Master) -> Bool {
  not lists(earlier, master.id)
    and master.blocks.all(block => block.master() is not some(used) or lists(earlier, used))
}

fn lists(masters: [Master], id: MasterId) -> Bool { masters.any(master => master.id == id) }

pub fn Library.new() -> Library { Library { masters: [] } }

// Puts masters in order. It's none if they form a loop, share an id or use one that's missing.
pub fn Library.of(take waiting: List<Master>) -> Library? {
  claim if result is some(library) { is_permutation(library.masters, old waiting) }

  var masters = List<Master>()
  while not waiting.is_empty() {
    invariant is_permutation(masters + waiting, old waiting)

    ready = try waiting.find_where(master => can_follow(masters, master))
    masters.push(waiting.remove(ready))
  }

  Library { masters }
}

// Adds a master, or replaces the one with its id. It's none if that would make a loop.
pub fn Library.including(self, master: Master) -> Library? {
  claim if result is some(library) { library.masters.has(master) }
  claim if result is some(library) {
    every other in @masters { other.id == master.id or library.masters.has(other) }
  }

  var masters = @masters.filter(other => other.id != master.id)
  masters.push(master)
  Library.of(masters)
}

// It's none if another master holds a copy of this one.
pub fn Library.without(self, id: MasterId) -> Library? {
  Library.of(@masters.filter(master => master.id != id))
}

pub fn Library.find(self, id: MasterId) -> read Master? {
  @masters.first_where(master => master.id == id)
}

pub fn Library.name_of(self, id: MasterId) -> Text { @find(id)?.name else "Missing master" }

pub fn Library.by_name(self) -> List<Master> {
  @masters.sorted_by(master => (master.name.lower_ascii(), master.id))
}

// The masters that lead from `outer` down to `inner`, with both ends. It's none if `outer` doesn't
// contain `inner`, and only then can a copy of `outer` go inside `inner`.
pub fn Library.route(self, outer: MasterId, inner: MasterId) -> List<MasterId>? {
  @routes_to(inner).get(outer)
}

fn Library.routes_to(self, inner: MasterId) -> Map<MasterId, List<MasterId>> {
  var routes = Map<MasterId, List<MasterId>>()
  routes[inner] = [inner]
  for master in @masters {
    step = master.blocks.filter_map(block => block.master()).first_where(used => routes.has(used))
    if step is some(used) { routes[master.id] = [master.id] + routes[used] }
  }

  routes
}

// This master, and all those that contain it.
pub fn Library.holders_of(self, id: MasterId) -> List<MasterId> { @routes_to(id).keys() }

// What the shelf has for this master agrees with what it has for the masters inside it.
pub spec fn is_current(shelf: Shelf, master: Master) -> Bool {
  pieces_of(shelf, master.id).map(sight) == sights(master.blocks, shelf)
}

pub fn Library.shelf(self) -> Shelf {
  claim every master in @masters { is_current(result, master) }

  var shelf = Shelf()
  for at, master in @masters {
    invariant every i in 0..at { is_current(shelf, @masters[i]) }

    spec before = shelf
    shelf[master.id] = render(master.blocks, shelf)
    prove every i in 0..=at { is_current(shelf, @masters[i]) } by {
      blocks.unused_master_is_ignored(@masters[i].blocks, before, shelf, master.id)
    }
  }

  shelf
}

spec fn holds_copy_of(outer: Master, inner: Master) -> Bool {
  any block in outer.blocks {
    block.body is :instance(instance) and instance.master == inner.id
  }
}

// `chain` has the positions of any masters of which each holds a copy of the next.
pub proof fn no_master_contains_itself(library: Library, chain: [Size]) {
  require chain.size >= 2
  require every at in chain { at < library.masters.size }
  require every i in 1..chain.size {
    holds_copy_of(library.masters[chain[i - 1]], library.masters[chain[i]])
  }

  claim library.masters[chain[0]].id != library.masters[chain[chain.size - 1]].id

  // Each step inward goes to an earlier master, so a chain can't come back to where it began.
  prove every i in 1..chain.size { chain[i] < chain[i - 1] }
}
