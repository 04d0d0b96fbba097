// An orphan is an override whose block is no longer in its master, or an addition whose layout
// block isn't.
import ./blocks { Block, Gist, Id, MasterId, Shelf, block_sights, pieces_of, sights }
import ./content { Field, Patch }
import ./outlines { span_of }
import ./seats { is_stranded, seated }
import ./website { Place, Site }

// Each counts as one override.
pub data Orphan { place: Place, copy_id: Id, master: MasterId, target: Id, lost: Lost }

// A patch has just one field, since a master and its draft may share only some of a block's. An
// addition's gists are its own, and then those of all that it holds.
pub type Lost = setting(Patch) | addition(id: Id, gists: List<Gist>)

fn has_piece(shelf: Shelf, master: MasterId, id: Id) -> Bool {
  pieces_of(shelf, master).any(piece => piece.id == id)
}

pub fn find(site: Site) -> List<Orphan> {
  claim if site.library.shelf() returns shelf { lists_each_once(result, site, shelf) }

  shelf = site.library.shelf()
  var found = List<Orphan>()
  for page in site.pages { gather(edit found, page.blocks, :page(page.id), shelf) }
  for master in site.library.masters {
    gather(edit found, master.blocks, :master(master.id), shelf)
  }

  for draft in site.drafts {
    gather(edit found, draft.blocks, :master(draft.master), shelf)
  }

  found
}

fn gather(edit found: List<Orphan>, outline: [Block], place: Place, shelf: Shelf) {
  claim if has_no_repeats(old found) { has_no_repeats(found) }
  claim every orphan: Orphan {
    found.has(orphan) == ((old found).has(orphan) or is_orphan_in(orphan, outline, place, shelf))
  }

  for orphan in orphans_in(outline, place, shelf) {
    // A master and its draft often have the same one.
    if not found.has(orphan) { found.push(orphan) }
  }
}

pub fn orphans_in(outline: [Block], place: Place, shelf: Shelf) -> List<Orphan> {
  claim every orphan: Orphan {
    result.has(orphan) == is_orphan_in(orphan, outline, place, shelf)
  }

  overrides_in(outline, place, shelf) + additions_in(outline, place, shelf)
}

fn overrides_in(outline: [Block], place: Place, shelf: Shelf) -> List<Orphan> {
  claim every orphan: Orphan {
    result.has(orphan) == any block in outline { is_orphan_of(orphan, block, place, shelf) }
  }

  var found = List<Orphan>()
  for block in outline { found.append(orphans_of(block, place, shelf)) }
  found
}

fn additions_in(outline: [Block], place: Place, shelf: Shelf) -> List<Orphan> {
  claim every orphan: Orphan {
    result.has(orphan)
      == any at in 0..outline.size { is_stranded_as(orphan, outline, at, place, shelf) }
  }

  var found = List<Orphan>()
  for at in 0..outline.size {
    if stranded_at(outline, at, place, shelf) is some(orphan) { found.push(orphan) }
  }

  found
}

fn stranded_at(outline: [Block], at: Size, place: Place, shelf: Shelf) -> Orphan? {
  claim (result is not none) == is_stranded(outline, at, shelf)
  claim every orphan: Orphan {
    (result == orphan) == is_stranded_as(orphan, outline, at, place, shelf)
  }

  host = outline[try seats.stranded_in(outline, at, shelf)]
  gists = outline[at..span_of(outline, at).end].map(block => block.gist())
  Orphan {
    place,
    copy_id: host.id,
    master: try host.master(),
    target: try outline[at].seat?.holder,
    lost: :addition(outline[at].id, gists),
  }
}

fn orphans_of(block: Block, place: Place, shelf: Shelf) -> List<Orphan> {
  claim every orphan: Orphan {
    result.has(orphan) == is_orphan_of(orphan, block, place, shelf)
  }

  :instance(instance) = block.body else return []
  master = instance.master
  var found = List<Orphan>()
  for target, overrides in instance.overrides {
    invariant every orphan in found { is_orphan_of(orphan, block, place, shelf) }
    invariant every orphan: Orphan {
      if is_orphan_of(orphan, block, place, shelf) { found.has(orphan) or _rest.has(orphan.target) }
    }

    if has_piece(shelf, master, target) { continue }
    found.append(overrides.split()
      .map(patch => Orphan { place, copy_id: block.id, master, target, lost: :setting(patch) }))
  }

  found
}

pub data Unlisted {}

// The outline without its orphans. It fails unless every one of them is in `listed`.
pub fn discard(outline: [Block], place: Place, shelf: Shelf, listed: [Orphan]) -> List<Block> {
  claim if succeeds { loses_only_listed(outline, result, place, shelf, listed) }
  claim succeeds == lists_all(listed, outline, place, shelf)

  if orphans_in(outline, place, shelf).any(orphan => not listed.has(orphan)) { fail Unlisted {} }

  var kept = List<Block>()
  for block in seats.without_stranded(outline, shelf) { kept.push(discard_in(block, shelf)) }
  kept
}

fn discard_in(block: Block, shelf: Shelf) -> Block {
  claim block_loses_only_orphans(block, result, shelf)

  :instance(instance) = block.body else return block
  var kept = copy instance
  kept.overrides.retain((target, _) => has_piece(shelf, instance.master, target))
  Block { ..block, body: :instance(kept) }
}

// The list has every orphan of the site, once, and nothing else.
pub spec fn lists_each_once(listed: [Orphan], site: Site, shelf: Shelf) -> Bool {
  has_no_repeats(listed)
    and every orphan: Orphan { listed.has(orphan) == is_orphan(orphan, site, shelf) }
}

spec fn has_no_repeats(listed: [Orphan]) -> Bool {
  every later in 0..listed.size {
    every earlier in 0..later { listed[earlier] != listed[later] }
  }
}

pub spec fn is_orphan(orphan: Orphan, site: Site, shelf: Shelf) -> Bool {
  (any page in site.pages { is_orphan_in(orphan, page.blocks, :page(page.id), shelf) })
    or (any master in site.library.masters {
      is_orphan_in(orphan, master.blocks, :master(master.id), shelf)
    })
    or (any draft in site.drafts {
      is_orphan_in(orphan, draft.blocks, :master(draft.master), shelf)
    })
}

pub spec fn lists_all(listed: [Orphan], outline: [Block], place: Place, shelf: Shelf) -> Bool {
  every orphan: Orphan {
    listed.has(orphan) or not is_orphan_in(orphan, outline, place, shelf)
  }
}

spec fn is_orphan_in(orphan: Orphan, outline: [Block], place: Place, shelf: Shelf) -> Bool {
  (any block in outline { is_orphan_of(orphan, block, place, shelf) })
    or any at in 0..outline.size { is_stranded_as(orphan, outline, at, place, shelf) }
}

// The block at `at` is a stranded addition, and this is all of it.
spec fn is_stranded_as(
  orphan: Orphan,
  outline: [Block],
  at: Int,
  place: Place,
  shelf: Shelf,
) -> Bool {
  :addition(id, gists) = orphan.lost else return false
  is_stranded(outline, at, shelf)
    and seats.host_of(outline[..at], outline[at]) is some(host)
    and orphan.place == place
    and orphan.copy_id == outline[host].id
    and outline[host].master() == orphan.master
    and outline[at].seat?.holder == orphan.target
    and id == outline[at].id
    and outlines.covers(outline, at, at + gists.size - 1)
    and not outlines.covers(outline, at, at + gists.size)
    and gists == outline[at..at + gists.size].map(block => block.gist())
}

// The copy `block` really has this override, and its master has no piece with that id.
spec fn is_orphan_of(orphan: Orphan, block: Block, place: Place, shelf: Shelf) -> Bool {
  :instance(instance) = block.body else return false
  overrides = instance.overrides.get(orphan.target) else return false
  :setting(patch) = orphan.lost else return false
  orphan.place == place
    and orphan.copy_id == block.id
    and orphan.master == instance.master
    and not patch.is_empty()
    and (any field: Field { patch == overrides.only(field) })
    and every piece in pieces_of(shelf, instance.master) { piece.id != orphan.target }
}

// Every orphan was listed. The stranded additions have gone, with all that they held, and every
// other block is there, in order.
pub spec fn loses_only_listed(
  before: [Block],
  after: [Block],
  place: Place,
  shelf: Shelf,
  listed: [Orphan],
) -> Bool {
  kept = seated(before, shelf)
  lists_all(listed, before, place, shelf)
    and after.size == kept.size
    and (every at in 0..kept.size { not is_stranded(kept, at, shelf) })
    and every at, block in kept { block_loses_only_orphans(block, after[at], shelf) }
}

// Each override whose block is on the shelf is just as it was, and the others have gone. None has
// been added.
spec fn block_loses_only_orphans(before: Block, after: Block, shelf: Shelf) -> Bool {
  :instance(was) = before.body else return after == before
  :instance(now) = after.body else return false
  after.id == before.id
    and after.depth == before.depth
    and after.seat == before.seat
    and after.veils == before.veils
    and after.is_left_alone == before.is_left_alone
    and now.master == was.master
    and identical(now.aliases, was.aliases)
    and (every target, patch in now.overrides {
      was.overrides.get(target) == patch
        and any piece in pieces_of(shelf, was.master) { piece.id == target }
    })
    and every target, patch in was.overrides {
      if any piece in pieces_of(shelf, was.master) { piece.id == target } {
        now.overrides.get(target) == patch
      }
    }
}

// An orphan shows nowhere, so discarding it changes nothing that's shown.
pub proof fn discarding_is_unseen(
  before: [Block],
  after: [Block],
  place: Place,
  shelf: Shelf,
  listed: [Orphan],
) {
  require loses_only_listed(before, after, place, shelf, listed)

  claim sights(after, shelf) == sights(before, shelf)

  kept = seated(before, shelf)
  prove every at, block in kept { block_sights(after[at], shelf) == block_sights(block, shelf) }
  blocks.alike_outlines_show_the_same(after, shelf, kept, shelf)
  seats.seated_outline_is_whole(kept, shelf)
}
