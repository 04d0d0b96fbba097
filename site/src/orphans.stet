// An orphan is an override whose block is no longer in its master.
import ./blocks { Block, Id, Instance, MasterId, Shelf, pieces_of }
import ./content { Patch }
import ./website { Place, Site }

pub data Orphan { place: Place, copy_id: Id, master: MasterId, target: Id, patch: Patch }

fn has_piece(shelf: Shelf, master: MasterId, id: Id) -> Bool {
  pieces_of(shelf, master).any(piece => piece.id == id)
}

pub fn find(site: Site) -> List<Orphan> {
  shelf = site.library.shelf()
  var found = List<Orphan>()
  for page in site.pages { gather(edit found, page.blocks, :page(page.id), shelf) }
  for master in site.library.masters {
    gather(edit found, master.blocks, :master(master.id), shelf)
  }

  for draft in site.drafts {
    gather(edit found, draft.blocks, :master(draft.master), shelf)
  }

  found
}

fn gather(edit found: List<Orphan>, outline: [Block], place: Place, shelf: Shelf) {
  for block in outline {
    :instance(instance) = block.body else continue
    for target, patch in instance.overrides {
      if has_piece(shelf, instance.master, target) { continue }
      orphan = Orphan { place, copy_id: block.id, master: instance.master, target, patch }

      // A master and its draft often have the same one.
      if not found.has(orphan) { found.push(orphan) }
    }
  }
}

pub data Unlisted {}

// The outline without its orphans. It fails unless every one of them is in `listed`.
pub fn discard(outline: [Block], place: Place, shelf: Shelf, listed: [Orphan]) -> List<Block> {
  claim if succeeds { loses_only_listed(outline, result, place, shelf, listed) }

  var kept = List<Block>()
  for block in outline { kept.push(discard_in(block, place, shelf, listed)) }
  kept
}

fn discard_in(block: Block, place: Place, shelf: Shelf, listed: [Orphan]) -> Block {
  claim if succeeds { block_loses_only_listed(block, result, place, shelf, listed) }

  :instance(instance) = block.body else return block
  for target, patch in instance.overrides {
    orphan = Orphan { place, copy_id: block.id, master: instance.master, target, patch }
    if not has_piece(shelf, instance.master, target) and not listed.has(orphan) { fail Unlisted {} }
  }

  var kept = copy instance
  kept.overrides.retain((target, _) => has_piece(shelf, instance.master, target))
  Block { ..block, body: :instance(kept) }
}

// Each override whose block is on the shelf is just as it was, and each of the others was listed.
pub spec fn loses_only_listed(
  before: [Block],
  after: [Block],
  place: Place,
  shelf: Shelf,
  listed: [Orphan],
) -> Bool {
  after.size == before.size and every at, block in before {
    block_loses_only_listed(block, after[at], place, shelf, listed)
  }
}

spec fn block_loses_only_listed(
  before: Block,
  after: Block,
  place: Place,
  shelf: Shelf,
  listed: [Orphan],
) -> Bool {
  :instance(was) = before.body else return after == before
  :instance(now) = after.body else return false
  after.id == before.id
    and after.depth == before.depth
    and now.master == was.master
    and identical(now.aliases, was.aliases)
    and every target, patch in was.overrides {
      if any piece in pieces_of(shelf, was.master) { piece.id == target } {
        now.overrides.get(target) == patch
      } else {
        listed.has(Orphan { place, copy_id: before.id, master: was.master, target, patch })
      }
    }
}
