// Why an override outlives an edit that keeps its block. The edits each claim which blocks they
// keep, and `publish` claims to keep each override whose piece is on the new shelf. These proofs
// join the two, by saying just which pieces can be missing from that shelf.
import ./blocks {
  Block, Id, MasterId, Shelf, block_sights, id_outside, is_same_block, pieces_of, sight, sights,
}
import ./library { Master, is_current }
import ./publishing
import ./seats { is_lost }
import ./website { Site }

spec fn shows(shelf: Shelf, master: MasterId, id: Id) -> Bool {
  any piece in pieces_of(shelf, master) { piece.id == id }
}

// If a draft has a block, however it's moved or restyled, the published master has all its pieces.
// No draft has a stranded addition, since publishing discards those.
pub proof fn kept_block_is_published(site: Site, id: MasterId, block: Block, at: Size) {
  require at < site.blocks_at(:master(id)).size
    and is_same_block(block, site.blocks_at(:master(id))[at])

  claim if publishing.preview(site, id) returns some(next)
      and site.library.shelf() returns old_shelf
      and next.library.shelf() returns new_shelf
      and not is_lost(site.blocks_at(:master(id)), at, old_shelf) {
    every seen in block_sights(block, old_shelf) { shows(new_shelf, id, seen.id) }
  }

  master_shows_its_draft(site, id)
  if site.library.shelf() returns old_shelf
      and not is_lost(site.blocks_at(:master(id)), at, old_shelf) {
    blocks.kept_block_keeps_its_ids(block, site.blocks_at(:master(id)), at, old_shelf)
  }
}

// This covers detaching, adopting and making a master, which claim to keep what a draft shows.
pub proof fn master_shows_its_draft(site: Site, id: MasterId) {
  claim if publishing.preview(site, id) returns some(next)
      and site.library.shelf() returns old_shelf
      and next.library.shelf() returns new_shelf {
    pieces_of(new_shelf, id).map(sight) == sights(site.blocks_at(:master(id)), old_shelf)
  }

  if publishing.preview(site, id) returns some(next)
      and site.library.shelf() returns old_shelf
      and next.library.shelf() returns new_shelf {
    library.inner_masters_are_unchanged(
      site.library,
      publishing.drafted_master(site, id),
      next.library,
      old_shelf,
      new_shelf,
    )
  }
}

// Any other master loses a piece only if a master directly inside it loses that very piece, or the
// layout block of the addition that it's in. Masters have no loops, so each loss leads down to a
// piece that the draft doesn't have.
pub proof fn other_masters_lose_nothing_else(site: Site, id: MasterId) {
  claim if publishing.preview(site, id) returns some(next)
      and site.library.shelf() returns old_shelf
      and next.library.shelf() returns new_shelf {
    every master in site.library.masters {
      master.id == id or only_passes_on_losses(master, old_shelf, new_shelf)
    }
  }

  if publishing.preview(site, id) returns some(next)
      and site.library.shelf() returns old_shelf
      and next.library.shelf() returns new_shelf {
    prove every master in site.library.masters {
      if master.id != id { only_passes_on_losses(master, old_shelf, new_shelf) }
    } by {
      unchanged_master_passes_on_losses(master, old_shelf, new_shelf)
    }
  }
}

spec fn only_passes_on_losses(master: Master, old_shelf: Shelf, new_shelf: Shelf) -> Bool {
  every piece in pieces_of(old_shelf, master.id) {
    shows(new_shelf, master.id, piece.id) or any at, block in master.blocks {
      is_lost_inside(block, piece.id, old_shelf, new_shelf)
        or (is_lost(master.blocks, at, new_shelf)
          and any seen in block_sights(block, old_shelf) { seen.id == piece.id })
    }
  }
}

spec fn is_lost_inside(block: Block, id: Id, old_shelf: Shelf, new_shelf: Shelf) -> Bool {
  :instance(instance) = block.body else return false
  any inner in pieces_of(old_shelf, instance.master) {
    id_outside(instance.aliases, block.id, inner.id) == id
      and not shows(new_shelf, instance.master, inner.id)
  }
}

proof fn unchanged_master_passes_on_losses(master: Master, old_shelf: Shelf, new_shelf: Shelf) {
  require is_current(old_shelf, master) and is_current(new_shelf, master)

  claim only_passes_on_losses(master, old_shelf, new_shelf)

  blocks.shows_just_the_seated(master.blocks, old_shelf)
  blocks.shows_just_the_seated(master.blocks, new_shelf)
  prove every block in master.blocks {
    every was in block_sights(block, old_shelf) {
      is_lost_inside(block, was.id, old_shelf, new_shelf)
        or any now in block_sights(block, new_shelf) { now.id == was.id }
    }
  }
}
