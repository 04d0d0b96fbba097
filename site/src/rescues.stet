// Moving the overrides that a draft would orphan to a block that it adds.
import ./blocks { Block, Id, MasterId, Piece, Shelf, id_outside, pieces_of, render, sight, sights }
import ./content { Content }
import ./orphans
import ./publishing
import ./website { Site }

// A piece that a draft removes, and those that it adds which could take over its `saved` overrides.
// The likeliest heir is first.
pub data Rescue { lost: Piece, heirs: List<Piece>, saved: Int }

pub fn find(site: Site, id: MasterId) -> List<Rescue> {
  // Only a piece that has gone gives up its overrides, and only one that has none takes them over.
  claim if site.library.shelf() returns shelf {
    every rescue in result {
      is_fair(rescue, pieces_of(shelf, id), sights(site.blocks_at(:master(id)), shelf))
    }
  }

  shelf = site.library.shelf()
  (before, after) = (pieces_of(shelf, id), render(site.blocks_at(:master(id)), shelf))
  added = missing_from(before, after)

  at_stake = count_orphaned(site, id)
  var found = List<Rescue>()
  for lost in missing_from(after, before) {
    heirs = heirs_for(lost.content, added)
    heir = heirs.first() else continue

    // It's the same number whichever heir is chosen.
    saved = at_stake - count_orphaned(hand_over(copy site, id, lost.id, heir.id), id)
    if saved > 0 { found.push(Rescue { lost, heirs, saved }) }
  }

  found
}

// Those of `pieces` whose ids aren't in `others`.
fn missing_from(others: [Piece], pieces: [Piece]) -> List<Piece> {
  claim every piece in result {
    pieces.has(piece) and others.all(other => other.id != piece.id)
  }

  ids = Set.of(others.map(piece => piece.id))
  pieces.filter(piece => not ids.has(piece.id))
}

fn heirs_for(lost: Content, added: [Piece]) -> List<Piece> {
  claim every heir in result { added.has(heir) and heir.content.kind.role == lost.kind.role }

  added.filter(piece => piece.content.kind.role == lost.kind.role).sorted_by(piece => {
    if piece.content.kind != lost.kind {
      2
    } else if piece.content.words != lost.words {
      1
    } else {
      0
    }
  })
}

fn count_orphaned(site: Site, id: MasterId) -> Int {
  orphans.find(publishing.preview(site, id) else return 0).size
}

// Overrides go by id, so the heir only has to take the id of the piece that was lost.
pub fn hand_over(take site: Site, id: MasterId, lost: Id, heir: Id) -> Site {
  claim website.differs_only_at(old site, result, :master(id))
  claim if (old site).has(:master(id)) and (old site).library.shelf() returns shelf {
    (before, after) = ((old site).blocks_at(:master(id)), result.blocks_at(:master(id)))
    after.size == before.size
      and every at, block in before { is_handed_over(block, after[at], lost, heir, shelf) }
  }

  (spare, shelf) = (site.new_id(), site.library.shelf())
  var renamed = List<Block>()
  for block in site.blocks_at(:master(id)) {
    renamed.push(hand_over_in(block, lost, heir, spare, shelf))
  }

  site.set_blocks(:master(id), renamed)
  site
}

fn hand_over_in(take block: Block, lost: Id, heir: Id, spare: Id, shelf: Shelf) -> Block {
  claim is_handed_over(old block, result, lost, heir, shelf)

  if edit block.body is :instance(instance) {
    inheriting = pieces_of(shelf, instance.master)
      .map(piece => piece.id)
      .filter(inner => instance.outer_id(block.id, inner) == heir)

    // Another master's draft may yet bring the lost piece back, and it then needs an id of its own.
    returning = instance.inner_ids(block.id, lost)
    alias_all(edit instance.aliases, returning, spare)
    alias_all(edit instance.aliases, inheriting, lost)
  }

  if block.id == heir { block.id = lost }
  block
}

fn alias_all(edit aliases: Map<Id, Id>, inner_ids: [Id], outer: Id) {
  claim every inner in inner_ids { aliases.get(inner) == outer }

  for inner in inner_ids { aliases[inner] = outer }
}

spec fn is_fair(rescue: Rescue, published: [Piece], drafted: [blocks.Sight]) -> Bool {
  published.has(rescue.lost)
    and (every seen in drafted { seen.id != rescue.lost.id })
    and not rescue.heirs.is_empty()
    and every heir in rescue.heirs {
      drafted.has(sight(heir))
        and heir.content.kind.role == rescue.lost.content.kind.role
        and every piece in published { piece.id != heir.id }
    }
}

// The heir has the lost piece's id, whether it's a block or is inside a copy. Each block keeps its
// place, its content, its master and its overrides.
spec fn is_handed_over(before: Block, after: Block, lost: Id, heir: Id, shelf: Shelf) -> Bool {
  after.id == (if before.id == heir { lost } else { before.id })
    and after.depth == before.depth
    and after.seat == before.seat
    and after.veils == before.veils
    and match before.body {
      :own(_) => after.body == before.body
      :instance(was) => after.body is :instance(now)
        and now.master == was.master
        and (every target: Id { now.patch(target) == was.patch(target) })
        and every piece in pieces_of(shelf, was.master) {
          id_outside(was.aliases, before.id, piece.id) != heir or now.aliases.get(piece.id) == lost
        }
    }
}
