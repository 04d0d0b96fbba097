// Blocks that were cut or copied. The site can change while they're kept, so each paste checks them
// against it again.
import ./blocks { Block, Id, MasterId, Shelf }
import ./library { Master }
import ./orphans
import ./outline

import ./website { Place, Site }

// `masters` has those that the blocks hold copies of. Both it and `last_id` are as they were then.
pub data Clip { blocks: List<Block>, masters: List<Master>, last_id: Int, cut_from: Place? }

pub fn Clip.of(site: Site, chosen: [Block], cut_from: Place? = none) -> Clip {
  Clip {
    blocks: outline.at_depth(chosen, 0),
    masters: site.library.masters.filter(master => chosen.any(it => it.master() == master.id)),
    last_id: site.last_id,
    cut_from,
  }
}

// `lost_block` means that an override or an addition would be an orphan.
pub type Refusal = lost_master(name: Text) | would_loop(MasterId) | lost_block(MasterId)

// It's none if the blocks can be pasted.
pub fn Clip.refusal(self, site: Site, place: Place, shelf: Shelf) -> Refusal? {
  for master in @masters {
    if not is_still_in(site, master) { return :lost_master(master.name) }
    if not site.can_hold(place, master.id) { return :would_loop(master.id) }
  }

  :lost_block(try orphans.orphans_in(@blocks, place, shelf).first()?.master)
}

// Another site, such as a teammate's backup, can have the same id for an unrelated master.
fn is_still_in(site: Site, was: Master) -> Bool {
  now = site.library.find(was.id) else return false
  now.name == was.name
    or now.blocks.any(block => outline.position(was.blocks, block.id) is not none)
}

// The blocks to paste. One that was cut from this place is being moved, so it keeps its ids and the
// overrides on them, unless they're in use there again. Any other gets new ones.
pub fn Clip.numbered(self, edit site: Site, place: Place) -> List<Block> {
  if @cut_from != place { return site.renumber(@blocks) }

  // Another tab's Undo, or another site, may have set the count back.
  site.last_id = max(site.last_id, @last_id)
  present: List<Block> = site.blocks_at(place)
  var pasted = List<Block>()
  for block in @blocks {
    is_back = present.any(other => could_share_id(block, other) or could_share_id(other, block))
    pasted.append(if is_back { site.renumber([block]) } else { [block] })
  }

  pasted
}

// Whether `other` has one of the ids that `block` gives out, or will if its master gains a block.
fn could_share_id(block: Block, other: Block) -> Bool {
  can_give(other, block.id)
    or (block.body is :instance(instance) and instance.aliases.any((_, id) => can_give(other, id)))
}

fn can_give(block: Block, id: Id) -> Bool {
  block.id == id
    or (block.body is :instance(instance) and not instance.inner_ids(block.id, id).is_empty())
}
