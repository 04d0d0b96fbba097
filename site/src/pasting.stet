// Blocks that were cut or copied. The site can change while they're kept, so each paste checks them
// against it again.
import ./blocks { Block, MasterId, Shelf }
import ./library { Master }
import ./orphans
import ./outline

import ./website { Place, Site }

// `masters` has those that the blocks hold copies of, as they were at the time.
pub data Clip { blocks: List<Block>, masters: List<Master> }

pub fn Clip.of(site: Site, chosen: [Block]) -> Clip {
  Clip {
    blocks: outline.at_depth(chosen, 0),
    masters: site.library.masters.filter(master => chosen.any(it => it.master() == master.id)),
  }
}

// `lost_block` means that an override or an addition would be an orphan.
pub type Refusal = lost_master(name: Text) | would_loop(MasterId) | lost_block(MasterId)

// It's none if the blocks can be pasted.
pub fn Clip.refusal(self, site: Site, place: Place, shelf: Shelf) -> Refusal? {
  for master in @masters {
    if not is_still_in(site, master) { return :lost_master(master.name) }
    if not site.can_hold(place, master.id) { return :would_loop(master.id) }
  }

  :lost_block(try orphans.orphans_in(@blocks, place, shelf).first()?.master)
}

// Another site, such as a teammate's backup, can have the same id for an unrelated master.
fn is_still_in(site: Site, was: Master) -> Bool {
  now = site.library.find(was.id) else return false
  now.name == was.name
    or now.blocks.any(block => outline.position(was.blocks, block.id) is not none)
}
