// Blocks that were cut or copied. The site can change while they're kept, so each paste checks them
// against it again.
import ./blocks { Block, Id, MasterId, Shelf }
import ./library { Master }
import ./orphans
import ./outlines
import ./website { Place, Site }

// `masters` has those that the blocks hold copies of. It and the site's two counts are as they were
// then.
pub data Clip {
  blocks: List<Block>,
  masters: List<Master>,
  last_id: Int,
  times_reconsidered: Int,
  cut_from: Place?,
}

pub fn Clip.of(site: Site, chosen: [Block], cut_from: Place? = none) -> Clip {
  claim result.blocks.size == chosen.size and every at, block in chosen {
    result.blocks[at].id == block.id
      and result.blocks[at].is_left_alone == block.is_left_alone
      and result.blocks[at].veils == block.veils
      and identical(result.blocks[at].body, block.body)
  }

  claim every master in site.library.masters {
    result.masters.has(master) == any block in chosen { block.master() == master.id }
  }

  Clip {
    blocks: outlines.at_depth(chosen, 0),
    masters: site.library.masters.filter(master => chosen.any(it => it.master() == master.id)),
    last_id: site.last_id,
    times_reconsidered: site.times_reconsidered,
    cut_from,
  }
}

// `lost_block` means that an override or an addition would be an orphan.
pub type Refusal = lost_master(name: Text) | would_loop(MasterId) | lost_block(MasterId)

// It's none if the blocks can be pasted.
pub fn Clip.refusal(self, site: Site, place: Place, shelf: Shelf) -> Refusal? {
  spec has_no_orphan = orphans.lists_all([], @blocks, place, shelf)
  claim (result is none)
    == (has_no_orphan and every master in @masters {
      is_still_in(site, master) and site.can_hold(place, master.id)
    })

  // No paste leaves a copy without its master, or directly inside it.
  claim if result is none {
    every master in @masters { site.has(:master(master.id)) and place != :master(master.id) }
  }

  for master in @masters {
    if not is_still_in(site, master) { return :lost_master(master.name) }
    if not site.can_hold(place, master.id) { return :would_loop(master.id) }
  }

  :lost_block(try orphans.orphans_in(@blocks, place, shelf).first()?.master)
}

// A master keeps its stamp whatever is changed in it. In another site, only its name can vouch.
fn is_still_in(site: Site, was: Master) -> Bool {
  claim result == any now in site.library.masters {
    now.id == was.id and (now.stamp == was.stamp or now.name == was.name)
  }

  now = site.library.find(was.id) else return false
  now.stamp == was.stamp or now.name == was.name
}

// Blocks stay left alone on a page, unless all that was left alone has been shown since.
pub fn Clip.bound_for(self, site: Site, place: Place) -> Clip {
  claim identical(result, Clip { ..self, blocks: result.blocks })
  claim result.blocks.size == @blocks.size and every at, block in @blocks {
    identical(result.blocks[at], Block { ..block, is_left_alone: result.blocks[at].is_left_alone })
  }

  claim if place is :page(_) and site.times_reconsidered == @times_reconsidered {
    identical(result, self)
  }

  if place is :page(_) and site.times_reconsidered <= @times_reconsidered { return self }
  Clip { ..self, blocks: @blocks.map(block => Block { ..block, is_left_alone: false }) }
}

// The blocks to paste. One that was cut from this place is being moved, so it keeps its ids and the
// overrides on them, unless they're in use there again. Any other gets new ones.
pub fn Clip.numbered(self, edit site: Site, place: Place) -> List<Block> {
  claim identical(site, Site { ..old site, last_id: site.last_id })
    and site.last_id >= old site.last_id
  claim result.size == @blocks.size
    and every at, block in @blocks { is_same_but_for_ids(block, result[at]) }
  claim if @cut_from == place {
    every at, block in @blocks {
      is_among(block, (old site).blocks_at(place)) or identical(result[at], block)
    }
  }

  if @cut_from != place { return site.renumber(@blocks) }

  // Another tab's Undo, or another site, may have set the count back.
  site.last_id = max(site.last_id, @last_id)
  present: List<Block> = site.blocks_at(place)
  var pasted = List<Block>()
  for block in @blocks {
    pasted.append(if is_among(block, present) { site.renumber([block]) } else { [block] })
  }

  pasted
}

fn is_among(block: Block, present: [Block]) -> Bool {
  claim if any other in present { other.id == block.id } { result }

  present.any(other => could_share_id(block, other) or could_share_id(other, block))
}

// Whether `other` has one of the ids that `block` gives out, or will if its master gains a block.
fn could_share_id(block: Block, other: Block) -> Bool {
  can_give(other, block.id)
    or (block.body is :instance(instance) and instance.aliases.any((_, id) => can_give(other, id)))
}

fn can_give(block: Block, id: Id) -> Bool {
  block.id == id
    or (block.body is :instance(instance) and not instance.inner_ids(block.id, id).is_empty())
}

// It has the same place, and the same content or else the same master and overrides.
spec fn is_same_but_for_ids(was: Block, now: Block) -> Bool {
  now.depth == was.depth
    and now.seat == was.seat
    and now.veils == was.veils
    and now.is_left_alone == was.is_left_alone
    and match was.body {
      :own(_) => now.body == was.body
      :instance(before) => now.body is :instance(after)
        and after.master == before.master
        and identical(after.overrides, before.overrides)
    }
}
