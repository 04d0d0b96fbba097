// Blocks that were cut or copied. The site can be edited, undone or replaced while they're kept, so
// a clip remembers three things about it, which this file keeps meaningful:
// - Each master's stamp. Ids come from a count, so another site or another tab can give one to an
//   unrelated master. A stamp is drawn at random when a master is made, or its site is opened.
// - The count of ids, so that an id which the clip knows isn't given to anything else.
// - How often all that was left alone has been shown, which ends that for the clip's blocks too.
import ./blocks { Block, Id, MasterId, Shelf }
import ./library { Master }
import ./orphans
import ./outlines
import ./website { Place, Site }

// `masters` has those that the blocks hold copies of.
pub type Clip {
  blocks: List<Block>,
  masters: List<Identity>,
  last_id: Int,
  times_reconsidered: Int,
  cut_from: Place?,
}

// Enough of a master to know it again.
data Identity { id: MasterId, name: Text, stamp: Int }

fn Identity.of(master: Master) -> Identity {
  Identity { id: master.id, name: master.name, stamp: master.stamp }
}

pub fn Clip.of(site: Site, chosen: [Block], cut_from: Place? = none) -> Clip {
  claim result.blocks.size == chosen.size and every at, block in chosen {
    result.blocks[at].id == block.id
      and result.blocks[at].is_left_alone == block.is_left_alone
      and result.blocks[at].veils == block.veils
      and identical(result.blocks[at].body, block.body)
  }

  claim every master in site.library.masters {
    result.masters.has(Identity.of(master)) == any block in chosen { block.master() == master.id }
  }

  used = site.library.masters.filter(master => chosen.any(it => it.master() == master.id))
  Clip {
    blocks: outlines.at_depth(chosen, 0),
    masters: used.map(master => Identity.of(master)),
    last_id: site.last_id,
    times_reconsidered: site.times_reconsidered,
    cut_from,
  }
}

// Undo, another tab or another site may have set the count of ids back.
pub fn Clip.reserve_ids(self, edit site: Site) { site.last_id = max(site.last_id, @last_id) }

// A site that's opened in place of `current`. A clip can tell that it has other masters, by the new
// stamp, and doesn't take the opening as a sign that all that was left alone has been shown.
pub fn opened_over(current: Site, take opened: Site, stamp: Int) -> Site {
  opened.library = opened.library.stamped(stamp)
  opened.times_reconsidered = current.times_reconsidered
  opened
}

// `lost_block` means that an override or an addition would be an orphan.
pub type Refusal = lost_master(name: Text) | would_loop(MasterId) | lost_block(MasterId)

// It's none if the blocks can be pasted.
pub fn Clip.refusal(self, site: Site, place: Place, shelf: Shelf) -> Refusal? {
  spec has_no_orphan = orphans.lists_all([], @blocks, place, shelf)
  claim (result is none)
    == (has_no_orphan and every master in @masters {
      is_still_in(site, master) and site.can_hold(place, master.id)
    })

  // No paste leaves a copy without its master, or directly inside it.
  claim if result is none {
    every master in @masters { site.has(:master(master.id)) and place != :master(master.id) }
  }

  for master in @masters {
    if not is_still_in(site, master) { return :lost_master(master.name) }
    if not site.can_hold(place, master.id) { return :would_loop(master.id) }
  }

  :lost_block(try orphans.orphans_in(@blocks, place, shelf).first()?.master)
}

// A master keeps its stamp whatever is changed in it. In another site, only its name can vouch.
fn is_still_in(site: Site, was: Identity) -> Bool {
  claim result == any now in site.library.masters {
    now.id == was.id and (now.stamp == was.stamp or now.name == was.name)
  }

  now = site.library.find(was.id) else return false
  now.stamp == was.stamp or now.name == was.name
}

// The blocks to paste, if there's no refusal. It takes any new ids from the site.
pub fn Clip.blocks_for(self, edit site: Site, place: Place) -> List<Block> {
  claim result.size == @blocks.size and every at, block in @blocks {
    is_same_but_for_ids(Block { ..block, is_left_alone: result[at].is_left_alone }, result[at])
  }

  @bound_for(site, place).numbered(edit site, place)
}

// Blocks stay left alone on a page, unless all that was left alone has been shown since.
fn Clip.bound_for(self, site: Site, place: Place) -> Clip {
  claim identical(result, Clip { ..self, blocks: result.blocks })
  claim result.blocks.size == @blocks.size and every at, block in @blocks {
    identical(result.blocks[at], Block { ..block, is_left_alone: result.blocks[at].is_left_alone })
  }

  claim if place is :page(_) and site.times_reconsidered == @times_reconsidered {
    identical(result, self)
  }

  if place is :page(_) and site.times_reconsidered <= @times_reconsidered { return self }
  Clip { ..self, blocks: @blocks.map(block => Block { ..block, is_left_alone: false }) }
}

// A block that was cut from this place is being moved, so it keeps its ids and the overrides on
// them, unless they're in use there again. Any other gets new ones.
fn Clip.numbered(self, edit site: Site, place: Place) -> List<Block> {
  claim identical(site, Site { ..old site, last_id: site.last_id })
    and site.last_id >= old site.last_id
  claim result.size == @blocks.size
    and every at, block in @blocks { is_same_but_for_ids(block, result[at]) }
  claim if @cut_from == place {
    every at, block in @blocks {
      is_among(block, (old site).blocks_at(place)) or identical(result[at], block)
    }
  }

  if @cut_from != place { return site.renumber(@blocks) }

  @reserve_ids(edit site)
  present: List<Block> = site.blocks_at(place)
  var pasted = List<Block>()
  for block in @blocks {
    pasted.append(if is_among(block, present) { site.renumber([block]) } else { [block] })
  }

  pasted
}

fn is_among(block: Block, present: [Block]) -> Bool {
  claim if any other in present { other.id == block.id } { result }

  present.any(other => could_share_id(block, other) or could_share_id(other, block))
}

// Whether `other` has one of the ids that `block` gives out, or will if its master gains a block.
fn could_share_id(block: Block, other: Block) -> Bool {
  can_give(other, block.id)
    or (block.body is :instance(instance) and instance.aliases.any((_, id) => can_give(other, id)))
}

fn can_give(block: Block, id: Id) -> Bool {
  block.id == id
    or (block.body is :instance(instance) and not instance.inner_ids(block.id, id).is_empty())
}

// It has the same place, and the same content or else the same master and overrides.
spec fn is_same_but_for_ids(was: Block, now: Block) -> Bool {
  now.depth == was.depth
    and now.seat == was.seat
    and now.veils == was.veils
    and now.is_left_alone == was.is_left_alone
    and match was.body {
      :own(_) => now.body == was.body
      :instance(before) => now.body is :instance(after)
        and after.master == before.master
        and identical(after.overrides, before.overrides)
    }
}
