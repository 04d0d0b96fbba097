// Hide and Show. One block or piece has a setting for that. A copy or several blocks get a veil
// over their settings instead, so that those are still there when it comes off.
import ./blocks { Block, Id, Piece, Shelf, pieces_of }
import ./content { Content }
import ./visibility
import ./spots { Spot }
import ./weaving

// `ids` has one piece of a copy, or else the `outermost` blocks of a selection.
pub fn set_hidden(edit outline: List<Block>, ids: [Id], is_hidden: Bool, shelf: Shelf) {
  claim only_visibility_differs(old outline, outline)

  all = ids.filter_map(id => spots.locate(outline, id, shelf))
  if all is [only] and only.shown(outline) is not none {
    set_one(edit outline[only.at], only.inner, is_hidden, shelf)
  } else if is_hidden {
    add_veils(edit outline, all.map(spot => spot.at), 1)
  } else {
    show_all(edit outline, all.map(spot => spot.at), shelf)
  }
}

// The positions of the blocks that have the outermost pieces. An addition that's between its
// copy's outermost blocks is one of them.
pub fn outermost(outline: [Block], shelf: Shelf) -> List<Size> {
  rows = weaving.rows(outline, shelf)
  Set.of(
    rows.filter(row => row.content is not none and row.depth == rows[0].depth).map(row => row.owner)
  ).keys()
}

pub fn add_veils(edit outline: List<Block>, chosen: [Size], count: Int) {
  claim outline.size == (old outline).size and every at, was in old outline {
    identical(outline[at], Block { ..was, veils: outline[at].veils })
      and outline[at].veils == was.veils + if chosen.has(at) { count } else { 0 }
  }

  for at in 0..outline.size {
    if chosen.has(at) { outline[at].veils = outline[at].veils + count }
  }
}

// It takes off the veils that the blocks were given together. Those that had none, or all of them
// if nothing comes back, are shown by their settings.
fn show_all(edit outline: List<Block>, chosen: [Size], shelf: Shelf) {
  claim only_visibility_differs(old outline, outline)

  // Straight after a Hide, it takes off the veils that were added, and does nothing else.
  claim if was_just_veiled(old outline, chosen, shelf) {
    every at, was in old outline {
      identical(outline[at], Block { ..was, veils: outline[at].veils })
        and outline[at].veils == was.veils - if chosen.has(at) { 1 } else { 0 }
    }
  }

  (veiled, bare) =
    (chosen.filter(at => outline[at].veils > 0), chosen.filter(at => outline[at].veils == 0))
  add_veils(edit outline, veiled, -(veiled.map(at => outline[at].veils).min() else 0))
  is_back = chosen.any(at => not spots.are_hidden(outline[at].render(shelf)))
  waiting = if is_back { bare } else { chosen.filter(at => outline[at].veils == 0) }
  all = waiting.flat_map(at => tops(outline[at], shelf).map(inner => Spot { at, inner }))

  // What a master hides is only brought out if there's nothing else to show.
  ours = all.filter(spot => spot.inner?.content.is_hidden != true)
  for spot in if is_back or not ours.is_empty() { ours } else { all } {
    set_beneath(edit outline[spot.at], spot.inner, false)
  }
}

// What a veil covers: a copy's outermost pieces, or with none, the hand-built block itself.
fn tops(block: Block, shelf: Shelf) -> List<Piece?> {
  master = block.master() else return [none]
  pieces_of(shelf, master).filter(piece => piece.depth == 0).map(piece => some(piece))
}

fn set_one(edit block: Block, inner: Piece?, is_hidden: Bool, shelf: Shelf) {
  if not is_hidden and block.is_veiled_at(inner?.depth else 0) { dissolve(edit block, shelf) }
  set_beneath(edit block, inner, is_hidden)
}

// Hides what the veils did by its own settings instead, so that a part of it can be shown.
pub fn dissolve(edit block: Block, shelf: Shelf) {
  claim is_same_but_for_visibility(old block, block)

  for inner in tops(block, shelf) { set_beneath(edit block, inner, true) }
  block.veils = 0
}

fn set_beneath(edit block: Block, inner: Piece?, is_hidden: Bool) {
  claim is_same_but_for_visibility(old block, block)

  match edit block.body {
    :own(own) => own.is_hidden = is_hidden
    :instance(instance) => {
      piece = inner else return
      instance.set_patch(piece.id, instance.patch(piece.id).with_hidden(piece.content, is_hidden))
    }
  }
}

// Each has a veil, and one of them showed something until it got that.
spec fn was_just_veiled(outline: [Block], chosen: [Size], shelf: Shelf) -> Bool {
  (every at in chosen { at < outline.size and outline[at].veils > 0 }) and any at in chosen {
    outline[at].veils == 1
      and not visibility.visible(blocks.block_sights(Block { ..outline[at], veils: 0 }, shelf))
        .is_empty()
  }
}

spec fn only_visibility_differs(before: [Block], after: [Block]) -> Bool {
  after.size == before.size
    and every at, was in before { is_same_but_for_visibility(was, after[at]) }
}

spec fn is_same_but_for_visibility(was: Block, now: Block) -> Bool {
  blocks.is_same_block(was, now)
    and now.depth == was.depth
    and now.seat == was.seat
    and now.is_left_alone == was.is_left_alone
    and match (was.body, now.body) {
      (:own(before), :own(after)) => after == Content { ..before, is_hidden: after.is_hidden }
      (:instance(before), :instance(after)) => every target: Id {
        after.patch(target).without(:visibility) == before.patch(target).without(:visibility)
      }
      else => false
    }
}
