// Hide and Show. One block or piece has a setting for that. A copy or several blocks get a veil
// over their settings instead, so that those are still there when it comes off.
import ./blocks { Block, Id, Instance, Piece, Shelf, block_sights, pieces_of }
import ./content { Content }
import ./outlines { has_additions }
import ./spots { Spot }
import ./visibility
import ./weaving

// `id` is that of a hand-built block, or of one piece of a copy.
pub fn set_piece_hidden(edit outline: List<Block>, id: Id, is_hidden: Bool, shelf: Shelf) {
  claim only_visibility_differs(old outline, outline)

  spot = spots.locate(outline, id, shelf) else return
  set_one(edit outline[spot.at], spot.inner, is_hidden, shelf)
}

// `run` has some neighboring blocks of the outline, with all that they hold. They're found by their
// ids, so it can have its additions in another order.
pub fn set_run_hidden(edit outline: List<Block>, run: [Block], is_hidden: Bool, shelf: Shelf) {
  claim only_visibility_differs(old outline, outline)

  chosen = outermost(run, shelf).filter_map(at => outlines.position(outline, run[at].id))
  if chosen is [only] and outline[only].master() is none {
    set_one(edit outline[only], none, is_hidden, shelf)
  } else if is_hidden {
    add_veil(edit outline, chosen)
  } else {
    show_together(edit outline, chosen, shelf)
  }
}

// The positions of the blocks that have the outermost pieces. An addition that's between its
// copy's outermost blocks is one of them.
pub fn outermost(run: [Block], shelf: Shelf) -> List<Size> {
  claim if not has_additions(run) {
    every at, block in run {
      result.has(at) == (block.depth == run[0].depth and has_top(block, shelf))
    }
  }

  // This first path is there for the proof of detaching. The second would give the same answer.
  if not has_additions(run) {
    positions = List.filled_by(run.size, at => Size(at))
    return positions.filter(at => run[at].depth == run[0].depth and has_top(run[at], shelf))
  }

  rows = weaving.rows(run, shelf)
  Set.of(
    rows.filter(row => row.content is not none and row.depth == rows[0].depth).map(row => row.owner)
  ).keys()
}

// Only a copy of an emptied master has no piece for a veil to cover.
fn has_top(block: Block, shelf: Shelf) -> Bool {
  block.master() is not some(id) or pieces_of(shelf, id).any(piece => piece.depth == 0)
}

fn add_veil(edit outline: List<Block>, chosen: [Size]) {
  claim outline.size == (old outline).size and every at, was in old outline {
    identical(outline[at], Block { ..was, veils: outline[at].veils })
      and outline[at].veils == was.veils + if chosen.has(at) { 1 } else { 0 }
  }

  for at in 0..outline.size {
    if chosen.has(at) { outline[at].veils += 1 }
  }
}

fn show_together(edit outline: List<Block>, chosen: [Size], shelf: Shelf) {
  claim only_visibility_differs(old outline, outline)

  // Straight after a Hide, it takes off the veils that were added, and does nothing else.
  claim if was_just_veiled(old outline, chosen, shelf) {
    every at, was in old outline {
      identical(outline[at], Block { ..was, veils: outline[at].veils })
        and outline[at].veils == was.veils - if chosen.has(at) { 1 } else { 0 }
    }
  }

  // A block with no veil was hidden by its own settings, and not along with the others.
  hidden_singly = chosen.filter(at => outline[at].veils == 0)

  // The others lose the veils that they share. One that has more was hidden before the rest.
  veiled = chosen.filter(at => outline[at].veils > 0)
  remove_veils(edit outline, veiled, veiled.map(at => outline[at].veils).min() else 0)
  if chosen.any(at => not visibility.are_hidden(outline[at].render(shelf))) {
    show_each(edit outline, shown_by_master(top_spots(outline, hidden_singly, shelf)))
    return
  }

  // Nothing has come back, so the settings that were beneath the veils have to change too. What a
  // master hides is only brought out if there's nothing else to show.
  unveiled = top_spots(outline, chosen.filter(at => outline[at].veils == 0), shelf)
  preferred = shown_by_master(unveiled)
  show_each(edit outline, if preferred.is_empty() { unveiled } else { preferred })
}

fn remove_veils(edit outline: List<Block>, chosen: [Size], count: Size) {
  claim outline.size == (old outline).size and every at, was in old outline {
    identical(outline[at], Block { ..was, veils: outline[at].veils })
      and outline[at].veils == was.veils - if chosen.has(at) { count } else { 0 }
  }

  for at in 0..outline.size {
    if chosen.has(at) { outline[at].veils -= count }
  }
}

fn top_spots(outline: [Block], chosen: [Size], shelf: Shelf) -> List<Spot> {
  chosen.flat_map(at => tops(outline[at], shelf).map(inner => Spot { at, inner }))
}

// Leaves out the pieces that their masters hide.
fn shown_by_master(all: [Spot]) -> List<Spot> {
  all.filter(spot => spot.inner?.content.is_hidden != true)
}

fn show_each(edit outline: List<Block>, chosen: [Spot]) {
  claim only_visibility_differs(old outline, outline)
  claim if chosen.is_empty() { identical(outline, old outline) }

  for spot in chosen { set_beneath(edit outline[spot.at], spot.inner, false) }
}

// A block's tops are what its veil covers: a copy's outermost pieces, or with none, the hand-built
// block itself.
fn tops(block: Block, shelf: Shelf) -> List<Piece?> {
  master = block.master() else return [none]
  pieces_of(shelf, master).filter(piece => piece.depth == 0).map(piece => some(piece))
}

fn set_one(edit block: Block, inner: Piece?, is_hidden: Bool, shelf: Shelf) {
  if not is_hidden and block.is_veiled_at(inner?.depth else 0) { dissolve(edit block, shelf) }
  set_beneath(edit block, inner, is_hidden)
}

// Hides what the veils did by its own settings instead, so that a part of it can be shown.
pub fn dissolve(edit block: Block, shelf: Shelf) {
  claim is_same_but_for_visibility(old block, block) and block.veils == 0
  claim if (old block).veils > 0 and can_dissolve(old block, shelf) {
    block_sights(block, shelf) == block_sights(old block, shelf)
  }

  block.veils = 0
  match edit block.body {
    :own(own) => own.is_hidden = true
    :instance(instance) => hide_tops(edit instance, pieces_of(shelf, instance.master))
  }

  prove if (old block).veils > 0
      and can_dissolve(old block, shelf)
      and (old block).body is :instance(was)
      and block.body is :instance(now) {
    every piece in pieces_of(shelf, was.master) {
      now.patch(piece.id).apply(piece.content)
        == was.patch(piece.id).apply(piece.content).hidden_if(piece.depth == 0)
    }
  }
}

fn hide_tops(edit instance: Instance, pieces: [Piece]) {
  claim identical(instance, Instance { ..old instance, overrides: instance.overrides })
  claim every target: Id {
    instance.patch(target).without(:visibility) == (old instance).patch(target).without(:visibility)
  }

  claim every piece in pieces {
    piece.depth != 0 or instance.patch(piece.id).apply(piece.content).is_hidden
  }

  claim every target: Id {
    pieces.any(piece => piece.depth == 0 and piece.id == target)
      or instance.patch(target) == (old instance).patch(target)
  }

  for at, piece in pieces {
    invariant every i in 0..at {
      pieces[i].depth != 0 or instance.patch(pieces[i].id).apply(pieces[i].content).is_hidden
    }

    if piece.depth != 0 { continue }
    instance.set_patch(piece.id, instance.patch(piece.id).with_hidden(piece.content, true))
  }
}

// An override goes by id, so it would hide more than the veil did if an outermost piece shared one
// with a deeper piece. No type rules that out, but the editor never makes such a site.
pub fn can_dissolve(block: Block, shelf: Shelf) -> Bool {
  pieces = pieces_of(shelf, block.master() else return true)
  top_ids = Set.of(pieces.filter(piece => piece.depth == 0).map(piece => piece.id))
  pieces.all(piece => piece.depth == 0 or not top_ids.has(piece.id))
}

// Changes the block's own setting, or the copy's override on `inner`, and leaves any veil on.
fn set_beneath(edit block: Block, inner: Piece?, is_hidden: Bool) {
  claim is_same_but_for_visibility(old block, block)

  match edit block.body {
    :own(own) => own.is_hidden = is_hidden
    :instance(instance) => {
      piece = inner else return
      instance.set_patch(piece.id, instance.patch(piece.id).with_hidden(piece.content, is_hidden))
    }
  }
}

// Each has a veil, and one of them showed something until it got that.
spec fn was_just_veiled(outline: [Block], chosen: [Size], shelf: Shelf) -> Bool {
  (every at in chosen { at < outline.size and outline[at].veils > 0 }) and any at in chosen {
    outline[at].veils == 1
      and not visibility.visible(block_sights(Block { ..outline[at], veils: 0 }, shelf)).is_empty()
  }
}

spec fn only_visibility_differs(before: [Block], after: [Block]) -> Bool {
  after.size == before.size
    and every at, was in before { is_same_but_for_visibility(was, after[at]) }
}

spec fn is_same_but_for_visibility(was: Block, now: Block) -> Bool {
  blocks.is_same_block(was, now)
    and now.depth == was.depth
    and now.seat == was.seat
    and now.is_left_alone == was.is_left_alone
    and match (was.body, now.body) {
      (:own(before), :own(after)) => after == Content { ..before, is_hidden: after.is_hidden }
      (:instance(before), :instance(after)) => every target: Id {
        after.patch(target).without(:visibility) == before.patch(target).without(:visibility)
      }
      else => false
    }
}
