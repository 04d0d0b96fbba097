// Turning a copy into blocks, and blocks into a copy. Neither changes what an outline shows, nor
// the id of any piece, so an override on a copy of that outline keeps its target.
import ./blocks {
  Block, Body, Id, Instance, MasterId, Piece, Shelf, block_sights, loose_sights, pieces_of, render,
  sight, sights, through_copy,
}
import ./content { Patch }
import ./hiding
import ./library { Master, is_current }
import ./nested_copies
import ./outlines { Span, at_depth, has_additions, span_of, splice }
import ./unfolding { Unfolded }
import ./visibility { looks_the_same }

// Replaces the copy at `at` by its master's blocks, with its additions among them. Copies that were
// nested in it stay copies.
pub fn detach(outline: [Block], at: Size, master: Master, shelf: Shelf) -> List<Block> {
  require outline.get(at)?.master() == master.id
  proved require is_current(shelf, master)
  claim sights(result, shelf) == sights(outline, shelf)

  block = outline[at]
  :instance(instance) = block.body else panic("the block is a copy")
  var freed = free_all(block, instance, master, shelf)

  // This first path is there for the proof, which doesn't follow additions to their places. The
  // second would give the same answer, but can only be sure of it by comparing what's rendered.
  if not has_additions(outline) and not has_additions(master.blocks) {
    spliced = splice(outline, Span { start: at, end: at + 1 }, freed)
    proof blocks.plain_outline_is_not_woven(outline, shelf)
    proof blocks.plain_outline_is_not_woven(master.blocks, shelf)
    proof blocks.plain_outline_is_not_woven(spliced, shelf)
    return spliced
  }

  span = span_of(outline, at)
  was = Unfolded(outline[span.start..span.end], shelf)
  for added in 1..was.blocks.size {
    if was.blocks[added].depth != block.depth + 1 { continue }
    now = Unfolded(freed, shelf)
    held = was.blocks[added..span_of(was.blocks, added).end]
    freed = outlines.insert(now.blocks, now.gap_as_in(was, added), held)
  }

  detached = splice(outline, span, at_depth(freed, block.depth, seat: block.seat))
  if render(detached, shelf) != render(outline, shelf) { panic("detaching keeps additions") }
  detached
}

// The master's blocks, as the copy `block` shows them. The outermost ones take over its veils.
fn free_all(block: Block, instance: Instance, master: Master, shelf: Shelf) -> List<Block> {
  require block.veils == 0 or depths_start_at_zero(master.blocks, shelf)
  claim if not has_additions(master.blocks) {
    loose_sights(result, shelf)
      == loose_sights(master.blocks, shelf).map(inner => through_copy(block, instance, inner))
  }

  claim has_additions(result) == has_additions(master.blocks)

  outermost = hiding.outermost(master.blocks, shelf)
  var freed = List<Block>()
  for at, inner in master.blocks {
    invariant if not has_additions(master.blocks) {
      loose_sights(freed, shelf)
        == loose_sights(master.blocks[..at], shelf).map(seen => through_copy(block, instance, seen))
    }

    is_outermost = outermost.has(at)
    prove if block.veils > 0 and not has_additions(master.blocks) {
      is_reached_alike(inner, is_outermost, shelf)
    }

    freed.push(free(block, instance, ready_for(instance, inner, shelf), is_outermost, shelf))
  }

  freed
}

// A veil goes by depth, so handing one down relies on this. No type says so, but it's true of any
// master that the editor makes.
fn depths_start_at_zero(outline: [Block], shelf: Shelf) -> Bool {
  (outline.is_empty() or outline[0].depth == 0)
    and outline.all(
      block => block.depth >= 0
        and (block.master() is not some(id) or pieces_of(shelf, id).all(piece => piece.depth >= 0))
    )
}

// A veil in a master stays, unless it would then cover a piece that the copy shows.
fn ready_for(instance: Instance, take inner: Block, shelf: Shelf) -> Block {
  require inner.veils == 0 or hiding.can_dissolve(inner, shelf)
  claim block_sights(result, shelf) == block_sights(old inner, shelf)
  claim can_keep_veil(result, instance, shelf)
  claim result.master() == (old inner).master()
    and result.seat == (old inner).seat
    and result.depth == (old inner).depth

  if inner.veils == 0 { return inner }
  is_overruled = inner.render(shelf)
    .any(piece => piece.depth == inner.depth and instance.patch(piece.id).is_hidden == false)
  if is_overruled { hiding.dissolve(edit inner, shelf) }
  inner
}

// A block that shows by itself what `inner` showed through the copy `block`.
fn free(block: Block, instance: Instance, inner: Block, is_outermost: Bool, shelf: Shelf) -> Block {
  proved require can_keep_veil(inner, instance, shelf)
  claim if block.veils == 0 or is_reached_alike(inner, is_outermost, shelf) {
    block_sights(result, shelf)
      == block_sights(inner, shelf).map(seen => through_copy(block, instance, seen))
  }

  claim result.master() == inner.master() and result.seat == inner.seat

  body: Body = match inner.body {
    :own(content) => :own(instance.patch(inner.id).apply(content))
    :instance(nested) => :instance(merge(block, instance, inner, nested, shelf))
  }

  Block {
    ..inner,
    id: instance.outer_id(block.id, inner.id),
    depth: block.depth + inner.depth,
    body,
    veils: inner.veils + if is_outermost { block.veils } else { 0 },
  }
}

// One copy that has the overrides of a nested copy, and those of the copy around it.
fn merge(block: Block, outer: Instance, inner: Block, nested: Instance, shelf: Shelf) -> Instance {
  claim result.master == nested.master
  claim every piece in pieces_of(shelf, nested.master) {
    is_merged(result, block, outer, inner, nested, piece)
  }

  var merged = Instance {
    master: nested.master,
    aliases: merge_aliases(block, outer, inner, nested),
  }

  pieces = pieces_of(shelf, nested.master)
  for at, piece in pieces {
    invariant merged.master == nested.master
    invariant every i in 0..at { is_merged(merged, block, outer, inner, nested, pieces[i]) }

    middle = nested.outer_id(inner.id, piece.id)
    merged.aliases[piece.id] = outer.outer_id(block.id, middle)
    merged.set_patch(piece.id, outer.patch(middle).over(nested.patch(piece.id)))
  }

  merged
}

// Aliases that do the work of both copies', even for blocks that the nested master gains later.
fn merge_aliases(block: Block, outer: Instance, inner: Block, nested: Instance) -> Map<Id, Id> {
  aliased =
    nested.aliases.keys() + outer.aliases.keys().flat_map(id => nested.inner_ids(inner.id, id))
  Map.of(aliased, id => (id, outer.outer_id(block.id, nested.outer_id(inner.id, id))))
}

// Whether two lists have the same kinds of block, nested in the same way.
pub fn have_same_shape(ours: [Piece], theirs: [Piece]) -> Bool {
  if ours.is_empty() or ours.size != theirs.size { return false }
  for at, piece in ours {
    if piece.content.kind != theirs[at].content.kind { return false }
    if piece.depth - ours[0].depth != theirs[at].depth - theirs[0].depth { return false }
  }

  true
}

// Replaces a span by a copy of a master, with an override for each difference between them. It's
// none if they don't have the same shape, counting what's hidden.
pub fn replace(
  outline: [Block],
  span: Span,
  master: Master,
  copy_id: Id,
  shelf: Shelf,
) -> List<Block>? {
  require span.end <= outline.size
  claim if result is some(replaced) { sights(replaced, shelf) == sights(outline, shelf) }
  claim if result is some(replaced) { replaced[span.start].master() == master.id }

  run = outline[span.start..span.end]
  inherited = nested_copies.inherit_ids(run, master.blocks, shelf)
  block = try imitate(render(run, shelf), master.id, copy_id, inherited, shelf)
  stand_in(outline, span, block, shelf)
}

// Like `replace`, but the span needn't have the blocks that the master hides. They stay hidden.
pub fn adopt(
  outline: [Block],
  span: Span,
  master: Master,
  copy_id: Id,
  shelf: Shelf,
) -> List<Block>? {
  require span.end <= outline.size
  claim if result is some(adopted) {
    looks_the_same(sights(outline, shelf), sights(adopted, shelf))
  }

  claim if result is some(adopted) { adopted[span.start].master() == master.id }

  // This first path is there for the proof, which `replace` has. The second would give the same
  // answer, but can only be sure of it by comparing what's rendered.
  if not pieces_of(shelf, master.id).any(piece => piece.content.is_hidden) {
    return replace(outline, span, master, copy_id, shelf)
  }

  run = outline[span.start..span.end]
  inherited = nested_copies.inherit_ids(run, master.blocks, shelf)
  wanted = try counterparts(run, master, copy_id, shelf)
  block = try imitate(wanted, master.id, copy_id, inherited, shelf)
  adopted = splice(outline, span, [in_place_of(run, block)])
  if visibility.only_adds_hidden(render(outline, shelf), render(adopted, shelf)) {
    adopted
  } else {
    none
  }
}

// What each of a master's pieces is to be, in a copy that replaces `run`. A hidden one is as the
// master has it, unless it's in a copy that the run has too.
pub fn counterparts(run: [Block], master: Master, copy_id: Id, shelf: Shelf) -> List<Piece>? {
  (ours, model) = (render(run, shelf), pieces_of(shelf, master.id))
  shown = visibility.shown(ours)
  if not have_same_shape(shown, visibility.shown(model)) { return none }

  linked = Instance {
    master: master.id,
    aliases: nested_copies.inherit_ids(run, master.blocks, shelf),
  }

  var wanted = model.map(piece => {
    id = linked.outer_id(copy_id, piece.id)
    content = ours.first_where(other => other.id == id)?.content else piece.content
    Piece { id, depth: shown[0].depth + piece.depth, content }
  })

  for number, at in visibility.shown_positions(model) { wanted[at] = shown[number] }
  wanted
}

// Puts a copy in the place of a span that shows the same.
pub fn stand_in(outline: [Block], span: Span, block: Block, shelf: Shelf) -> List<Block> {
  require span.start < span.end <= outline.size
  proved require block_sights(block, shelf) == sights(outline[span.start..span.end], shelf)
  claim sights(result, shelf) == sights(outline, shelf)
  claim result[span.start].master() == block.master()

  replaced = splice(outline, span, [in_place_of(outline[span.start..span.end], block)])

  // The two paths differ only in how the claim is met. The proof doesn't follow additions to their
  // places, so with those the result is compared on each call.
  if has_additions(outline) {
    if render(replaced, shelf) != render(outline, shelf) {
      panic("a selection is a run of neighbors")
    }
  } else {
    proof blocks.plain_outline_is_not_woven(outline, shelf)
    proof blocks.plain_outline_is_not_woven(replaced, shelf)
  }

  replaced
}

fn in_place_of(run: [Block], block: Block) -> Block {
  Block { ..block, seat: run[0].seat, is_left_alone: run.any(it => it.is_left_alone) }
}

// A copy of a master that shows just the pieces `wanted`.
fn imitate(
  wanted: [Piece],
  master: MasterId,
  id: Id,
  inherited: Map<Id, Id>,
  shelf: Shelf,
) -> Block? {
  claim if result is some(block) { block_sights(block, shelf) == wanted.map(sight) }
  claim if result is some(block) { block.master() == master }

  pieces = pieces_of(shelf, master)
  if not have_same_shape(wanted, pieces) { return none }

  var instance = Instance { master, aliases: inherited }
  for at, piece in pieces {
    invariant instance.master == master
    invariant every i in 0..at {
      instance.aliases.get(pieces[i].id) == wanted[i].id
        and instance.patch(pieces[i].id).apply(pieces[i].content) == wanted[i].content
    }

    if pieces[..at].any(earlier => earlier.id == piece.id) { return none }
    instance.aliases[piece.id] = wanted[at].id
    instance.set_patch(piece.id, Patch.between(piece.content, wanted[at].content))
  }

  Block { id, depth: wanted[0].depth - pieces[0].depth, body: :instance(instance) }
}

spec fn is_merged(
  merged: Instance,
  block: Block,
  outer: Instance,
  inner: Block,
  nested: Instance,
  piece: Piece,
) -> Bool {
  (around, inside) = (Block { ..block, veils: 0 }, Block { ..inner, veils: 0 })
  seen = through_copy(around, outer, through_copy(inside, nested, sight(piece)))
  merged.aliases.get(piece.id) is some(alias)
    and alias == seen.id
    and merged.patch(piece.id).apply(piece.content) == seen.content
}

// A block's veil outranks the overrides that it takes over from `around`, so those mustn't show any
// piece that it covers.
spec fn can_keep_veil(inner: Block, around: Instance, shelf: Shelf) -> Bool {
  inner.veils == 0 or every seen in block_sights(inner, shelf) {
    seen.depth != inner.depth or around.overrides.get(seen.id)?.is_hidden != false
  }
}

// A copy's veil reaches the same pieces of `inner` as a veil of its own would if it's outermost,
// and otherwise reaches none.
spec fn is_reached_alike(inner: Block, is_outermost: Bool, shelf: Shelf) -> Bool {
  every seen in block_sights(inner, shelf) {
    (seen.depth == 0) == (is_outermost and seen.depth == inner.depth)
  }
}
