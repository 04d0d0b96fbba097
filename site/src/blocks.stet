// A page and a master are both an outline: a list of blocks in reading order, each with a depth.
// Rendering an outline replaces each copy of a master by the pieces that it shows.
import json { Json }
import ./content { Content, Patch }
import ./seats
import ./weaving

// Overrides find their targets by id, and never by position, so a block can move freely.
pub type Id = Text
pub type MasterId = Int

pub data Block {
  key id: Id,
  depth: Int = 0,
  body: Body,
  // A block that's directly under a copy is one of that copy's additions, and only it has a seat.
  seat: Seat? = none,
  // How often it's been hidden as a whole copy or along with other blocks, and not yet shown.
  veils: Size = 0,
  // It's kept out of the list of lookalikes. Only a page's blocks are.
  is_left_alone: Bool = false,
}

pub type Body = own(Content) | instance(Instance)

// A copy of a master. Both maps are keyed by the ids of the master's pieces.
pub data Instance {
  master: MasterId,
  overrides: Map<Id, Patch> = Map(),
  // Blocks that were turned into this copy keep the ids that they had before, so that overrides
  // from further out still find them. So do the copies among them, whose masters may gain blocks.
  // A piece that has replaced a lost one has that one's id.
  aliases: Map<Id, Id> = Map(),
}

// Where an addition goes among the pieces of its copy's master. It's in the layout block `holder`,
// and follows `after`, or else comes first. It has no holder if detaching has left it between the
// copy's outermost blocks.
pub data Seat { holder: Id?, after: Id? = none }

pub Block is Json

// Something that a visitor sees unless it's hidden, whether it was built by hand or came from a
// master.
pub data Piece { key id: Id, depth: Int, content: Content }

// What each master shows.
pub type Shelf = Map<MasterId, List<Piece>>

pub fn Block.master(self) -> MasterId? {
  if @body is :instance(instance) { instance.master } else { none }
}

// Enough of a block to name it by.
pub type Gist = own(Content) | instance(MasterId)

pub fn Block.gist(self) -> Gist {
  match @body {
    :own(content) => :own(content)
    :instance(instance) => :instance(instance.master)
  }
}

pub fn Block.holds_blocks(self) -> Bool { @body is :own(content) and content.kind.holds_blocks() }

// A veil hides a hand-built block, or a copy's outermost pieces. Both are at a depth of 0 in it.
pub fn Block.is_veiled_at(self, depth: Int) -> Bool { @veils > 0 and depth == 0 }

pub fn Instance.patch(self, target: Id) -> Patch { @overrides.get(target) else Patch {} }

pub fn Instance.set_patch(edit self, target: Id, patch: Patch) {
  claim @patch(target) == patch
  claim identical(self, Instance { ..old self, overrides: @overrides })
  claim every other: Id { other == target or @patch(other) == (old self).patch(other) }

  if patch.is_empty() { _ = @overrides.swap_remove(target) } else { @overrides[target] = patch }
}

// The id that a master's piece has in the outline that holds the copy `copy_id`. An id is a
// path through copies, such as "buy/label", and an alias for "buy" covers all that's inside it.
pub fn Instance.outer_id(self, copy_id: Str, inner: Str) -> Id {
  claim result == id_outside(@aliases, copy_id, inner)

  if @aliases.is_empty() { return "{copy_id}/{inner}" }
  if @aliases.get(inner) is some(alias) { return alias }
  (holder, some(name)) = inner.cut_last('/') else return "{copy_id}/{inner}"
  "{@outer_id(copy_id, holder)}/{name}"
}

// The ids that `outer_id` turns into `outer`, whether or not the master has them at present.
pub fn Instance.inner_ids(self, copy_id: Str, outer: Str) -> List<Id> {
  var found = List<Id>()
  if outer.strip_prefix("{copy_id}/") is some(inner) { found.push(inner) }
  for inner, alias in @aliases {
    if outer.strip_prefix(alias) is some(rest) { found.push("{inner}{rest}") }
  }

  found.filter(inner => @outer_id(copy_id, inner) == outer)
}

// The piece of a hand-built block, whose body has `content`.
pub fn Block.render_own(self, content: Content) -> Piece { @piece(@id, 0, content) }

// What a copy, whose body is `instance`, makes of one of its master's pieces.
pub fn Block.render_inner(self, instance: Instance, inner: Piece) -> Piece {
  overridden = instance.patch(inner.id).apply(inner.content)
  @piece(instance.outer_id(@id, inner.id), inner.depth, overridden)
}

// Every piece is made here, so this is the one place where a veil takes effect.
fn Block.piece(self, take id: Id, depth: Int, take content: Content) -> Piece {
  Piece { id, depth: @depth + depth, content: content.hidden_if(@is_veiled_at(depth)) }
}

pub fn pieces_of(shelf: Shelf, master: MasterId) -> [Piece] {
  if shelf.get(master) is some(pieces) { pieces } else { [] }
}

pub fn Block.render(self, shelf: Shelf) -> List<Piece> {
  claim result.map(sight) == block_sights(self, shelf)

  // A copy shows all of its master, and each override on the piece with its id, wherever that is.
  // Only a veil outranks one, and only by hiding an outermost piece.
  claim if @body is :instance(instance) {
    pieces = pieces_of(shelf, instance.master)
    result.size == pieces.size and every at, piece in pieces {
      overridden = instance.patch(piece.id).apply(piece.content)
      result[at].content
        == if @veils > 0 and piece.depth == 0 {
          Content { ..overridden, is_hidden: true }
        } else {
          overridden
        }
    }
  }

  match @body {
    :own(content) => [@render_own(content)]
    :instance(instance) =>
      pieces_of(shelf, instance.master).map(inner => @render_inner(instance, inner))
  }
}

// Each addition is in its place among its copy's pieces, unless its layout block has gone.
pub fn render(outline: [Block], shelf: Shelf) -> List<Piece> {
  claim result.map(sight) == sights(outline, shelf)

  if not seats.all_are_seated(outline, shelf) {
    return weaving.weave(seats.without_stranded(outline, shelf), shelf)
  }

  weaving.weave(outline, shelf)
}

// The rest says what rendering means, for claims. A Sight is a Piece with no limits on its size.
pub spec data Sight { id: Text, depth: Int, content: Content }

pub spec fn sight(piece: Piece) -> Sight {
  Sight { id: piece.id, depth: piece.depth, content: piece.content }
}

pub spec fn id_outside(aliases: Map<Id, Id>, copy_id: Str, inner: Str) -> Str {
  opaque

  if aliases.get(inner) is some(alias) { return alias }

  // Only a proof's text can be too long to cut.
  if aliases.is_empty() or inner.size > Size.max_items() { return "{copy_id}/{inner}" }
  (holder, some(name)) = inner.cut_last('/') else return "{copy_id}/{inner}"
  "{id_outside(aliases, copy_id, holder)}/{name}"
}

pub spec fn through_copy(block: Block, instance: Instance, inner: Sight) -> Sight {
  Sight {
    id: id_outside(instance.aliases, block.id, inner.id),
    depth: block.depth + inner.depth,
    content: (instance.overrides.get(inner.id) else Patch {}).apply(inner.content)
      .hidden_if(block.veils > 0 and inner.depth == 0),
  }
}

pub spec fn block_sights(block: Block, shelf: Shelf) -> [Sight] {
  match block.body {
    :own(content) => [
      Sight { id: block.id, depth: block.depth, content: content.hidden_if(block.veils > 0) },
    ]
    :instance(instance) =>
      pieces_of(shelf, instance.master).map(piece => through_copy(block, instance, sight(piece)))
  }
}

// What each block shows by itself, with no addition put in its place yet.
pub spec fn loose_sights(outline: [Block], shelf: Shelf) -> [Sight] {
  outline.flat_map(block => block_sights(block, shelf))
}

pub spec fn sights(outline: [Block], shelf: Shelf) -> [Sight] {
  opaque

  weaving.woven(seats.seated(outline, shelf), shelf)
}

// Whether two blocks are the same to an override from further out, however they look.
pub spec fn is_same_block(was: Block, now: Block) -> Bool {
  now.id == was.id and match was.body {
    :own(_) => now.body is :own(_)
    :instance(before) => now.body is :instance(after)
      and after.master == before.master
      and identical(after.aliases, before.aliases)
  }
}

// Each piece that `before` shows has a piece with its id in `after`.
pub spec fn keeps_ids(before: [Sight], after: [Sight]) -> Bool {
  every was in before {
    any now in after { now.id == was.id }
  }
}

// However a block is moved or restyled, the overrides on its pieces still find them.
pub proof fn kept_block_keeps_its_ids(block: Block, edited: [Block], at: Size, shelf: Shelf) {
  require at < edited.size and is_same_block(block, edited[at])
  require not seats.is_lost(edited, at, shelf)

  claim keeps_ids(block_sights(block, shelf), sights(edited, shelf))

  shows_just_the_seated(edited, shelf)
}

// A piece, wherever it is.
pub spec fn look(seen: Sight) -> (Text, Content) { (seen.id, seen.content) }

// Each block's pieces are there exactly once, unless it's in a stranded addition.
pub proof fn each_piece_is_rendered_once(outline: [Block], shelf: Shelf) {
  claim is_permutation(
    sights(outline, shelf).map(look),
    loose_sights(seats.seated(outline, shelf), shelf).map(look),
  )

  weaving.weaving_only_rearranges(seats.seated(outline, shelf), shelf)
}

pub proof fn shows_just_the_seated(outline: [Block], shelf: Shelf) {
  claim every at, block in outline {
    seats.is_lost(outline, at, shelf)
      or keeps_ids(block_sights(block, shelf), sights(outline, shelf))
  }

  claim every now in sights(outline, shelf) {
    any at, block in outline {
      not seats.is_lost(outline, at, shelf)
        and any seen in block_sights(block, shelf) { seen.id == now.id }
    }
  }

  each_piece_is_rendered_once(outline, shelf)
  loose = loose_sights(seats.seated(outline, shelf), shelf)
  prove keeps_ids(loose, sights(outline, shelf))
}

pub proof fn plain_outline_is_not_woven(outline: [Block], shelf: Shelf) {
  require every block in outline { block.seat is none }

  claim sights(outline, shelf) == loose_sights(outline, shelf)

  seats.seated_outline_is_whole(outline, shelf)
}

// Two blocks that are in the same place and show the same, each with its own shelf.
pub spec fn are_alike(one: Block, ours: Shelf, other: Block, theirs: Shelf) -> Bool {
  one.id == other.id
    and one.depth == other.depth
    and one.seat == other.seat
    and one.master() == other.master()
    and (one.master() is not some(id) or agree_on(ours, theirs, id))
    and block_sights(one, ours) == block_sights(other, theirs)
}

pub spec fn are_all_alike(one: [Block], ours: Shelf, other: [Block], theirs: Shelf) -> Bool {
  one.size == other.size and every at in 0..one.size { are_alike(one[at], ours, other[at], theirs) }
}

pub proof fn alike_outlines_show_the_same(
  one: [Block],
  ours: Shelf,
  other: [Block],
  theirs: Shelf,
) {
  require are_all_alike(one, ours, other, theirs)

  claim sights(one, ours) == sights(other, theirs)

  seats.alike_outlines_are_seated_alike(one, ours, other, theirs)
  weaving.alike_outlines_weave_alike(
    seats.seated(one, ours),
    ours,
    seats.seated(other, theirs),
    theirs,
  )
}

// Both shelves have the same pieces for this master.
pub spec fn agree_on(one: Shelf, other: Shelf, id: MasterId) -> Bool {
  pieces_of(one, id).map(sight) == pieces_of(other, id).map(sight)
}

pub proof fn agreeing_shelves_show_the_same(outline: [Block], one: Shelf, other: Shelf) {
  require every block in outline { block.master() is not some(id) or agree_on(one, other, id) }

  claim sights(outline, one) == sights(outline, other)

  alike_outlines_show_the_same(outline, one, outline, other)
}

pub proof fn unused_master_is_ignored(
  outline: [Block],
  before: Shelf,
  after: Shelf,
  unused: MasterId,
) {
  require every block in outline { block.master() != unused }
  require every id: MasterId { id == unused or before.get(id) == after.get(id) }

  claim sights(outline, after) == sights(outline, before)

  agreeing_shelves_show_the_same(outline, after, before)
}

// Equal outlines may keep their overrides and aliases in different orders.
pub proof fn equal_outlines_show_the_same(one: [Block], other: [Block], shelf: Shelf) {
  require one == other

  claim sights(one, shelf) == sights(other, shelf)

  prove every at in 0..one.size {
    block_sights(one[at], shelf) == block_sights(other[at], shelf)
  } by {
    equal_blocks_show_the_same(one[at], other[at], shelf)
  }

  alike_outlines_show_the_same(one, shelf, other, shelf)
}

proof fn equal_blocks_show_the_same(one: Block, other: Block, shelf: Shelf) {
  require one == other

  claim block_sights(one, shelf) == block_sights(other, shelf)

  if one.body is :instance(ours) and other.body is :instance(theirs) {
    prove every piece in pieces_of(shelf, ours.master) {
      through_copy(one, ours, sight(piece)) == through_copy(other, theirs, sight(piece))
    } by {
      equal_aliases_agree(ours.aliases, theirs.aliases, one.id, piece.id)
    }
  }
}

proof fn equal_aliases_agree(one: Map<Id, Id>, other: Map<Id, Id>, copy_id: Str, inner: Str) {
  require one == other

  claim id_outside(one, copy_id, inner) == id_outside(other, copy_id, inner)

  if inner.size <= Size.max_items() and inner.cut_last('/') is (holder, some(_)) {
    equal_aliases_agree(one, other, copy_id, holder)
  }
}
