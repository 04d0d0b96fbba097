// A page and a master are both an outline: a list of blocks in reading order, each with a depth.
// Rendering an outline replaces each copy of a master by the pieces that it shows.
import json { Json }
import ./content { Content, Patch }

// Overrides find their targets by id, and never by position, so a block can move freely.
pub type Id = Text
pub type MasterId = Int

pub data Block { key id: Id, depth: Int = 0, body: Body }
pub type Body = own(Content) | instance(Instance)

// A copy of a master. Both maps are keyed by the ids of the master's pieces.
pub data Instance {
  master: MasterId,
  overrides: Map<Id, Patch> = Map(),
  // Blocks that were turned into this copy keep the ids that they had before, so that overrides
  // from further out still find them.
  aliases: Map<Id, Id> = Map(),
}

pub Block is Json

// Something that a visitor sees, whether it was built by hand or came from a master.
pub data Piece { key id: Id, depth: Int, content: Content }

// What each master shows.
pub type Shelf = Map<MasterId, List<Piece>>

pub fn Block.master(self) -> MasterId? {
  if @body is :instance(instance) { instance.master } else { none }
}

pub fn Block.holds_blocks(self) -> Bool { @body is :own(content) and content.kind.holds_blocks() }

pub fn Instance.patch(self, target: Id) -> Patch { @overrides.get(target) else Patch {} }

pub fn Instance.set_patch(edit self, target: Id, patch: Patch) {
  claim @patch(target) == patch
  claim every other: Id { other == target or @patch(other) == (old self).patch(other) }

  if patch.is_empty() { _ = @overrides.swap_remove(target) } else { @overrides[target] = patch }
}

pub fn Instance.override_count(self) -> Int {
  @overrides.values().sum(patch => patch.fields().size)
}

// The id that a master's piece has in the outline that holds the copy `copy_id`.
pub fn Instance.outer_id(self, copy_id: Id, inner: Id) -> Id {
  @aliases.get(inner) else "{copy_id}/{inner}"
}

// How `instance`, which is the body of `block`, shows one of its master's pieces.
pub fn Instance.show(self, block: Block, piece: Piece) -> Piece {
  Piece {
    id: @outer_id(block.id, piece.id),
    depth: block.depth + piece.depth,
    content: @patch(piece.id).apply(piece.content),
  }
}

pub fn pieces_of(shelf: Shelf, master: MasterId) -> [Piece] {
  if shelf.get(master) is some(pieces) { pieces } else { [] }
}

pub fn Block.render(self, shelf: Shelf) -> List<Piece> {
  // A copy shows all of its master, and each override on the piece with its id, wherever that is.
  claim if @body is :instance(instance) {
    pieces = pieces_of(shelf, instance.master)
    result.size == pieces.size and every at, piece in pieces {
      result[at].content == instance.patch(piece.id).apply(piece.content)
    }
  }

  match @body {
    :own(content) => [Piece { id: @id, depth: @depth, content }]
    :instance(instance) =>
      pieces_of(shelf, instance.master).map(piece => instance.show(self, piece))
  }
}

pub fn render(blocks: [Block], shelf: Shelf) -> List<Piece> {
  blocks.flat_map(block => block.render(shelf))
}
