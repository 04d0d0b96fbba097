// Finding what someone picked, which may be a block of the outline or a piece inside a copy.
import ./blocks { Block, Id, Piece, Shelf, pieces_of }

// `at` is a block's position. If that's a copy, `inner` is the piece of its master that was picked.
pub data Spot { at: Size, inner: Piece? = none }

pub fn locate(outline: [Block], id: Id, shelf: Shelf) -> Spot? {
  for at, block in outline {
    if block.id == id { return Spot { at } }
    :instance(instance) = block.body else continue
    for inner in pieces_of(shelf, instance.master) {
      if instance.outer_id(block.id, inner.id) == id { return Spot { at, inner } }
    }
  }

  none
}

// The ids of the outermost of some pieces.
pub fn roots(pieces: [Piece]) -> List<Id> {
  pieces.filter(piece => piece.depth == pieces[0].depth).map(piece => piece.id)
}
