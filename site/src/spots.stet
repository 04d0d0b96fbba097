// Finding and restyling what someone picked: a block of the outline, or a piece inside a copy.
import ./blocks { Block, Id, MasterId, Piece, Shelf, pieces_of }
import ./content { Content, Field, Patch }
import ./library { Library }

// `at` is a block's position. If that's a copy, `inner` is the piece of its master that was picked.
pub data Spot { at: Size, inner: Piece? = none }

pub fn locate(outline: [Block], id: Id, shelf: Shelf) -> Spot? {
  for at, block in outline {
    if block.id == id { return Spot { at } }
    :instance(instance) = block.body else continue
    for inner in pieces_of(shelf, instance.master) {
      if instance.outer_id(block.id, inner.id) == id { return Spot { at, inner } }
    }
  }

  none
}

// It's none for a copy as a whole.
pub fn Spot.shown(self, outline: [Block]) -> Content? {
  match outline[@at].body {
    :own(own) => own
    :instance(instance) => @inner.map(inner => instance.patch(inner.id).apply(inner.content))
  }
}

pub fn Spot.overridden(self, outline: [Block]) -> List<Field> {
  :instance(instance) = outline[@at].body else return []
  instance.patch(@inner?.id else return []).fields()
}

// The masters that a spot is inside, from the outermost in.
pub fn Spot.origins(self, outline: [Block], masters: Library, shelf: Shelf) -> List<MasterId> {
  id = outline[@at].master() else return []
  master = masters.find(id) else return []
  deeper = locate(master.blocks, @inner?.id else return [id], shelf) else return [id]
  [id] + deeper.origins(master.blocks, masters, shelf)
}

// Sets the fields that `change` has. In a copy they're overrides, unless they match the master.
pub fn Spot.restyle(self, edit outline: List<Block>, change: Patch) {
  match edit outline[@at].body {
    :own(own) => own = change.apply(own)
    :instance(instance) => {
      inner = @inner else return
      var others = instance.patch(inner.id)
      for field in change.fields() { others = others.without(field) }
      needed = Patch.between(inner.content, change.apply(inner.content))
      instance.set_patch(inner.id, needed.over(others))
    }
  }
}

// Lets one field follow the master again.
pub fn Spot.reset(self, edit outline: List<Block>, field: Field) {
  :instance(instance) = edit outline[@at].body else return
  inner = @inner else return
  instance.set_patch(inner.id, instance.patch(inner.id).without(field))
}

// The ids of the outermost of some pieces.
pub fn roots(pieces: [Piece]) -> List<Id> {
  pieces.filter(piece => piece.depth == pieces[0].depth).map(piece => piece.id)
}
