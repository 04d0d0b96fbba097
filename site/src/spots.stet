// Finding and restyling what someone picked: a block of the outline, or a piece inside a copy.
import ./blocks { Block, Id, Instance, MasterId, Piece, Shelf, pieces_of }
import ./content { Content, Field, Kind, Patch }
import ./library { Library }
import ./outlines { parent_of, span_of }

// `at` is a block's position. If that's a copy, `inner` is the piece of its master that was picked.
pub data Spot { at: Size, inner: Piece? = none }

pub fn locate(outline: [Block], id: Id, shelf: Shelf) -> Spot? {
  for at, block in outline {
    if block.id == id { return Spot { at } }
    :instance(instance) = block.body else continue
    for inner in pieces_of(shelf, instance.master) {
      if instance.outer_id(block.id, inner.id) == id { return Spot { at, inner } }
    }
  }

  none
}

// The settings that the inspector changes, which leave out any veil. A copy as a whole has none.
pub fn Spot.settings(self, outline: [Block]) -> Content? {
  match outline[@at].body {
    :own(own) => own
    :instance(instance) => @inner.map(inner => instance.patch(inner.id).apply(inner.content))
  }
}

// The piece that was picked, or for a copy as a whole, all of its own.
pub fn Spot.render(self, outline: [Block], shelf: Shelf) -> List<Piece> {
  block = outline[@at]
  if block.body is :instance(instance) and @inner is some(inner) {
    return [block.render_inner(instance, inner)]
  }

  block.render(shelf)
}

pub fn Spot.overridden(self, outline: [Block]) -> List<Field> {
  :instance(instance) = outline[@at].body else return []
  instance.patch(@inner?.id else return []).fields()
}

// The masters that a spot is inside, from the outermost in.
pub fn Spot.origins(self, outline: [Block], masters: Library, shelf: Shelf) -> List<MasterId> {
  id = outline[@at].master() else return []
  master = masters.find(id) else return []
  deeper = locate(master.blocks, @inner?.id else return [id], shelf) else return [id]
  [id] + deeper.origins(master.blocks, masters, shelf)
}

// Sets the fields that `change` has. In a copy they're overrides, unless they match the master.
pub fn Spot.restyle(self, edit outline: List<Block>, change: Patch) {
  claim @is_all_that_differs(old outline, outline)
  claim @settings(outline) == @settings(old outline).map(was => change.apply(was))
  claim if @inner is some(inner) and (old outline)[@at].body is :instance(_) {
    every field: Field {
      wanted = change.only(field)
      @overrides(outline).only(field)
        == if wanted.is_empty() {
          @overrides(old outline).only(field)
        } else if wanted.apply(inner.content) == inner.content {
          Patch {}
        } else {
          wanted
        }
    }
  }

  match edit outline[@at].body {
    :own(own) => own = change.apply(own)
    :instance(instance) => {
      inner = @inner else return
      var others = instance.patch(inner.id)
      for field in change.fields() { others = others.without(field) }
      needed = Patch.between(inner.content, change.apply(inner.content))
      instance.set_patch(inner.id, needed.over(others))
    }
  }
}

// Lets one field follow the master again.
pub fn Spot.reset(self, edit outline: List<Block>, field: Field) {
  claim @is_all_that_differs(old outline, outline)
  claim if (old outline)[@at].body is :own(_) { identical(outline, old outline) }
  claim @overrides(outline).only(field).is_empty()
  claim every other: Field {
    other == field or @overrides(outline).only(other) == @overrides(old outline).only(other)
  }

  :instance(instance) = edit outline[@at].body else return
  inner = @inner else return
  instance.set_patch(inner.id, instance.patch(inner.id).without(field))
}

// Lets the whole copy follow its master again, with no additions.
pub fn Spot.reset_all(self, edit outline: List<Block>) {
  claim match (old outline)[@at].body {
    :own(_) => identical(outline, old outline)
    :instance(was) => {
      end = @at + 1 + (old outline).size - outline.size
      reset = Block {
        ..(old outline)[@at],
        body: :instance(Instance { ..was, overrides: Map() }),
        veils: 0,
      }

      identical(outline, (old outline)[..@at] + [reset] + (old outline)[end..])
        and outlines.covers(old outline, @at, end - 1)
        and not outlines.covers(old outline, @at, end)
    }
  }

  :instance(instance) = edit outline[@at].body else return
  instance.overrides = Map()
  outline[@at].veils = 0
  outline.remove_range(@at + 1, span_of(outline, @at).end)
}

// The copy that the spot is part of, or is added to.
pub fn Spot.nearest_copy(self, outline: [Block]) -> Size? {
  var at = @at
  while outline[at].master() is none { at = try parent_of(outline, at) }
  at
}

// Changes a block to another kind with the same role, on which its overrides still make sense.
pub fn Spot.set_kind(self, edit outline: List<Block>, kind: Kind) {
  claim is_restyled_at(old outline, outline, @at)
  claim if (old outline)[@at].body is :own(was) and was.kind.role == kind.role {
    outline[@at].body == :own(Content { ..was, kind })
  } else {
    identical(outline, old outline)
  }

  if edit outline[@at].body is :own(own) and own.kind.role == kind.role { own.kind = kind }
}

spec fn Spot.overrides(self, outline: [Block]) -> Patch {
  some(:instance(instance)) = outline.get(@at)?.body else return Patch {}
  inner = @inner else return Patch {}
  instance.patch(inner.id)
}

// No other block has changed, and nor has any override on another piece of this copy.
spec fn Spot.is_all_that_differs(self, before: [Block], after: [Block]) -> Bool {
  is_restyled_at(before, after, @at)
    and if before[@at].body is :instance(was) and after[@at].body is :instance(now) {
      every target: Id {
        @inner?.id == target or now.patch(target) == was.patch(target)
      }
    }
}

// Only the block at `at` has changed, and only in its content or its overrides.
spec fn is_restyled_at(before: [Block], after: [Block], at: Size) -> Bool {
  at < before.size
    and after.size == before.size
    and (every other, block in before { other == at or identical(after[other], block) })
    and after[at].depth == before[at].depth
    and after[at].seat == before[at].seat
    and after[at].veils == before[at].veils
    and after[at].is_left_alone == before[at].is_left_alone
    and blocks.is_same_block(before[at], after[at])
}
