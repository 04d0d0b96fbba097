// The outline that's open in the editor, and what's selected in it.
import ../blocks { Block, Id, Piece, render }
import ../nesting
import ../outlines { Span }
import ../spots { Spot }
import ../unfolding { Unfolded }
import ../visibility
import ../website { Place }
import ./screens
import ./store

// `reach` is where the selection was stretched to.
data Picked { place: Place, first: Id, reach: Id }

var picked: Picked? = none

pub live place: Place? = if screens.current is :editor(open) { open } else { none }

pub live layers =
  Unfolded(if @place is some(place) { store.site.blocks_at(place) } else { [] }, store.shelf)

pub live open_blocks: List<Block> = @layers.blocks

// What was picked may since have been deleted, or be on another screen.
live here: Picked? = if @picked?.place == @place { @picked } else { none }
live first_spot: Spot? = locate(@here?.first)

pub live span: Span? = if @here is some(here) {
  @layers.span_between(here.first, here.reach) else @layers.span_between(here.first, here.first)
} else {
  none
}

pub live chosen: List<Block> = if @span is some(span) {
  @open_blocks[span.start..span.end]
} else {
  []
}

// How many blocks are selected, not counting those that they hold.
pub live count = @chosen.count(block => block.depth == @chosen[0].depth)

// What the inspector changes. That's what was picked first, unless a block around it now is.
pub live anchor: Id? = if @count == 1 and @first_spot?.at != @span?.start {
  @chosen[0].id
} else {
  @here?.first
}

pub live spot: Spot? = locate(@anchor)

pub live is_one_copy = @count == 1 and @chosen[0].master() is not none

pub live description: Text = match @chosen.first()?.body {
  some(:own(own)) if @count == 1 => own.kind.label
  some(:instance(instance)) if @count == 1 => "Copy of {store.masters.name_of(instance.master)}"
  else => "{@count} blocks"
}

// The master's block that's selected inside a copy, if just one is.
pub live inner: Piece? = if @count == 1 { @spot?.inner } else { none }

// The id that it has in the open outline.
pub live piece_id: Id? = if @inner is none { none } else { @anchor }

live pieces: List<Piece> = if @inner is not none and @spot is some(spot) {
  spot.render(@open_blocks, store.shelf)
} else {
  render(@chosen, store.shelf)
}

// The pieces to draw a frame around.
pub live framed: List<Id> = nesting.outermost_ids(@pieces)

pub live is_hidden = visibility.are_hidden(@pieces)

fn locate(id: Id?) -> Spot? { spots.locate(@open_blocks, try id, store.shelf) }

pub fn pick(id: Id, extends: Bool = false) {
  open = @place else return
  first = if extends and @spot is not none { @here?.first else id } else { id }
  @picked = Picked { place: open, first, reach: id }
}

// Stretches the selection over the block that comes after it.
pub fn extend() {
  selected = @span else return
  next = @layers.row_after(selected) else return
  pick(@open_blocks[selected.start].id)
  pick(next, extends: true)
}

pub fn clear() { @picked = none }
