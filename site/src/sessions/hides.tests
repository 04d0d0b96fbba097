// Hide and Show on any selection, as the editor does them.
import ../blocks { Block, Id, render }
import ../hiding
import ../nesting
import ../weaving { Row }
import ../website { Place, Site }
import ./edits { layers_at, pieces_at }

// `pieces` has the ids of the outermost pieces that are selected.
data Selection { target: Target, pieces: List<Id> }
type Target = piece(Id) | run(List<Block>)

fn select(site: Site, place: Place, one: Row, other: Row) -> Selection {
  if one == other and one.content is not none {
    return Selection { target: :piece(one.id), pieces: [one.id] }
  }

  (layers, shelf) = (layers_at(site, place), site.library.shelf())
  span = layers.span_between(one.id, other.id) else panic("both are rows")
  run = layers.blocks[span.start..span.end]
  Selection { target: :run(run), pieces: nesting.outermost_ids(render(run, shelf)) }
}

fn Selection.is_hidden(self, site: Site, place: Place) -> Bool {
  pieces_at(site, place).all(piece => piece.content.is_hidden or not @pieces.has(piece.id))
}

// It takes effect, and changes nothing but whether the selected pieces are hidden.
fn Selection.set_hidden(self, edit site: Site, place: Place, is_hidden: Bool) {
  var outline: List<Block> = site.blocks_at(place), expected = pieces_at(site, place)
  match @target {
    :piece(id) => hiding.set_piece_hidden(edit outline, id, is_hidden, site.library.shelf())
    :run(run) => hiding.set_run_hidden(edit outline, run, is_hidden, site.library.shelf())
  }

  site.set_blocks(place, outline)

  after = pieces_at(site, place)
  for at, piece in after {
    if @pieces.has(piece.id) { expected[at].content.is_hidden = piece.content.is_hidden }
  }

  expect after == expected and @is_hidden(site, place) == is_hidden
}

// Presses whichever of the two is offered. If that's Hide, then Show would take it back exactly.
pub fn toggle(edit site: Site, place: Place, one: Row, other: Row) {
  selection = select(site, place, one, other)
  if selection.pieces.is_empty() { return }
  if selection.is_hidden(site, place) { return selection.set_hidden(edit site, place, false) }

  before: List<Block> = copy site.blocks_at(place)
  selection.set_hidden(edit site, place, true)
  var shown_again = copy site
  selection.set_hidden(edit shown_again, place, false)
  expect shown_again.blocks_at(place) == before
}
