// Edits to the settings of one piece or one copy. Each says just what should then be rendered.
import ../blocks { Block, Piece, Shelf }
import ../content { Content, Field, Kind, Paint, Patch }
import ../hiding
import ../outlines { span_of }
import ../spots { Spot }
import ../website { Place, Site }
import ./edits { Step, contents, pieces_at }

// With so few, an override is often set back to what its master has.
const paints: List<Paint> = [:auto, :rgb(0, 0, 80), :rgb(250, 229, 166)]
const addresses: List<Text> = ["", "shop.html", "about.html"]

// An outline that's being edited. `expected` starts as its pieces, and `spots` has each one's spot.
data Trial { outline: List<Block>, shelf: Shelf, expected: List<Piece>, spots: List<Spot> }

// It's none if there's no piece to edit.
fn Trial.of(site: Site, place: Place) -> Trial? {
  (outline, shelf, pieces) = (site.blocks_at(place), site.library.shelf(), pieces_at(site, place))
  if pieces.is_empty() { return none }
  located = pieces.map(it => spots.locate(outline, it.id, shelf) else panic("it was rendered"))
  Trial { outline, shelf, expected: pieces, spots: located }
}

fn Trial.any_piece(self, step: Step) -> Size { step.one % @spots.size }

fn Trial.overridden_piece(self) -> Size? {
  @spots.find_last_where(spot => not spot.overridden(@outline).is_empty())
}

fn Trial.has_additions(self, spot: Spot) -> Bool {
  @outline[spot.at].master() is not none and span_of(@outline, spot.at).end > spot.at + 1
}

fn Trial.save_and_check(self, edit site: Site, place: Place) {
  site.set_blocks(place, @outline)
  expect pieces_at(site, place) == @expected
}

// Words that were typed on a page begin with "local", so that they can be told from a master's.
pub fn reword(edit site: Site, place: Place, step: Step) {
  if pieces_at(site, place).is_empty() { return }
  words = "{if place is :page(_) { "local" } else { "shared" }} {site.new_id()}"
  restyle(edit site, place, step, Patch { words })
}

pub fn recolor(edit site: Site, place: Place, step: Step) {
  paint = paints[step.other % paints.size]
  change = if step.other % 2 == 0 { Patch { ink: paint } } else { Patch { fill: paint } }
  restyle(edit site, place, step, change)
}

pub fn relink(edit site: Site, place: Place, step: Step) {
  restyle(edit site, place, step, Patch { link: addresses[step.other % addresses.size] })
}

fn restyle(edit site: Site, place: Place, step: Step, change: Patch) {
  var trial = Trial.of(site, place) else return
  at = trial.any_piece(step)
  trial.spots[at].restyle(edit trial.outline, change)
  trial.expected[at].content = change.apply(trial.expected[at].content)
  trial.save_and_check(edit site, place)
}

pub fn hide(edit site: Site, place: Place, step: Step) {
  var trial = Trial.of(site, place) else return
  (at, is_hidden) = (trial.any_piece(step), step.other % 2 == 0)
  hiding.set_piece_hidden(edit trial.outline, trial.expected[at].id, is_hidden, trial.shelf)
  trial.expected[at].content.is_hidden = is_hidden
  trial.save_and_check(edit site, place)
}

// A master's block keeps its kind in a copy.
pub fn set_kind(edit site: Site, place: Place, step: Step) {
  var trial = Trial.of(site, place) else return
  at = trial.any_piece(step)
  kinds = Kind.all.filter(it => it.role == trial.expected[at].content.kind.role)
  kind = kinds[step.other % kinds.size]
  trial.spots[at].set_kind(edit trial.outline, kind)
  if trial.spots[at].inner is none { trial.expected[at].content.kind = kind }
  trial.save_and_check(edit site, place)
}

// One field follows the master again, though a hidden copy's outermost pieces stay hidden.
pub fn reset(edit site: Site, place: Place, step: Step) {
  var trial = Trial.of(site, place) else return
  at = trial.overridden_piece() else trial.any_piece(step)
  spot = trial.spots[at]
  fields = spot.overridden(trial.outline)
  field = if fields.is_empty() { Field.words } else { fields[step.other % fields.size] }
  spot.reset(edit trial.outline, field)
  if spot.inner is some(inner) {
    edit expected = trial.expected[at].content
    follow(edit expected, inner.content, field)
    if trial.outline[spot.at].veils > 0 and inner.depth == 0 { expected.is_hidden = true }
  }

  trial.save_and_check(edit site, place)
}

fn follow(edit content: Content, master: Content, field: Field) {
  match field {
    :words => content.words = master.words
    :ink => content.ink = master.ink
    :fill => content.fill = master.fill
    :link => content.link = master.link
    :visibility => content.is_hidden = master.is_hidden
  }
}

// Reset all, where it removes no block. Some sessions may make only such edits.
pub fn reset_all(edit site: Site, place: Place, step: Step) {
  var trial = Trial.of(site, place) else return
  spot = trial.spots[trial.overridden_piece() else trial.any_piece(step)]
  if trial.has_additions(spot) { return }
  trial.reset_copy(spot)
  trial.save_and_check(edit site, place)
}

// Reset all, on a copy that has additions if there is one.
pub fn reset_additions(edit site: Site, place: Place, step: Step) {
  var trial = Trial.of(site, place) else return
  at = trial.spots.find_last_where(spot => trial.has_additions(spot)) else trial.any_piece(step)
  trial.reset_copy(trial.spots[at])
  trial.save_and_check(edit site, place)
}

// A copy shows its master again, with no additions. A hand-built block stays as it is.
fn Trial.reset_copy(edit self, take spot: Spot) {
  family: List<Block> = copy @outline[spot.at..span_of(@outline, spot.at).end]
  spot.reset_all(edit @outline)
  master = family[0].master() else return

  added = contents(family[1..].flat_map(block => block.render(@shelf)))
  @expected.retain(piece => not added.has(piece.id))
  first_id = family[0].render(@shelf)[0].id
  first = @expected.find_where(piece => piece.id == first_id) else panic("it's rendered")
  for at, inner in @shelf[master] { @expected[first + at].content = inner.content }
}
