// Changes to the words, colors and visibility of the selected block.
import ../blocks { Block }
import ../content { Field, Kind, Patch }
import ../hiding
import ../spots { Spot }
import ./selection
import ./store

fn change_selected(make_change: fn(Spot, edit List<Block>), field: Text? = none) -> ignorable Bool {
  (some(place), some(spot)) = (selection.place, selection.spot) else return false
  var changed = selection.open_blocks, next = copy store.site
  make_change(spot, edit changed)
  next.set_blocks(place, changed)
  store.save(next, field: field)
}

pub fn restyle(change: Patch) {
  change_selected((spot, edit outline) => spot.restyle(edit outline, change))
}

// Like `restyle`, for typing or dragging, which Undo takes back all at once.
pub fn adjust(change: Patch) {
  field = "{selection.anchor else ""} {change.fields().map(it => it.name).join(" ")}"
  change_selected((spot, edit outline) => spot.restyle(edit outline, change), field: field)
}

pub fn reset(field: Field) {
  change_selected((spot, edit outline) => spot.reset(edit outline, field))
}

pub fn reset_all() {
  change_selected((spot, edit outline) => {
    if spot.nearest_copy(outline) is some(at) { Spot { at }.reset_all(edit outline) }
  })
}

pub fn toggle_hidden() { set_hidden(not selection.is_hidden) }

pub fn set_hidden(is_hidden: Bool) -> ignorable Bool {
  place = selection.place else return false

  // The layers may have put some additions in another order, which Show wouldn't take back.
  var changed: List<Block> = store.site.blocks_at(place), next = copy store.site
  if selection.piece_id is some(id) {
    hiding.set_piece_hidden(edit changed, id, is_hidden, store.shelf)
  } else {
    hiding.set_run_hidden(edit changed, selection.chosen, is_hidden, store.shelf)
  }

  next.set_blocks(place, changed)
  store.save(next)
}

pub fn set_kind(kind: Kind) {
  change_selected((spot, edit outline) => spot.set_kind(edit outline, kind))
}
