// Making a master of the selection, and detaching the selected copy.
import widgets/toasts
import ../lookalikes
import ../nesting
import ../website { Place, Site }
import ./keeping
import ./selection
import ./store

pub fn make_master(name: Str) {
  (some(place), some(span)) = (selection.place, selection.span) else return
  var next = as_in_layers(place)
  master = next.make_master(place, span, name, keeping.new_stamp())
  if not store.save(next) { return }
  selection.pick(next.blocks_at(place)[span.start].id)

  similar = lookalikes.find(next).count(lookalike => lookalike.found.master == master)
  news = if similar == 0 { "" } else { " It has {similar.with_noun("lookalike", "lookalikes")}." }
  toasts.show("{name} is now a master.{news}", kind: :success)
}

pub fn detach() {
  (some(place), some(spot)) = (selection.place, selection.spot) else return
  freed = nesting.outermost_ids(selection.open_blocks[spot.at].render(store.shelf))
  var next = as_in_layers(place)
  next.detach_and_leave_alone(place, spot.at)
  if not store.save(next) { return }
  for at, id in freed { selection.pick(id, extends: at > 0) }
  toasts.show("Detached. It looks the same, but no longer follows its master.")
}

// The selection's positions are those of the layers, which may have put some additions in order.
fn as_in_layers(place: Place) -> Site {
  var site = copy store.site
  site.set_blocks(place, selection.open_blocks)
  site
}
