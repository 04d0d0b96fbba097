// Cut, Copy and Paste. What they keep is in this tab alone, and isn't part of the site.
import widgets/toasts
import ../pasting { Clip, Refusal }
import ./arranging
import ./selection
import ./store

var kept: Clip? = none

pub live can_paste = @kept is not none

pub fn cut() {
  if arranging.can_only_hide {
    toasts.show(
      "That block belongs to a master, so it can’t be cut here. Hide it, or edit the master.",
      kind: :warning,
    )
    return
  }

  clip = Clip.of(store.site, selection.chosen, cut_from: selection.place)
  if arranging.remove("Cut: {selection.description}") { keep(clip) }
}

pub fn copy_selection() {
  if selection.span is none { return }
  keep(Clip.of(store.site, selection.chosen))
  toasts.show("Copied: {selection.description}")
}

// A clip knows its masters and their blocks by id, and outlasts an Undo of them.
fn keep(clip: Clip) {
  @kept = clip
  store.reserve_ids()
}

pub fn paste() {
  clip = @kept else return
  place = selection.place else return refuse("Open a page or a master first.")
  name = store.site.name_of(place) else return refuse("Open a page or a master first.")
  if clip.refusal(store.site, place, store.shelf) is some(refusal) {
    return refuse(explain(refusal, name))
  }

  var next = copy store.site
  fresh = clip.bound_for(store.site, place).numbered(edit next, place)
  if not arranging.put(next, fresh, arranging.landing(fresh)) { return }
  selection.pick(fresh[0].id)
  if fresh[1..].last_where(block => block.depth == 0) is some(last) {
    selection.pick(last.id, extends: true)
  }
}

fn refuse(reason: Str) { toasts.show("Nothing was pasted. {reason}", kind: :warning) }

fn explain(refusal: Refusal, destination: Str) -> Text {
  match refusal {
    :lost_master(name) => "It has a copy of {name}, which isn’t in the site any more."
    :would_loop(id) => "A copy of {store.masters.name_of(id)} would make a loop, and {destination} can’t contain itself."
    :lost_block(id) => "It overrides or adds to a block that {store.masters.name_of(id)} no longer has. Undo that change, or copy it again."
  }
}
