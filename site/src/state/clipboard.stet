// Cut, Copy and Paste.
import widgets/toasts
import ../pasting { Clip, Refusal }
import ./arranging
import ./keeping
import ./selection
import ./store

pub live can_paste = keeping.clip is not none

pub fn cut() {
  if arranging.can_only_hide {
    toasts.show(
      "That block belongs to a master, so it can’t be cut here. Hide it, or edit the master.",
      kind: :warning,
    )
    return
  }

  clip = Clip.of(store.site, selection.chosen, cut_from: selection.place)
  if arranging.remove("Cut: {selection.description}") { keeping.keep(clip) }
}

pub fn copy_selection() {
  if selection.span is none { return }
  keeping.keep(Clip.of(store.site, selection.chosen))
  toasts.show("Copied: {selection.description}")
}

pub fn paste() {
  clip = keeping.clip else return
  place = selection.place else return refuse("Open a page or a master first.")
  name = store.site.name_of(place) else return refuse("Open a page or a master first.")
  if clip.refusal(store.site, place, store.shelf) is some(refusal) {
    return refuse(explain(refusal, name))
  }

  var next = copy store.site
  fresh = clip.blocks_for(edit next, place)
  if not arranging.put(next, fresh, arranging.landing(fresh)) { return }
  selection.pick(fresh[0].id)
  if fresh[1..].last_where(block => block.depth == 0) is some(last) {
    selection.pick(last.id, extends: true)
  }
}

fn refuse(reason: Str) { toasts.show("Nothing was pasted. {reason}", kind: :warning) }

fn explain(refusal: Refusal, destination: Str) -> Text {
  match refusal {
    :lost_master(name) => "It has a copy of {name}, which isn’t in the site any more."
    :would_loop(id) => "A copy of {store.masters.name_of(id)} would make a loop, and {destination} can’t contain itself."
    :lost_block(id) => "It overrides or adds to a block that {store.masters.name_of(id)} no longer has. Undo that change, or copy it again."
  }
}
