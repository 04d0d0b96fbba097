// The draft of the master that's open, and what publishing it would do.
import widgets/toasts
import ../blocks { Id, MasterId }
import ../impact { Impact }
import ../orphans { Orphan }
import ../publishing
import ../rescues
import ./dialogs
import ./selection
import ./store

live master: MasterId? = if selection.place is some(:master(id)) { id } else { none }

// It's none on other screens, and while the draft would make a loop.
pub live outcome: Impact? = if @master is some(id) { impact.of_draft(store.site, id) } else { none }

pub fn discard() {
  var next = copy store.site
  next.discard_draft(@master else return)
  if not store.save(next) { return }
  toasts.show("The draft was discarded. Undo brings it back.")
}

pub fn hand_over(lost: Id, heir: Id) {
  store.save(rescues.hand_over(store.site, @master else return, lost, heir))
}

// `accepted` has the orphans that the person agreed to lose.
pub fn publish(accepted: [Orphan]) {
  id = @master else return
  changed = @outcome?.changed_pages().size else 0
  next = publishing.publish(store.site, id, accepted) catch _ {
    toasts.show("The site has changed, so nothing was published. Look it over again.", kind: :error)
    return
  }

  if not store.save(next) { return }
  dialogs.close()
  toasts.show("Published. {changed.with_noun("page", "pages")} changed.", kind: :success)
}
