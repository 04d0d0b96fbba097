// The draft of the master that's open, and what publishing it would do.
import widgets/toasts
import ../blocks { MasterId }
import ../impact { Impact }
import ./selection
import ./store

live master: MasterId? = if selection.place is some(:master(id)) { id } else { none }

// It's none on other screens, and while the draft would make a loop.
pub live outcome: Impact? = if @master is some(id) { impact.of_draft(store.site, id) } else { none }

pub fn discard() {
  var next = copy store.site
  next.discard_draft(@master else return)
  store.save(next)
  toasts.show("The draft was discarded. Undo brings it back.")
}
