// Which dialog is open.
import ../blocks { MasterId }
import ../website { Place }
import ./screens
import ./store

pub type Dialog =
  | make_master
  | new_page
  | rename(Place)
  | rename_site
  | review(MasterId)
  | export_site
  | search

pub var current: Dialog? = none

pub fn open(dialog: Dialog) {
  if dialog is :review(_) | :export_site { clear_toasts() }
  @current = dialog
}

pub fn close() { @current = none }

// Toasts would cover the list of pages. Their widget has no call to clear them, so this presses ×.
fn clear_toasts() {
  dismiss = ".toast [aria-label=Dismiss]"
  for at in reverse 0..Window.find(dismiss, "").size { Window.click_match(dismiss, at) }
}

live is_place_gone = screens.current is :editor(place) and store.site.name_of(place) is none

// A dialog is about the screen behind it, which the Back button or another tab can still change.
task close_on_leaving {
  restart on screens.current, @is_place_gone
  close()
}
