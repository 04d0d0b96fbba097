// Which dialog is open.
import ../blocks { MasterId }
import ../website { Place }
import ./screens

pub type Dialog =
  | make_master
  | new_page
  | rename(Place)
  | rename_site
  | review(MasterId)
  | export_site
  | search

pub var current: Dialog? = none

pub fn open(dialog: Dialog) { @current = dialog }
pub fn close() { @current = none }

// A dialog is about the screen behind it, which the browser's Back button can still change.
task close_on_leaving {
  restart on screens.current
  close()
}
