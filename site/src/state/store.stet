// The site, which is saved in the browser after each change, and the history for Undo.
import storage
import extra/undo
import widgets/toasts
import ../sample/nursery
import ../website { Site }
import ./screens { Screen }

// `made_on` is the screen on which the change that led to this version was made.
data Version { site: Site, made_on: Screen }

var history = undo.History<Version>.new(max_steps: 200)
var made_on = Screen.pages

// The field that the latest change was typed or dragged in.
var burst: Text? = none

// Undo would erase what another tab has just done.
live saved = storage.slot("site", nursery.site(), shows_notice: false, on.outside_change: {
  @history.clear()
  end_burst()
})

pub live site = @saved.value
pub live is_unreadable = @saved.is_unreadable
pub live is_unsaved = @saved.has_failed
pub live masters = @site.library
pub live shelf = @masters.shelf()
pub live can_undo = @history.can_undo()
pub live can_redo = @history.can_redo()

// Changes in a row to the same `field` of one screen are one step for Undo. It returns false, and
// tells the person, if `next` was made from a site that another tab has since changed.
pub fn save(next: Site, field: Text? = none) -> ignorable Bool {
  if next == @site { return true }
  if catch_up() { return false }
  if field is none or field != @burst or screens.current != @made_on {
    @history.record(Version { site: @site, made_on: @made_on })
  }

  @burst = field
  @made_on = screens.current
  @saved.set(next)
  true
}

// A frozen tab can miss another's saves, and would then write over them. This takes them in, and
// returns whether there were any.
fn catch_up() -> Bool {
  shown = copy @site
  @saved.read_again()
  if @site == shown { return false }
  toasts.show("Another tab has changed the site. Look it over, and try again.", kind: :warning)
  true
}

pub fn end_burst() { @burst = none }

// Undo and Redo go to where the change was made, so that nothing changes out of sight.
pub fn go_back() {
  if catch_up() { return }
  var version = Version { site: @site, made_on: @made_on }
  if not @history.undo(edit version) { return }
  screens.show(@made_on)
  restore(version)
}

pub fn go_forward() {
  if catch_up() { return }
  var version = Version { site: @site, made_on: @made_on }
  if not @history.redo(edit version) { return }
  screens.show(version.made_on)
  restore(version)
}

fn restore(version: Version) {
  end_burst()
  @made_on = version.made_on
  @saved.set(version.site)
}
