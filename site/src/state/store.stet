// The site, which is saved in the browser after each change, and the history for Undo.
import storage
import extra/undo
import widgets/toasts
import ../backups
import ../sample/nursery
import ../website { Site }
import ./keeping
import ./screens { Screen }

// `made_on` is the screen on which the change that led to this version was made.
data Version { site: Site, made_on: Screen }

var history = undo.History<Version>.new(max_steps: 200)
var made_on = Screen.pages

// The field that the latest change was typed or dragged in.
var burst: Text? = none

const storage_key = "site"

live saved = storage.slot(
  storage_key,
  nursery.site(),
  from_text: backups.read_stored,
  shows_notice: false,
  on.outside_change: forget_history(),
)

// The stored text that this tab's work may replace. While that work is unsaved, the slot hears
// nothing from other tabs, so this is how their saves are noticed.
var replaceable: Text? = none

// What another tab has stored, while the person is being asked which site to keep.
pub var rival: Text? = none

pub live site = @saved.value
pub live is_unreadable = @saved.is_unreadable
pub live is_unsaved = @saved.has_failed
pub live masters = @site.library
pub live shelf = @masters.shelf()
pub live can_undo = @history.can_undo()
pub live can_redo = @history.can_redo()
pub live rival_site: Site? = if @rival is some(text) { backups.read_stored(text) } else { none }

// Changes in a row to the same `field` of one screen are one step for Undo. It returns false, and
// tells the person, if `next` was made from a site that another tab has since changed.
pub fn save(next: Site, field: Text? = none) -> ignorable Bool {
  if next == @site { return true }
  if is_behind() { return false }
  if field is none or field != @burst or screens.current != @made_on {
    @history.record(Version { site: @site, made_on: @made_on })
  }

  @burst = field
  @made_on = screens.current
  @saved.set(next)
  true
}

// Whether another tab has saved a site that this one hasn't seen. If so, this tab takes it in, or
// asks if that would cost its own unsaved work.
fn is_behind() -> Bool {
  stored = Storage.get(:local, storage_key)
  if @is_unsaved {
    @rival = if stored == @replaceable { none } else { stored }
    return @rival is not none
  }

  @replaceable = stored
  catch_up()
}

// A frozen tab can miss another's saves, and would then write over them. This takes them in, and
// returns whether there were any.
fn catch_up() -> Bool {
  shown = copy @site
  @saved.read_again()
  if @site == shown { return false }
  toasts.show("Another tab has changed the site. Look it over, and try again.", kind: :warning)
  true
}

// This replaces only the site that was asked about, since a backup of that lacks any later work.
pub fn keep_own_site() {
  @replaceable = @rival else return
  if is_behind() {
    toasts.show("The other tab has saved again. Choose once more.", kind: :warning)
  } else {
    @saved.set(@site)
  }
}

pub fn take_rival_site() {
  refresh_rival()
  @saved.set(@rival_site else return)
  @replaceable = @rival.take()
  forget_history()
}

// The other tab may have saved again since the question appeared.
pub fn refresh_rival() { @rival = Storage.get(:local, storage_key) else @rival }

pub fn put_off_choice() { @rival = none }

// Undo would erase what another tab has done.
fn forget_history() {
  @history.clear()
  end_burst()
}

pub fn end_burst() { @burst = none }

// Undo and Redo go to where the change was made, so that nothing changes out of sight.
pub fn go_back() {
  if is_behind() { return }
  var version = Version { site: @site, made_on: @made_on }
  if not @history.undo(edit version) { return }
  screens.show(@made_on)
  restore(version)
}

pub fn go_forward() {
  if is_behind() { return }
  var version = Version { site: @site, made_on: @made_on }
  if not @history.redo(edit version) { return }
  screens.show(version.made_on)
  restore(version)
}

fn restore(version: Version) {
  end_burst()
  @made_on = version.made_on
  @saved.set(keeping.restored(version.site))
}
