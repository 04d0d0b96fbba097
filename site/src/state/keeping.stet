// What Cut or Copy has kept, and all that the rest of the editor has to do for a later Paste. The
// clip is in this tab alone, and isn't part of the site. pasting.stet has the reasons.
import ../pasting { Clip }
import ../website { Site }

pub var clip: Clip? = none

pub fn keep(taken: Clip) { @clip = taken }

// For a new master. It has few enough digits for any reader of JSON.
pub fn new_stamp() -> Int { Random.below(1_000_000_000_000_000) }

// For a site that Undo or Redo brings back.
pub fn restored(take site: Site) -> Site {
  if @clip is some(clip) { clip.reserve_ids(edit site) }
  site
}

// For a backup, the sample or a blank site, which takes the place of `current`.
pub fn opened_over(current: Site, opened: Site) -> Site {
  pasting.opened_over(current, opened, new_stamp())
}
