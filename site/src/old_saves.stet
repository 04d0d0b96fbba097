// Bringing a site that an earlier version saved up to date, as it's read.
import ./left_alone
import ./matching
import ./outlines
import ./website { Site }

// An older page has a list of ids in place of marks on its blocks. That has each detached block,
// and just the first of a lookalike that was left alone.
pub fn upgrade(take site: Site) -> Site {
  for edit page in site.pages {
    if page.left_alone.is_empty() { continue }
    ranked =
      matching.rank(matching.candidates_in(page.blocks, site.library.masters, site.library.shelf()))
    for id in replace(edit page.left_alone, []) {
      at = outlines.position(page.blocks, id) else continue
      span =
        ranked.first_where(it => it.span.start == at)?.span else outlines.span_of(page.blocks, at)
      left_alone.mark(edit page.blocks, span)
    }
  }

  site
}
