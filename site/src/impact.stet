// What publishing a master's draft would do, for someone to look over first.
import ./blocks { Block, Id, MasterId, Piece, Shelf, pieces_of, render, sight, sights }
import ./changes { Change }
import ./library
import ./orphans { Orphan }
import ./publishing
import ./visibility { shown, visible }
import ./website { PageId, Site, WebPage }

// `before` and `after` leave out what's hidden.
pub data PageImpact {
  key id: PageId,
  title: Text,
  before: List<Piece>,
  after: List<Piece>,
  differences: Map<Id, Change>,
  // The position in `after` of the first section that shows the master.
  first_use: Size,
}

// `pages` has all that show the master, even those whose overrides hide the change.
pub data Impact { pages: List<PageImpact>, masters: List<Text>, orphaned: List<Orphan> }

// It's none if the draft can't be published, because the master has gone or would contain itself.
pub fn of_draft(site: Site, id: MasterId) -> Impact? {
  claim (result is none) == (publishing.preview(site, id) is none)
  claim if result is some(found) {
    publishing.preview(site, id) is some(next)
      and if site.library.shelf() returns old_shelf and next.library.shelf() returns new_shelf {
        accounts_for(found.pages, site.pages, old_shelf, new_shelf)
          and orphans.lists_each_once(found.orphaned, next, new_shelf)
      }
  }

  next = try publishing.preview(site, id)
  (old_shelf, new_shelf) = (site.library.shelf(), next.library.shelf())
  holders = site.library.holders_of(id)

  // A page that shows none of the holders can't change.
  proof library.change_stays_within(
    site.library,
    publishing.drafted_master(site, id),
    next.library,
    old_shelf,
    new_shelf,
    holders,
  )
  prove every page in site.pages {
    if library.holds_none_of(page.blocks, holders) {
      sights(page.blocks, old_shelf) == sights(page.blocks, new_shelf)
    }
  } by {
    blocks.agreeing_shelves_show_the_same(page.blocks, old_shelf, new_shelf)
  }

  pages = site.pages_showing(id).map(page => of_page(page, holders, old_shelf, new_shelf))

  reached = holders.filter(
    other => other != id
      and shown(pieces_of(old_shelf, other)) != shown(pieces_of(new_shelf, other))
  )
  masters = reached.map(other => site.library.name_of(other)).sorted()
  Impact { pages, masters, orphaned: orphans.find(next) }
}

fn of_page(page: WebPage, holders: [MasterId], old_shelf: Shelf, new_shelf: Shelf) -> PageImpact {
  claim is_about(result, page, old_shelf, new_shelf)

  (before, after) = (shown(render(page.blocks, old_shelf)), shown(render(page.blocks, new_shelf)))
  differences = changes.compare(before, after)
  first_use = shown(render(sections_above(page.blocks, holders), new_shelf)).size
  PageImpact { id: page.id, title: page.title, before, after, differences, first_use }
}

fn sections_above(outline: [Block], holders: [MasterId]) -> [Block] {
  first = outline.find_where(block => block.master() is some(id) and holders.has(id)) else return []
  outline[..(outline[..=first].find_last_where(block => block.depth == 0) else 0)]
}

pub fn PageImpact.is_changed(self) -> Bool { @before != @after }

pub fn Impact.changed_pages(self) -> List<PageImpact> { @pages.filter(page => page.is_changed()) }

spec fn is_about(listed: PageImpact, page: WebPage, old_shelf: Shelf, new_shelf: Shelf) -> Bool {
  listed.id == page.id
    and listed.title == page.title
    and listed.before.map(sight) == visible(sights(page.blocks, old_shelf))
    and listed.after.map(sight) == visible(sights(page.blocks, new_shelf))
}

// Each entry is true of a page, and a page that has none doesn't change.
spec fn accounts_for(
  entries: [PageImpact],
  pages: [WebPage],
  old_shelf: Shelf,
  new_shelf: Shelf,
) -> Bool {
  (every listed in entries {
    any page in pages { is_about(listed, page, old_shelf, new_shelf) }
  })
    and every page in pages {
      sights(page.blocks, old_shelf) == sights(page.blocks, new_shelf)
        or any listed in entries { is_about(listed, page, old_shelf, new_shelf) }
    }
}

// The review lists just the pages that publishing changes, and each as it is before and after.
pub proof fn review_foretells_publishing(site: Site, id: MasterId, accepted: [Orphan]) {
  claim if of_draft(site, id) returns some(review)
      and review.changed_pages() returns affected
      and publishing.publish(site, id, accepted) returns published
      and site.library.shelf() returns old_shelf
      and published.library.shelf() returns final_shelf {
    foretells(affected, site.pages, old_shelf, published.pages, final_shelf)
  }

  if of_draft(site, id) returns some(review)
      and publishing.publish(site, id, accepted) returns published
      and site.library.shelf() returns old_shelf
      and published.library.shelf() returns final_shelf
      and publishing.preview(site, id) is some(next)
      and next.library.shelf() returns new_shelf {
    publishing.pages_show_their_preview(next, published, new_shelf, final_shelf, accepted)
    prove accounts_for(review.pages, site.pages, old_shelf, new_shelf)
    prove every listed in review.pages {
      listed.is_changed() == (listed.before.map(sight) != listed.after.map(sight))
    }
  }
}

spec fn foretells(
  affected: [PageImpact],
  before: [WebPage],
  old_shelf: Shelf,
  after: [WebPage],
  final_shelf: Shelf,
) -> Bool {
  after.size == before.size
    and (every listed in affected {
      any at, page in before {
        shows_change(
          listed,
          page,
          visible(sights(page.blocks, old_shelf)),
          visible(sights(after[at].blocks, final_shelf)),
        )
      }
    })
    and every at, page in before {
      was = visible(sights(page.blocks, old_shelf))
      now = visible(sights(after[at].blocks, final_shelf))
      now == was or any listed in affected { shows_change(listed, page, was, now) }
    }
}

spec fn shows_change(
  listed: PageImpact,
  page: WebPage,
  was: [blocks.Sight],
  now: [blocks.Sight],
) -> Bool {
  now != was
    and listed.id == page.id
    and listed.title == page.title
    and listed.before.map(sight) == was
    and listed.after.map(sight) == now
}
