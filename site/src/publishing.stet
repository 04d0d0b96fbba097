// Publishing a master's draft, which is how a change spreads to its copies.
import ./blocks { MasterId, Shelf, agree_on, sights }
import ./library { Library, Master, is_current, is_shelf_of }
import ./orphans { Orphan, is_orphan, lists_all, loses_only_listed }
import ./website { Draft, Site, WebPage }

pub data NoSuchMaster {}
pub data WouldContainItself {}

// The site as it would be with a master's draft published, but with no orphan discarded yet. It's
// none if the master has gone, or would then contain itself.
pub fn preview(site: Site, id: MasterId) -> Site? {
  // The master has its draft's blocks, that draft has gone, and all else is as it was.
  claim result is none or site.has(:master(id))
  claim if result is some(next) {
    library.is_with(site.library, drafted_master(site, id), next.library)
      and identical(next.drafts, site.drafts.filter(draft => draft.master != id))
      and identical(next, Site { ..site, library: next.library, drafts: next.drafts })
  }

  if site.library.find(id) is none { return none }
  var next = Site { ..site, library: try site.library.including(drafted_master(site, id)) }
  next.discard_draft(id)
  next
}

pub fn drafted_master(site: Site, id: MasterId) -> Master {
  claim result.id == id and identical(result.blocks, site.blocks_at(:master(id)))
  claim every master in site.library.masters {
    master.id != id or (master.name == result.name and master.stamp == result.stamp)
  }

  stamp = site.library.find(id)?.stamp else 0
  Master { id, name: site.library.name_of(id), blocks: site.blocks_at(:master(id)), stamp }
}

// `listed` has the orphans that the person was shown. It fails if there are any others.
pub fn publish(site: Site, id: MasterId, listed: [Orphan]) -> Site {
  claim if succeeds {
    preview(site, id) is some(next)
      and if next.library.shelf() returns shelf {
        pages_are_kept(next.pages, result.pages, shelf, listed)
          and masters_are_kept(next.library, result.library, shelf, listed)
          and drafts_are_kept(next.drafts, result.drafts, shelf, listed)
      }
  }

  // The site's own name and its count of ids are kept too.
  claim if succeeds { result.name == site.name and result.last_id == site.last_id }

  // No master comes or goes.
  claim if succeeds {
    every other: MasterId { result.has(:master(other)) == site.has(:master(other)) }
  }

  // If it can be previewed, it goes through just when the list is complete.
  claim if preview(site, id) is some(next) and next.library.shelf() returns shelf {
    succeeds == every orphan: Orphan { listed.has(orphan) or not is_orphan(orphan, next, shelf) }
  }

  if site.library.find(id) is none { fail NoSuchMaster {} }
  next = preview(site, id) else fail WouldContainItself {}
  shelf = next.library.shelf()
  Site {
    ..next,
    pages: tidy_pages(next.pages, shelf, listed),
    library: tidy_masters(next.library, shelf, listed),
    drafts: tidy_drafts(next.drafts, shelf, listed),
  }
}

fn tidy_pages(pages: [WebPage], shelf: Shelf, listed: [Orphan]) -> List<WebPage> {
  claim if succeeds { pages_are_kept(pages, result, shelf, listed) }
  claim succeeds == every page in pages { lists_all(listed, page.blocks, :page(page.id), shelf) }

  var tidied = List<WebPage>()
  for page in pages {
    tidied.push(WebPage {
      ..page,
      blocks: orphans.discard(page.blocks, :page(page.id), shelf, listed),
    })
  }

  tidied
}

fn tidy_masters(before: Library, shelf: Shelf, listed: [Orphan]) -> Library {
  claim if succeeds { masters_are_kept(before, result, shelf, listed) }
  claim succeeds == every master in before.masters {
    lists_all(listed, master.blocks, :master(master.id), shelf)
  }

  var tidied = List<Master>()
  for master in before.masters {
    kept = orphans.discard(master.blocks, :master(master.id), shelf, listed)
    tidied.push(Master { ..master, blocks: kept })
  }

  Library.of(tidied) else panic("discarding overrides makes no loop")
}

fn tidy_drafts(drafts: [Draft], shelf: Shelf, listed: [Orphan]) -> List<Draft> {
  claim if succeeds { drafts_are_kept(drafts, result, shelf, listed) }
  claim succeeds == every draft in drafts {
    lists_all(listed, draft.blocks, :master(draft.master), shelf)
  }

  var tidied = List<Draft>()
  for draft in drafts {
    kept = orphans.discard(draft.blocks, :master(draft.master), shelf, listed)
    tidied.push(Draft { ..draft, blocks: kept })
  }

  tidied
}

spec fn pages_are_kept(
  before: [WebPage],
  after: [WebPage],
  shelf: Shelf,
  listed: [Orphan],
) -> Bool {
  after.size == before.size and every at, page in before {
    identical(after[at], WebPage { ..page, blocks: after[at].blocks })
      and loses_only_listed(page.blocks, after[at].blocks, :page(page.id), shelf, listed)
  }
}

spec fn masters_are_kept(before: Library, after: Library, shelf: Shelf, listed: [Orphan]) -> Bool {
  (every was in before.masters {
    any now in after.masters { master_is_kept(was, now, shelf, listed) }
  })
    and every now in after.masters {
      any was in before.masters { master_is_kept(was, now, shelf, listed) }
    }
}

spec fn master_is_kept(was: Master, now: Master, shelf: Shelf, listed: [Orphan]) -> Bool {
  identical(now, Master { ..was, blocks: now.blocks })
    and loses_only_listed(was.blocks, now.blocks, :master(was.id), shelf, listed)
}

spec fn drafts_are_kept(before: [Draft], after: [Draft], shelf: Shelf, listed: [Orphan]) -> Bool {
  after.size == before.size and every at, draft in before {
    after[at].master == draft.master
      and loses_only_listed(draft.blocks, after[at].blocks, :master(draft.master), shelf, listed)
  }
}

// Once it's published, each page shows just what it did in the preview.
pub proof fn pages_show_their_preview(
  next: Site,
  published: Site,
  shelf: Shelf,
  final_shelf: Shelf,
  listed: [Orphan],
) {
  require is_shelf_of(shelf, next.library) and is_shelf_of(final_shelf, published.library)
  require pages_are_kept(next.pages, published.pages, shelf, listed)
  require masters_are_kept(next.library, published.library, shelf, listed)

  claim every at, page in next.pages {
    sights(published.pages[at].blocks, final_shelf) == sights(page.blocks, shelf)
  }

  masters_show_their_preview(next.library, published.library, shelf, final_shelf, listed)
  prove every at, page in next.pages {
    sights(published.pages[at].blocks, final_shelf) == sights(page.blocks, shelf)
  } by {
    blocks.agreeing_shelves_show_the_same(published.pages[at].blocks, shelf, final_shelf)
    orphans.discarding_is_unseen(
      page.blocks,
      published.pages[at].blocks,
      :page(page.id),
      shelf,
      listed,
    )
  }
}

proof fn masters_show_their_preview(
  before: Library,
  after: Library,
  shelf: Shelf,
  final_shelf: Shelf,
  listed: [Orphan],
) {
  require is_shelf_of(shelf, before) and is_shelf_of(final_shelf, after)
  require masters_are_kept(before, after, shelf, listed)

  claim every id: MasterId { agree_on(shelf, final_shelf, id) }

  prove every now in after.masters { is_current(shelf, now) } by {
    prove every was in before.masters {
      if master_is_kept(was, now, shelf, listed) { is_current(shelf, now) }
    } by {
      orphans.discarding_is_unseen(was.blocks, now.blocks, :master(was.id), shelf, listed)
    }
  }

  library.untouched_masters_agree(after, after.masters.size, shelf, final_shelf, [])
}
