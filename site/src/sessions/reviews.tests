// Publishing a draft, with its review checked against what then happens. This works from what's
// stored and shown, and shares no code with the search for orphans or for affected pages.
import ../blocks { Block, Id, MasterId, Piece, render }
import ../changes
import ../content { Patch }
import ../impact { Impact }
import ../orphans { Orphan }
import ../publishing
import ../website { Place, Site }
import ./edits { pieces_at }

// Returns the orphans that were discarded. It's none if the draft would contain itself.
pub fn publish(edit site: Site, id: MasterId) -> List<Orphan>? {
  is_loop = contains(site, site.blocks_at(:master(id)), id)
  review = impact.of_draft(site, id) else {
    expect is_loop
    expect publishing.publish(site, id, []) fails publishing.WouldContainItself {}
    return none
  }

  expect not is_loop
  published = publishing.publish(site, id, review.orphaned)
  expect published.library.shelf()[id] == pieces_at(site, :master(id))
  check_pages(review, site, published, id)
  check_orphans(review.orphaned, site, published, id)
  site = published
  review.orphaned
}

fn contains(site: Site, built: [Block], id: MasterId) -> Bool {
  built
    .filter_map(block => block.master())
    .any(inner => inner == id or contains(site, published_blocks(site, inner), id))
}

fn published_blocks(site: Site, id: MasterId) -> [Block] {
  (site.library.find(id) else panic("each copy has a master")).blocks
}

fn check_pages(review: Impact, site: Site, published: Site, id: MasterId) {
  (old_shelf, new_shelf) = (site.library.shelf(), published.library.shelf())
  var changed = List<(Text, List<Piece>, List<Piece>)>()
  for at, page in site.pages {
    (before, after) =
      (render(page.blocks, old_shelf), render(published.pages[at].blocks, new_shelf))
    if before != after { changed.push((page.title, before, after)) }
  }

  expect review.changed_pages().map(page => (page.title, page.before, page.after)) == changed
  expect review.pages.map(page => page.id)
    == site.pages.filter(page => contains(site, page.blocks, id)).map(page => page.id)

  reached = site.library.masters.filter(it => it.id != id and old_shelf[it.id] != new_shelf[it.id])
  expect review.masters == reached.map(master => master.name).sorted()

  for page in review.pages {
    expect page.differences.is_empty() == (page.before == page.after)
    check_marks(page.before, page.after, page.differences, :removed)
    check_marks(page.after, page.before, page.differences, :added)
  }
}

// Each piece that differs is marked, and is in the excerpt that the review opens with.
fn check_marks(
  side: [Piece],
  other: [Piece],
  marks: Map<Id, changes.Change>,
  alone: changes.Change,
) {
  excerpt = changes.excerpt(side, other, marks)
  for piece in side {
    mark = marks.get(piece.id)
    match other.first_where(it => it.id == piece.id) {
      none => expect mark == alone
      some(twin) if twin.content != piece.content => expect mark is some(:changed)
      some(_) => expect mark is none | some(:moved)
    }

    expect mark is none or excerpt.has(piece)
  }
}

fn check_orphans(listed: [Orphan], site: Site, published: Site, id: MasterId) {
  // Each override is either kept or listed, just once, and none appears from nowhere.
  (before, after) = (overrides(site, id), overrides(published, id))
  expect before.all(it => after.has(it) != listed.has(it))
  expect after.size + listed.size == before.size

  shelf = published.library.shelf()
  for kept in after {
    expect shelf[kept.master].any(piece => piece.id == kept.target)
  }

  for at, orphan in listed {
    expect is_removed(site, orphan.master, orphan.target, id)
    expect publishing.publish(site, id, listed[..at] + listed[at + 1..]) fails orphans.Unlisted {}
  }
}

// Every override, written as it would be listed. The master that's published counts as its draft.
fn overrides(site: Site, publishing_id: MasterId) -> List<Orphan> {
  outlines = site.pages.map(page => (Place.page(page.id), page.blocks))
    + site.drafts.map(draft => (Place.master(draft.master), draft.blocks))
    + site.library.masters
      .filter(it => it.id != publishing_id or not site.has_draft(it.id))
      .map(it => (Place.master(it.id), it.blocks))

  var found = List<Orphan>()
  for (place, built) in outlines {
    for block in built {
      :instance(instance) = block.body else continue
      for target, all in instance.overrides {
        for patch in [
          Patch { words: all.words },
          Patch { ink: all.ink },
          Patch { fill: all.fill },
          Patch { link: all.link },
        ] {
          if patch.is_empty() { continue }
          orphan = Orphan { place, copy_id: block.id, master: instance.master, target, lost: :setting(patch) }
          if not found.has(orphan) { found.push(orphan) }
        }
      }
    }
  }

  found
}

// Follows a piece of `master` inward. It has to come from `drafted`, and be missing from its draft.
fn is_removed(site: Site, master: MasterId, target: Id, drafted: MasterId) -> Bool {
  shelf = site.library.shelf()
  if master == drafted {
    return shelf[master].any(it => it.id == target)
      and not pieces_at(site, :master(drafted)).any(it => it.id == target)
  }

  for block in published_blocks(site, master) {
    at = block.render(shelf).find_where(piece => piece.id == target) else continue
    inner = block.master() else return false
    return is_removed(site, inner, shelf[inner][at].id, drafted)
  }

  false
}
