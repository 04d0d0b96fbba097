// Publishing a draft, with its review checked against what then happens. This works from what's
// stored and shown, and shares no code with the search for orphans or for affected pages.
import json
import ../blocks { Block, Id, MasterId, Piece, Shelf, render }
import ../changes
import ../content { Content, Patch }
import ../impact { Impact }
import ../orphans { Orphan }
import ../outlines
import ../publishing
import ../visibility { shown }
import ../website { Place, Site }
import ./edits { pieces_at }
import ./model

// Returns the orphans that were discarded. It's none if the draft would contain itself.
pub fn publish(edit site: Site, id: MasterId) -> List<Orphan>? {
  is_loop = contains(site, site.blocks_at(:master(id)), id)
  review = impact.of_draft(site, id) else {
    expect is_loop
    expect publishing.publish(site, id, []) fails publishing.WouldContainItself {}
    return none
  }

  expect not is_loop
  published = publishing.publish(site, id, review.orphaned)
  expect published.library.shelf()[id] == pieces_at(site, :master(id))
  check_pages(review, site, published, id)
  check_orphans(review.orphaned, site, published, id)
  for place in edits.places(published) { edits.expect_as_modeled(published, place) }
  site = published
  review.orphaned
}

fn contains(site: Site, outline: [Block], id: MasterId) -> Bool {
  outline
    .filter_map(block => block.master())
    .any(inner => inner == id or contains(site, published_blocks(site, inner), id))
}

fn published_blocks(site: Site, id: MasterId) -> [Block] {
  (site.library.find(id) else panic("each copy has a master")).blocks
}

fn check_pages(review: Impact, site: Site, published: Site, id: MasterId) {
  (old_shelf, new_shelf) = (site.library.shelf(), published.library.shelf())
  var changed = List<(Text, List<Piece>, List<Piece>)>()
  for at, page in site.pages {
    (before, after) =
      (shown(render(page.blocks, old_shelf)), shown(render(published.pages[at].blocks, new_shelf)))
    if before != after { changed.push((page.title, before, after)) }
  }

  expect review.changed_pages().map(page => (page.title, page.before, page.after)) == changed
  expect review.pages.map(page => page.id)
    == site.pages.filter(page => contains(site, page.blocks, id)).map(page => page.id)

  reached = site.library.masters.filter(
    it => it.id != id and shown(old_shelf[it.id]) != shown(new_shelf[it.id])
  )
  expect review.masters == reached.map(master => master.name).sorted()

  for page in review.pages {
    expect page.differences.is_empty() == (page.before == page.after)
    check_marks(page.before, page.after, page.differences, :removed)
    check_marks(page.after, page.before, page.differences, :added)
  }
}

// Each piece that differs is marked, and is in the excerpt that the review opens with.
fn check_marks(
  side: [Piece],
  other: [Piece],
  marks: Map<Id, changes.Change>,
  alone: changes.Change,
) {
  excerpt = changes.excerpt(side, other, marks)
  for piece in side {
    mark = marks.get(piece.id)
    match other.first_where(it => it.id == piece.id) {
      none => expect mark == alone
      some(twin) if twin.content != piece.content => expect mark is some(:changed)
      some(_) => expect mark is none | some(:moved)
    }

    expect mark is none or excerpt.has(piece)
  }
}

fn check_orphans(listed: [Orphan], site: Site, published: Site, id: MasterId) {
  // Each addition is kept, with its place and its order, or is listed.
  shelf = published.library.shelf()
  var stranded = List<Orphan>(), surviving = List<Outline>()
  for (place, outline) in outlines(site, id) {
    surviving.push((place, sift(outline, none, place, shelf, edit stranded)))
  }

  expect skeletons(outlines(published, id)) == skeletons(surviving)
  expect listed.filter(it => it.lost is :addition(_, _)).size == stranded.size
  expect stranded.all(orphan => listed.has(orphan))

  // Each other override is either kept or listed, just once, unless it goes with a listed addition.
  // None appears from nowhere.
  (before, after) = (overrides(outlines(site, id)), overrides(outlines(published, id)))
  outside = overrides(surviving)
  along = before.filter(it => not outside.has(it) and not listed.has(it))
  expect before.all(it => along.has(it) or after.has(it) != listed.has(it))
  expect after.size + listed.size - stranded.size + along.size == before.size

  for kept in after {
    expect shelf[kept.master].any(piece => piece.id == kept.target)
  }

  for at, orphan in listed {
    expect is_removed(site, orphan.master, orphan.target, id)
    expect publishing.publish(site, id, listed[..at] + listed[at + 1..]) fails orphans.Unlisted {}
  }
}

type Outline = (Place, List<Block>)

// The master that's published counts as its draft.
fn outlines(site: Site, publishing_id: MasterId) -> List<Outline> {
  site.pages.map(page => (Place.page(page.id), page.blocks))
    + site.drafts.map(draft => (Place.master(draft.master), draft.blocks))
    + site.library.masters
      .filter(it => it.id != publishing_id or not site.has_draft(it.id))
      .map(it => (Place.master(it.id), it.blocks))
}

fn skeletons(all: [Outline]) -> List<Text> {
  all
    .map(((place, outline)) => {
      name = match place {
        :page(id) | :master(id) => id
      }

      "{name}: {json.encode(outline.map(it => Block { ..it, body: :own(Content { kind: :divider }) }))}"
    })
    .sorted()
}

// Leaves out the additions whose layout blocks aren't on the shelf, and writes them as they would
// be listed.
fn sift(
  outline: [Block],
  host: Block?,
  place: Place,
  shelf: Shelf,
  edit stranded: List<Orphan>,
) -> List<Block> {
  var kept = List<Block>()
  for family in model.families(outline) {
    inside = sift(family[1..], family[0], place, shelf, edit stranded)
    if family[0].seat?.holder is some(target)
        and host is some(around)
        and around.master() is some(master)
        and not shelf[master].any(piece => piece.id == target) {
      lost = orphans.Lost.addition(family[0].id, family.map(block => block.gist()))
      orphan = Orphan { place, copy_id: around.id, master, target, lost }
      if not stranded.has(orphan) { stranded.push(orphan) }
    } else {
      kept.append(family[..1] + inside)
    }
  }

  kept
}

// Every override of a field, written as it would be listed.
fn overrides(everywhere: [Outline]) -> List<Orphan> {
  var found = List<Orphan>()
  for (place, outline) in everywhere {
    for block in outline {
      :instance(instance) = block.body else continue
      for target, all in instance.overrides {
        for patch in [
          Patch { words: all.words },
          Patch { ink: all.ink },
          Patch { fill: all.fill },
          Patch { link: all.link },
          Patch { is_hidden: all.is_hidden },
        ] {
          if patch.is_empty() { continue }
          orphan = Orphan {
            place,
            copy_id: block.id,
            master: instance.master,
            target,
            lost: :setting(patch),
          }

          if not found.has(orphan) { found.push(orphan) }
        }
      }
    }
  }

  found
}

// Follows a piece of `master` inward. It has to come from `drafted`, and be missing from its draft.
// Or it's in an addition, whose layout block is followed inward in the same way.
fn is_removed(site: Site, master: MasterId, target: Id, drafted: MasterId) -> Bool {
  shelf = site.library.shelf()
  if master == drafted {
    return shelf[master].any(it => it.id == target)
      and not pieces_at(site, :master(drafted)).any(it => it.id == target)
  }

  outline = published_blocks(site, master)
  var at =
    outline.find_where(block => block.render(shelf).any(it => it.id == target)) else return false
  if outline[at].master() is some(inner)
      and outline[at].render(shelf).find_where(piece => piece.id == target) is some(number)
      and is_removed(site, inner, shelf[inner][number].id, drafted) {
    return true
  }

  while outlines.parent_of(outline, at) is some(parent) {
    if outline[at].seat?.holder is some(holder)
        and outline[parent].master() is some(host)
        and is_removed(site, host, holder, drafted) {
      return true
    }

    at = parent
  }

  false
}
