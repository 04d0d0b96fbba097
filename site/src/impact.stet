// What publishing a master's draft would do, for someone to look over first.
import ./blocks { Block, Id, MasterId, Piece, pieces_of, render }
import ./changes { Change }
import ./orphans { Orphan }
import ./outline
import ./publishing
import ./website { PageId, Site }

pub data PageImpact {
  key id: PageId,
  title: Text,
  before: List<Piece>,
  after: List<Piece>,
  differences: Map<Id, Change>,
  // The position in `after` of the first section that shows the master.
  first_use: Size,
}

// `pages` has all that show the master, even those whose overrides hide the change.
pub data Impact { pages: List<PageImpact>, masters: List<Text>, orphaned: List<Orphan> }

// It's none if the draft can't be published, because the master would contain itself.
pub fn of_draft(site: Site, id: MasterId) -> Impact? {
  next = try publishing.preview(site, id)
  (old_shelf, new_shelf) = (site.library.shelf(), next.library.shelf())
  holders = site.library.holders_of(id)

  pages = site.pages_showing(id).map(page => {
    (before, after) = (render(page.blocks, old_shelf), render(page.blocks, new_shelf))
    differences = changes.compare(before, after)
    first_use = render(sections_above(page.blocks, holders), new_shelf).size
    PageImpact { id: page.id, title: page.title, before, after, differences, first_use }
  })

  reached = holders.filter(
    other => other != id and pieces_of(old_shelf, other) != pieces_of(new_shelf, other)
  )
  masters = reached.map(other => site.library.name_of(other)).sorted()
  Impact { pages, masters, orphaned: orphans.find(next) }
}

fn sections_above(built: [Block], holders: [MasterId]) -> [Block] {
  first = built.find_where(block => block.master() is some(id) and holders.has(id)) else return []
  built[..(built[..=first].find_last_where(block => block.depth == 0) else 0)]
}

pub fn Impact.changed_pages(self) -> List<PageImpact> {
  @pages.filter(page => not page.differences.is_empty())
}

pub fn count_overrides(orphaned: [Orphan]) -> Int {
  orphaned.sum(orphan => orphan.patch.fields().size)
}

// A way to save the overrides on a piece that a draft removes, by giving them to one that it adds.
pub data Rescue { lost: Piece, heir: Piece, saved: Int }

pub fn rescues(site: Site, id: MasterId) -> List<Rescue> {
  shelf = site.library.shelf()
  drafted = site.blocks_at(:master(id))
  (before, after) = (pieces_of(shelf, id), render(drafted, shelf))
  differences = changes.compare(before, after)
  heirs = after.filter(
    piece => differences.get(piece.id) == Change.added
      and outline.position(drafted, piece.id) is not none
  )

  at_stake = count_orphaned(site, id)
  var found = List<Rescue>()
  for lost in before.filter(piece => differences.get(piece.id) == Change.removed) {
    for heir in heirs.filter(piece => piece.content.kind.role == lost.content.kind.role) {
      saved = at_stake - count_orphaned(hand_over(copy site, id, lost.id, heir.id), id)
      if saved == 0 { break }
      found.push(Rescue { lost, heir, saved })
    }
  }

  found
}

fn count_orphaned(site: Site, id: MasterId) -> Int {
  count_overrides(orphans.find(publishing.preview(site, id) else return 0))
}

// Overrides go by id, so the heir only has to take the id of the piece that was lost.
pub fn hand_over(take site: Site, id: MasterId, lost: Id, heir: Id) -> Site {
  renamed = site.blocks_at(:master(id))
    .map(block => Block { ..block, id: if block.id == heir { lost } else { block.id } })
  site.set_blocks(:master(id), renamed)
  site
}
