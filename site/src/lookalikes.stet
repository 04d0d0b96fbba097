// Finding hand-built blocks that could become copies of a master.
import ./blocks { Block, Id, MasterId, Piece, Shelf, pieces_of, render }
import ./content { Content, Field, Patch }
import ./copies
import ./library { Master }
import ./links
import ./outline { Span }
import ./website { PageId, Place, Site, differs_only_in_blocks, shows_the_same }

// A shape with this many blocks is unlikely to be a coincidence, whatever its words and colors.
const distinctive_size = 4

// `pieces` is what the span shows, and `differences` counts the overrides that adopting it makes.
pub data Match { span: Span, master: MasterId, pieces: List<Piece>, differences: Int }

pub data Lookalike { page: PageId, first: Id, found: Match }

// The site's lookalikes, apart from those that someone chose to leave alone.
pub fn find(site: Site) -> List<Lookalike> {
  shelf = site.library.shelf()
  var all = List<Lookalike>()
  for page in site.pages {
    for found in matches_in(page.blocks, site.library.masters, shelf) {
      first = page.blocks[found.span.start].id
      if not page.left_alone.has(first) { all.push(Lookalike { page: page.id, first, found }) }
    }
  }

  all
}

// Detaches a copy, and keeps Adopt all from linking it again, or anything that was inside it.
pub fn detach_and_leave_alone(edit site: Site, place: Place, at: Size) {
  following = site.blocks_at(place).size - outline.span_of(site.blocks_at(place), at).end
  site.detach(place, at)

  :page(id) = place else return
  edit page = site.page(id) else return
  freed = page.blocks[at..page.blocks.size - following].map(block => block.id)
  page.left_alone.append(freed.filter(first => not page.left_alone.has(first)))
}

// Adopts some of what `find` returned for this very site.
pub fn adopt(edit site: Site, chosen: [Lookalike]) {
  claim every place: Place { shows_the_same(old site, site, place) }
  claim differs_only_in_blocks(old site, site)
  claim every place: Place {
    is_chosen(chosen, place) or identical(site.blocks_at(place), (old site).blocks_at(place))
  }

  // Going backward keeps the positions of the earlier ones right.
  for lookalike in reverse chosen {
    _ = site.adopt(:page(lookalike.page), lookalike.found.span, lookalike.found.master)
  }
}

spec fn is_chosen(chosen: [Lookalike], place: Place) -> Bool {
  any lookalike in chosen { place == :page(lookalike.page) }
}

// The matches that could be adopted in a page or in a master's draft.
pub fn matches_at(site: Site, place: Place, shelf: Shelf) -> List<Match> {
  // A master's match with itself would win over all the others, so it's left out first.
  allowed = site.library.masters.filter(master => site.can_hold(place, master.id))
  matches_in(site.blocks_at(place), allowed, shelf)
}

// The matches in reading order. Where two overlap, the larger wins, and then the closer.
pub fn matches_in(built: [Block], masters: [Master], shelf: Shelf) -> List<Match> {
  candidates = masters.flat_map(master => matches_of(master, built, shelf))
  var chosen = List<Match>()
  for candidate in candidates.sorted_by(it => (-it.pieces.size, it.differences, it.master)) {
    if not chosen.any(other => other.span.overlaps(candidate.span)) { chosen.push(candidate) }
  }

  chosen.sorted_by(it => it.span.start)
}

fn matches_of(master: Master, built: [Block], shelf: Shelf) -> List<Match> {
  model = pieces_of(shelf, master.id)
  starts = links.piece_starts(built, shelf)
  var matches = List<Match>()
  for start in 0..built.size {
    end = starts.find(starts[start] + model.size) else continue
    if end <= start { continue }
    span = Span { start, end }
    if outline.span_between(built, start, end - 1) != span { continue }
    if not keeps_links(built[start..end], master, shelf) { continue }
    pieces = render(built[start..end], shelf)
    if not copies.have_same_shape(pieces, model) { continue }

    (same, differences) = compare(pieces, model)
    if model.size >= distinctive_size or same >= max(differences, 1) {
      matches.push(Match { span, master: master.id, pieces, differences })
    }
  }

  matches
}

// Adopting mustn't cut a copy off from its master, so the new master has to nest the same one in
// the same place. A copy by itself isn't hand-built.
fn keeps_links(built: [Block], master: Master, shelf: Shelf) -> Bool {
  if built is [only] and only.master() is not none { return false }
  links.are_kept(built, master.blocks, shelf)
}

// Counts the settings that the two share, and those that differ. Two blanks count as neither.
fn compare(pieces: [Piece], model: [Piece]) -> (Int, Int) {
  var same = 0, differences = 0
  for at, piece in model {
    changed = Patch.between(piece.content, pieces[at].content).fields()
    settings = Patch.between(Content { kind: piece.content.kind }, piece.content).fields()
    same += settings.count(field => not changed.has(field))
    differences += changed.size
  }

  (same, differences)
}
