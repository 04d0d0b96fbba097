// Finding hand-built blocks that could become copies of a master.
import ./blocks { Block, Id, MasterId, Piece, Shelf, pieces_of, render, sights }
import ./content { Content, Field, Patch }
import ./copies
import ./library { Master }
import ./nested_copies
import ./outlines { Span }
import ./visibility
import ./website { PageId, Place, Site, differs_only_in_blocks, looks_the_same }

// A shape with this many blocks is unlikely to be a coincidence, whatever its words and colors.
const distinctive_size = 4

// `pieces` is what the span shows, and `differences` counts the overrides that adopting it makes.
pub data Match { span: Span, master: MasterId, pieces: List<Piece>, differences: Int }

pub data Lookalike { page: PageId, first: Id, found: Match }

// The site's lookalikes. Those that are left alone are dropped before the larger ones win, so that
// they don't stand in the way of any others.
pub fn find(site: Site) -> List<Lookalike> {
  claim every listed in result {
    any page in site.pages {
      page.id == listed.page and spares(page.blocks, listed.found.span)
    }
  }

  shelf = site.library.shelf()
  var all = List<Lookalike>()
  for page in site.pages {
    candidates = candidates_in(page.blocks, site.library.masters, shelf)
    for found in choose(candidates.filter(it => not is_left_alone(page.blocks, it.span))) {
      all.push(Lookalike { page: page.id, first: page.blocks[found.span.start].id, found })
    }
  }

  all
}

// How many lookalikes would join the list if nothing were left alone.
pub fn count_left_alone(site: Site) -> Int {
  shelf = site.library.shelf()
  site.pages.filter(page => page.blocks.any(block => block.is_left_alone)).sum(page => {
    matches_in(page.blocks, site.library.masters, shelf)
      .count(it => is_left_alone(page.blocks, it.span))
  })
}

// Whether the span has a block that's left alone, or is inside one.
fn is_left_alone(outline: [Block], span: Span) -> Bool {
  require span.start < span.end
  claim result or spares(outline, span)

  if outline[span.start..span.end].any(block => block.is_left_alone) { return true }
  var depth = outline[span.start].depth
  for at in reverse 0..span.start {
    invariant any inner in at..=span.start { outline[inner].depth == depth }

    if outline[at].depth >= depth { continue }
    if outline[at].is_left_alone { return true }
    depth = outline[at].depth
  }

  false
}

spec fn spares(outline: [Block], span: Span) -> Bool {
  every at, block in outline {
    not (block.is_left_alone
      and (span.start <= at < span.end or outlines.covers(outline, at, span.start)))
  }
}

pub fn leave_alone(edit site: Site, id: PageId, span: Span) {
  claim website.differs_only_at(old site, site, :page(id))
  claim website.shows_the_same(old site, site, :page(id))

  var marked: List<Block> = site.blocks_at(:page(id))
  spec before = marked
  mark(edit marked, span)
  prove every shelf: Shelf { sights(marked, shelf) == sights(before, shelf) } by {
    blocks.alike_outlines_show_the_same(marked, shelf, before, shelf)
  }

  site.set_blocks(:page(id), marked)
}

fn mark(edit outline: List<Block>, span: Span) {
  claim outline.size == (old outline).size and every at, was in old outline {
    identical(outline[at], Block { ..was, is_left_alone: was.is_left_alone or span.has(at) })
  }

  for at in span.start..span.end { outline[at].is_left_alone = true }
}

// Nothing is left alone any more.
pub fn reconsider(edit site: Site) {
  claim every page in site.pages { page.blocks.all(block => not block.is_left_alone) }

  site.times_reconsidered += 1
  for edit page in site.pages {
    for edit block in page.blocks { block.is_left_alone = false }
  }
}

// Earlier versions listed each detached block, and just the first of a lookalike that was left
// alone.
pub fn mark_listed(take site: Site) -> Site {
  for edit page in site.pages {
    if page.left_alone.is_empty() { continue }
    ranked = rank(candidates_in(page.blocks, site.library.masters, site.library.shelf()))
    for id in replace(edit page.left_alone, []) {
      at = outlines.position(page.blocks, id) else continue
      span =
        ranked.first_where(it => it.span.start == at)?.span else outlines.span_of(page.blocks, at)
      mark(edit page.blocks, span)
    }
  }

  site
}

// Detaches a copy, and keeps Adopt all from linking it again, or anything that was inside it.
pub fn detach_and_leave_alone(edit site: Site, place: Place, at: Size) {
  claim if place is :page(_) or (old site).has(place) {
    website.shows_the_same(old site, site, place)
  }

  claim every other: Place {
    other == place or identical(site.blocks_at(other), (old site).blocks_at(other))
  }

  claim site.pages.map(page => (page.title, page.file))
    == (old site).pages.map(page => (page.title, page.file))

  following = site.blocks_at(place).size - outlines.span_of(site.blocks_at(place), at).end
  site.detach(place, at)

  :page(id) = place else return
  leave_alone(edit site, id, Span { start: at, end: site.blocks_at(place).size - following })
}

// Adopts some of what `find` returned for this very site.
pub fn adopt(edit site: Site, chosen: [Lookalike]) {
  claim every place: Place { looks_the_same(old site, site, place) }
  claim differs_only_in_blocks(old site, site)
  claim every place: Place {
    is_chosen(chosen, place) or identical(site.blocks_at(place), (old site).blocks_at(place))
  }

  // Going backward keeps the positions of the earlier ones right.
  for lookalike in reverse chosen {
    _ = site.adopt(:page(lookalike.page), lookalike.found.span, lookalike.found.master)
  }
}

spec fn is_chosen(chosen: [Lookalike], place: Place) -> Bool {
  any lookalike in chosen { place == :page(lookalike.page) }
}

// The matches that could be adopted in a page or in a master's draft.
pub fn matches_at(site: Site, place: Place, shelf: Shelf) -> List<Match> {
  // A master's match with itself would win over all the others, so it's left out first.
  allowed = site.library.masters.filter(master => site.can_hold(place, master.id))
  matches_in(site.blocks_at(place), allowed, shelf)
}

// The matches in reading order, whether or not they're left alone.
pub fn matches_in(outline: [Block], masters: [Master], shelf: Shelf) -> List<Match> {
  choose(candidates_in(outline, masters, shelf))
}

fn candidates_in(outline: [Block], masters: [Master], shelf: Shelf) -> List<Match> {
  (starts, searched) = (shown_starts(outline, shelf), are_searched(outline))
  masters.flat_map(master => matches_of(master, outline, starts, searched, shelf))
}

// Where two overlap, the larger wins, and then the closer.
fn rank(candidates: [Match]) -> List<Match> {
  candidates.sorted_by(it => (-it.pieces.size, it.differences, it.master))
}

fn choose(candidates: [Match]) -> List<Match> {
  claim every found in result { candidates.has(found) }

  var chosen = List<Match>()
  for candidate in rank(candidates) {
    if not chosen.any(other => other.span.overlaps(candidate.span)) { chosen.push(candidate) }
  }

  chosen.sorted_by(it => it.span.start)
}

// Where each block's shown pieces begin, and then where the last one's end. That only holds along a
// run of blocks that are searched.
fn shown_starts(outline: [Block], shelf: Shelf) -> List<Int> {
  var starts: List<Int> = [0]
  for at, block in outline {
    size = block.master().map(id => visibility.shown_positions(pieces_of(shelf, id)).size) else 1
    starts.push(starts[at] + size)
  }

  starts
}

// Additions and hidden blocks aren't, nor what they hold, nor a copy that hides or shows a block.
fn are_searched(outline: [Block]) -> List<Bool> {
  var searched = List.filled(outline.size, true)
  for at, block in outline {
    is_left_out = match block.body {
      :own(content) => content.is_hidden
      :instance(instance) => instance.overrides.any((_, patch) => patch.is_hidden is not none)
    }

    if is_left_out or block.veils > 0 or block.seat is not none {
      for inside in at..outlines.span_of(outline, at).end { searched[inside] = false }
    }
  }

  searched
}

fn matches_of(
  master: Master,
  outline: [Block],
  starts: [Int],
  searched: [Bool],
  shelf: Shelf,
) -> List<Match> {
  model = visibility.shown(pieces_of(shelf, master.id))
  var matches = List<Match>()
  for start in 0..outline.size {
    end = starts.find(starts[start] + model.size) else continue
    if end <= start { continue }

    // The span may go on to cover copies that show nothing.
    span = outlines.span_between(outline, start, end - 1)
    if span.start != start or starts[span.end] != starts[end] { continue }
    if searched[start..span.end].has(false) { continue }

    // A copy by itself isn't hand-built.
    run = outline[start..span.end]
    if run is [only] and only.master() is not none { continue }
    pieces = visibility.shown(render(run, shelf))
    if not copies.have_same_shape(pieces, model) { continue }

    // Adopting mustn't cut a copy off from its master, so the new master has to nest the same one
    // in the same place.
    if not nested_copies.are_kept(run, master.blocks, shelf) { continue }

    (same, seen) = compare(pieces, model)
    if model.size < distinctive_size and same < max(seen, 1) { continue }

    // A nested copy's hidden pieces can differ too.
    whole = pieces_of(shelf, master.id)
    differences = if whole.size == model.size {
      seen
    } else {
      compare(copies.counterparts(run, master, "", shelf) else panic("it has the shape"), whole).1
    }

    matches.push(Match { span, master: master.id, pieces, differences })
  }

  matches
}

// Counts the settings that the two share, and those that differ. Two blanks count as neither.
fn compare(pieces: [Piece], model: [Piece]) -> (Int, Int) {
  var same = 0, differences = 0
  for at, piece in model {
    changed = Patch.between(piece.content, pieces[at].content).fields()
    settings = Patch.between(Content { kind: piece.content.kind }, piece.content).fields()
    same += settings.count(field => not changed.has(field))
    differences += changed.size
  }

  (same, differences)
}
