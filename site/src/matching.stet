// Finding runs of hand-built blocks that have the shape of a master.
import ./blocks { Block, MasterId, Piece, Shelf, pieces_of, render }
import ./content { Content, Patch }
import ./copies
import ./library { Master }
import ./nested_copies
import ./outlines { Span }
import ./visibility
import ./website { Place, Site }

// A shape with this many blocks is unlikely to be a coincidence, whatever its words and colors.
const distinctive_size = 4

// `pieces` is what the span shows, and `differences` counts the overrides that adopting it makes.
pub data Match { span: Span, master: MasterId, pieces: List<Piece>, differences: Int }

// The matches that could be adopted in a page or in a master's draft.
pub fn matches_at(site: Site, place: Place, shelf: Shelf) -> List<Match> {
  // A master's match with itself would win over all the others, so it's left out first.
  allowed = site.library.masters.filter(master => site.can_hold(place, master.id))
  matches_in(site.blocks_at(place), allowed, shelf)
}

// The matches in reading order, whether or not they're left alone.
pub fn matches_in(outline: [Block], masters: [Master], shelf: Shelf) -> List<Match> {
  choose(candidates_in(outline, masters, shelf))
}

// Every match, including those that overlap.
pub fn candidates_in(outline: [Block], masters: [Master], shelf: Shelf) -> List<Match> {
  (starts, searched) = (shown_starts(outline, shelf), are_searched(outline))
  masters.flat_map(master => matches_of(master, outline, starts, searched, shelf))
}

// Where two overlap, the larger wins, and then the closer.
pub fn rank(candidates: [Match]) -> List<Match> {
  candidates.sorted_by(it => (-it.pieces.size, it.differences, it.master))
}

// The winners, in reading order.
pub fn choose(candidates: [Match]) -> List<Match> {
  claim every found in result { candidates.has(found) }

  var chosen = List<Match>()
  for candidate in rank(candidates) {
    if not chosen.any(other => other.span.overlaps(candidate.span)) { chosen.push(candidate) }
  }

  chosen.sorted_by(it => it.span.start)
}

// Where each block's shown pieces begin, and then where the last one's end. That only holds along a
// run of blocks that are searched.
fn shown_starts(outline: [Block], shelf: Shelf) -> List<Int> {
  var starts: List<Int> = [0]
  for at, block in outline {
    size = block.master().map(id => visibility.shown_positions(pieces_of(shelf, id)).size) else 1
    starts.push(starts[at] + size)
  }

  starts
}

// Additions and hidden blocks aren't, nor what they hold, nor a copy that hides or shows a block.
fn are_searched(outline: [Block]) -> List<Bool> {
  var searched = List.filled(outline.size, true)
  for at, block in outline {
    is_left_out = match block.body {
      :own(content) => content.is_hidden
      :instance(instance) => instance.overrides.any((_, patch) => patch.is_hidden is not none)
    }

    if is_left_out or block.veils > 0 or block.seat is not none {
      for inside in at..outlines.span_of(outline, at).end { searched[inside] = false }
    }
  }

  searched
}

fn matches_of(
  master: Master,
  outline: [Block],
  starts: [Int],
  searched: [Bool],
  shelf: Shelf,
) -> List<Match> {
  model = visibility.shown(pieces_of(shelf, master.id))
  var matches = List<Match>()
  for start in 0..outline.size {
    end = starts.find(starts[start] + model.size) else continue
    if end <= start { continue }

    // The span may go on to cover copies that show nothing.
    span = outlines.span_between(outline, start, end - 1)
    if span.start != start or starts[span.end] != starts[end] { continue }
    if searched[start..span.end].has(false) { continue }

    // A copy by itself isn't hand-built.
    run = outline[start..span.end]
    if run is [only] and only.master() is not none { continue }
    pieces = visibility.shown(render(run, shelf))
    if not copies.have_same_shape(pieces, model) { continue }

    // Adopting mustn't cut a copy off from its master, so the new master has to nest the same one
    // in the same place.
    if not nested_copies.are_kept(run, master.blocks, shelf) { continue }

    (same, seen) = compare(pieces, model)
    if model.size < distinctive_size and same < max(seen, 1) { continue }

    // A nested copy's hidden pieces can differ too.
    whole = pieces_of(shelf, master.id)
    differences = if whole.size == model.size {
      seen
    } else {
      compare(copies.counterparts(run, master, "", shelf) else panic("it has the shape"), whole).1
    }

    matches.push(Match { span, master: master.id, pieces, differences })
  }

  matches
}

// Counts the settings that the two share, and those that differ. Two blanks count as neither.
fn compare(pieces: [Piece], model: [Piece]) -> (Int, Int) {
  var same = 0, differences = 0
  for at, piece in model {
    changed = Patch.between(piece.content, pieces[at].content).fields()
    settings = Patch.between(Content { kind: piece.content.kind }, piece.content).fields()
    same += settings.count(field => not changed.has(field))
    differences += changed.size
  }

  (same, differences)
}
