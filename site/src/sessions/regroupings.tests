// Detaching, making a master and adopting. Each takes effect, and changes nothing that's shown.
import ../blocks { Block, MasterId, Shelf, render }
import ../content { Content }
import ../helpers { any_stamp, own }
import ../library { Library, Master }
import ../matching
import ../outlines { Span }
import ../visibility
import ../website { Place, Site }
import ./edits { Step, contents, layers_at, masters_of, pieces_at, select }

pub fn detach(edit site: Site, place: Place, step: Step) {
  before = copy site
  outline = before.blocks_at(place)
  at = step.one % outline.size
  master = before.library.find(outline[at].master() else return) else panic("it has a master")
  site.detach_and_leave_alone(place, at)

  // The master's blocks and the copy's additions take its place, and nested copies stay linked.
  span = outlines.span_of(outline, at)
  freed = master.blocks + outline[at + 1..span.end]
  placed = masters_of(site.blocks_at(place)[at..at + freed.size])
  expect_replaced(outline, site.blocks_at(place), span, placed)
  if freed.all(block => block.seat is none) {
    expect placed == masters_of(freed)
  } else {
    // Additions go among the master's blocks, in the order that's shown.
    expect placed.sorted_by(id => id else 0) == masters_of(freed).sorted_by(id => id else 0)
  }

  expect pieces_at(site, place) == pieces_at(before, place)

  // A veil in the master is given up if the copy showed part of what it hid.
  late: LateBlock = if holds_veiled_copy(master) { :may_be_shown } else { :is_the_same }
  expect_same_later(before, site, place, late, unlinked: master.id)
}

pub fn make_master(edit site: Site, place: Place, step: Step) {
  before = copy site
  outline = before.blocks_at(place)
  (one, other) = (outline[step.one % outline.size], outline[step.other % outline.size])
  span = select(layers_at(site, place), one.id, other.id)
  made = site.make_master(place, span, "New {site.last_id}", any_stamp)

  expect_replaced(outline, site.blocks_at(place), span, [made])
  expect pieces_at(site, place) == pieces_at(before, place)
  expect_same_later(before, site, place, :is_the_same)
}

pub fn adoptable(site: Site, place: Place) -> List<matching.Match> {
  matching.matches_at(site, place, site.library.shelf())
}

pub fn adopt(edit site: Site, place: Place, step: Step) {
  (before, offered) = (copy site, adoptable(site, place))
  if offered.is_empty() { return }
  chosen = offered[step.other % offered.size]
  _ = site.adopt(place, chosen.span, chosen.master)
  expect_replaced(before.blocks_at(place), site.blocks_at(place), chosen.span, [chosen.master])

  // It may bring in blocks that the master hides.
  (was, now) = (pieces_at(before, place), pieces_at(site, place))
  expect visibility.shown(now) == visibility.shown(was)
  if now.any(piece => piece.content.is_hidden) {
    known = contents(was)
    expect contents(now.filter(piece => known.has(piece.id))) == known
  } else {
    expect now == was
  }

  // It brings the master's veils too.
  master = before.library.find(chosen.master) else panic("a match has a master")
  late: LateBlock = if holds_veiled_copy(master) { :may_be_hidden } else { :is_the_same }
  expect_same_later(before, site, place, late)
}

fn expect_replaced(before: [Block], after: [Block], span: Span, masters: [MasterId?]) {
  expect after[..span.start] + after[span.start + masters.size..]
    == before[..span.start] + before[span.end..]
  expect masters_of(after[span.start..span.start + masters.size]) == masters
}

// How a block that a nested master gains later compares with what it would have been. A veil covers
// such blocks too, so gaining or losing one can hide or show them.
type LateBlock = is_the_same | may_be_hidden | may_be_shown

fn holds_veiled_copy(master: Master) -> Bool {
  master.blocks.any(block => block.veils > 0 and block.master() is not none)
}

// Once each master that's still linked has gained a block, the outline shows what it would have.
fn expect_same_later(
  before: Site,
  after: Site,
  place: Place,
  late: LateBlock,
  unlinked: MasterId? = none,
) {
  (known, grown) = (contents(pieces_at(before, place)), grow_masters(after.library, unlinked))
  later = contents(render(after.blocks_at(place), grown))
  for piece in render(before.blocks_at(place), grown) {
    now = later.get(piece.id) else panic("it has lost its id")
    allowed: LateBlock = if known.has(piece.id) { :is_the_same } else { late }
    expect now == piece.content or match allowed {
      :is_the_same => false
      :may_be_hidden => now == Content { ..piece.content, is_hidden: true }
      :may_be_shown => now == Content { ..piece.content, is_hidden: false }
    }
  }
}

fn grow_masters(published: Library, except: MasterId?) -> Shelf {
  grown = published.masters.map(master => {
    if master.id == except { return master }
    Master { ..master, blocks: master.blocks + [own("late", 0, :caption, "{master.id}")] }
  })

  (Library.of(grown) else panic("a caption makes no loop")).shelf()
}
