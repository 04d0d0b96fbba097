// Putting each addition in its place among the pieces of its copy.
import ./blocks {
  Block, Id, Piece, Seat, Shelf, Sight, are_all_alike, block_sights, look, loose_sights, pieces_of,
  sight,
}
import ./content { Content }
import ./outlines

// A row of the layers. Each block has one, and a copy has one more for each of its pieces.
pub data Row {
  id: Id,
  // `level` counts the rows around this one, and `depth` leaves out those of copies.
  level: Int,
  depth: Int,
  // It's none for a copy's own row.
  content: Content?,
  // The position of the block that the row comes from, and the id that its master has for it.
  owner: Size,
  inner: Id?,
  comes_last: Bool,
}

// It's none for a copy's own row.
pub fn Row.piece(self) -> Piece? { Piece { id: @id, depth: @depth, content: try @content } }

pub fn weave(outline: [Block], shelf: Shelf) -> List<Piece> {
  claim result.map(sight) == woven(outline, shelf)

  if outline.all(block => block.seat is none) {
    return outline.flat_map(block => block.render(shelf))
  }

  var pieces = List<Piece>()
  for row in rows(outline, shelf) {
    if row.piece() is some(piece) { pieces.push(piece) }
  }

  pieces
}

// No addition may be stranded.
pub fn rows(outline: [Block], shelf: Shelf) -> List<Row> {
  claim result.map(line) == lines(threads(outline, shelf))

  var listed = List<Row>()
  for owner, block in outline {
    invariant listed.map(line) == lines(threads(outline, shelf)[..owner])

    slot = slot_for(listed, outlines.parent_of(outline, owner), block)
    listed.replace_range(slot.at, slot.at, rows_of(block, owner, slot, shelf))
  }

  listed
}

// Where a block's rows go among those of the blocks before it.
data Slot { at: Size, level: Int, depth: Int, comes_last: Bool = false }

fn slot_for(listed: [Row], parent: Size?, block: Block) -> Slot {
  claim opening(result) == opening_for(listed.map(line), parent, block.depth, block.seat)

  host = parent else return Slot { at: listed.size, level: block.depth, depth: block.depth }
  seat = block.seat else Seat { holder: none }
  holder = row_of(listed, host, seat.holder) else panic("no addition is stranded")
  level = listed[holder].level + 1
  depth = listed[holder].depth + if listed[holder].content is none { 0 } else { 1 }

  // It passes the additions that follow the same piece, so that they keep their order.
  follows = if seat.after is none { holder } else { child_of(listed, holder, host, seat.after) }
  start = (follows else holder) + 1
  passed = listed[start..].find_where(
    row => row.level < level
      or (follows is not none and row.level == level and (row.owner == host or row.comes_last))
  )

  Slot { at: start + (passed else listed.size - start), level, depth, comes_last: follows is none }
}

fn row_of(listed: [Row], owner: Size, inner: Id?) -> Size? {
  claim result == line_of(listed.map(line), owner, inner)

  listed.find_last_where(row => row.owner == owner and row.inner == inner)
}

// It's none unless that piece is directly in `holder`.
fn child_of(listed: [Row], holder: Size, owner: Size, inner: Id?) -> Size? {
  claim result == line_in(listed.map(line), holder, owner, inner)

  at = try row_of(listed, owner, inner)
  if listed[..at].find_last_where(row => row.level < listed[at].level) == holder {
    at
  } else {
    none
  }
}

fn rows_of(block: Block, owner: Size, slot: Slot, shelf: Shelf) -> List<Row> {
  claim result.map(line) == moved(lines_of(block, shelf), owner, opening(slot))

  (level, depth, comes_last) = (slot.level, slot.depth, slot.comes_last)
  first = Row { id: block.id, level, depth, content: none, owner, inner: none, comes_last }
  match block.body {
    :own(content) => [Row { ..first, content: block.render_own(content).content }]
    :instance(instance) => [first] + pieces_of(shelf, instance.master).map(inner => {
      piece = block.render_inner(instance, inner)
      Row {
        id: piece.id,
        level: level + 1 + inner.depth,
        depth: depth + inner.depth,
        content: piece.content,
        owner,
        inner: inner.id,
        comes_last: false,
      }
    })
  }
}

// The rest says what weaving means, for claims. A Line is a Row with no limits on its size, and an
// Opening is such a Slot.
pub spec fn woven(outline: [Block], shelf: Shelf) -> [Sight] {
  if every block in outline { block.seat is none } { return loose_sights(outline, shelf) }
  sights_in(lines(threads(outline, shelf)))
}

spec data Line {
  id: Text,
  level: Int,
  depth: Int,
  content: Content?,
  owner: Int = 0,
  inner: Id? = none,
  comes_last: Bool = false,
}

spec data Opening { at: Int, level: Int, depth: Int, comes_last: Bool = false }

// All that weaving needs to know of one block.
spec data Thread { depth: Int, seat: Seat?, lines: List<Line> }

spec fn line(row: Row) -> Line {
  Line {
    id: row.id,
    level: row.level,
    depth: row.depth,
    content: row.content,
    owner: row.owner,
    inner: row.inner,
    comes_last: row.comes_last,
  }
}

spec fn opening(slot: Slot) -> Opening {
  Opening { at: slot.at, level: slot.level, depth: slot.depth, comes_last: slot.comes_last }
}

spec fn sights_in(all: [Line]) -> [Sight] {
  all.filter_map(it => it.content.map(content => Sight { id: it.id, depth: it.depth, content }))
}

spec fn threads(outline: [Block], shelf: Shelf) -> [Thread] {
  outline.map(block => Thread {
    depth: block.depth,
    seat: block.seat,
    lines: lines_of(block, shelf),
  })
}

spec fn lines_of(block: Block, shelf: Shelf) -> [Line] {
  match block.body {
    :own(content) => [
      Line { id: block.id, level: 0, depth: 0, content: content.hidden_if(block.veils > 0) },
    ]
    :instance(instance) => [Line { id: block.id, level: 0, depth: 0, content: none }]
      + pieces_of(shelf, instance.master).map(piece => {
        seen = blocks.through_copy(block, instance, sight(piece))
        Line {
          id: seen.id,
          level: 1 + piece.depth,
          depth: piece.depth,
          content: seen.content,
          inner: piece.id,
        }
      })
  }
}

spec fn lines(all: [Thread]) -> [Line] {
  last = all.last() else return []
  earlier = all[..all.size - 1]
  before = lines(earlier)
  parent = earlier.find_last_where(thread => thread.depth < last.depth)
  gap = opening_for(before, parent, last.depth, last.seat)
  before[..gap.at] + moved(last.lines, earlier.size, gap) + before[gap.at..]
}

spec fn moved(own: [Line], owner: Int, gap: Opening) -> [Line] {
  own.map(it => Line {
    ..it,
    level: gap.level + it.level,
    depth: gap.depth + it.depth,
    owner,
    comes_last: gap.comes_last and it.inner is none,
  })
}

spec fn opening_for(all: [Line], parent: Int?, depth: Int, seat: Seat?) -> Opening {
  opaque

  claim 0 <= result.at <= all.size

  outside = Opening { at: all.size, level: depth, depth }
  host = parent else return outside
  holder = line_of(all, host, seat?.holder) else return outside
  level = all[holder].level + 1
  follows = if seat?.after is none { holder } else { line_in(all, holder, host, seat?.after) }
  start = (follows else holder) + 1
  passed = all[start..].find_where(
    it => it.level < level
      or (follows is not none and it.level == level and (it.owner == host or it.comes_last))
  )

  Opening {
    at: start + (passed else all.size - start),
    level,
    depth: all[holder].depth + if all[holder].content is none { 0 } else { 1 },
    comes_last: follows is none,
  }
}

spec fn line_of(all: [Line], owner: Int, inner: Id?) -> Int? {
  all.find_last_where(it => it.owner == owner and it.inner == inner)
}

spec fn line_in(all: [Line], holder: Int, owner: Int, inner: Id?) -> Int? {
  at = try line_of(all, owner, inner)
  if all[..at].find_last_where(it => it.level < all[at].level) == holder { at } else { none }
}

pub proof fn weaving_only_rearranges(outline: [Block], shelf: Shelf) {
  claim is_permutation(woven(outline, shelf).map(look), loose_sights(outline, shelf).map(look))

  lines_have_each_piece(outline, shelf)
}

proof fn lines_have_each_piece(outline: [Block], shelf: Shelf) {
  claim is_permutation(
    sights_in(lines(threads(outline, shelf))).map(look),
    loose_sights(outline, shelf).map(look),
  )

  last = outline.last() else return
  earlier = outline[..outline.size - 1]
  lines_have_each_piece(earlier, shelf)
  prove threads(outline, shelf)[..earlier.size] == threads(earlier, shelf)
  before = lines(threads(earlier, shelf))
  parent = threads(earlier, shelf).find_last_where(thread => thread.depth < last.depth)
  gap = opening_for(before, parent, last.depth, last.seat)
  added = moved(lines_of(last, shelf), earlier.size, gap)
  prove lines(threads(outline, shelf)) == before[..gap.at] + added + before[gap.at..]
  prove sights_in(added).map(look) == block_sights(last, shelf).map(look) by {
    lines_show_their_block(last, shelf, earlier.size, gap)
  }

  prove is_permutation(
    sights_in(before[..gap.at] + added + before[gap.at..]).map(look),
    sights_in(before).map(look) + sights_in(added).map(look),
  )
}

proof fn lines_show_their_block(block: Block, shelf: Shelf, owner: Int, gap: Opening) {
  claim sights_in(moved(lines_of(block, shelf), owner, gap)).map(look)
    == block_sights(block, shelf).map(look)
}

pub proof fn alike_outlines_weave_alike(one: [Block], ours: Shelf, other: [Block], theirs: Shelf) {
  require are_all_alike(one, ours, other, theirs)

  claim woven(one, ours) == woven(other, theirs)

  prove every at in 0..one.size { lines_of(one[at], ours) == lines_of(other[at], theirs) }
  prove threads(one, ours) == threads(other, theirs)
}
