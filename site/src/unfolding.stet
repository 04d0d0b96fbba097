// An outline as the layers show it, with each copy's pieces among its additions. Selections and
// gaps are found there, just as among hand-built blocks, and then turned into the outline's.
import ./blocks { Block, Body, Id, Instance, Seat, Shelf }
import ./content { Kind }
import ./outlines { Direction, Gap, Span, has_all, parent_of, position, span_of }
import ./starters
import ./weaving { Row }

// `blocks` is the outline, and `tree` has a stand-in for each of `rows`.
pub type Unfolded {
  pub readonly blocks: List<Block>,
  pub readonly rows: List<Row>,
  tree: List<Block>,
}

pub fn Unfolded.new(outline: [Block], shelf: Shelf) -> Unfolded {
  claim is_permutation(result.blocks, outline)

  ordered = in_reading_order(outline, shelf)
  rows = weaving.rows(ordered, shelf)
  tree = rows.map(row => {
    body: Body = if row.content is some(content) {
      :own(content)
    } else {
      :instance(Instance { master: 0 })
    }

    Block { id: row.id, depth: row.level, body }
  })

  Unfolded { blocks: ordered, rows, tree }
}

// Rearranging a master can leave the additions to its copies stored in another order.
fn in_reading_order(outline: [Block], shelf: Shelf) -> List<Block> {
  claim is_permutation(result, outline)

  if outline.all(block => block.seat is none) { return outline }
  var places = Map<Id, Size>()
  for at, row in weaving.rows(outline, shelf) { places[row.id] = at }
  outline.sorted_by(block => places[block.id])
}

// The smallest run of the outline's blocks that covers two rows. A master's block stands for its
// whole copy.
pub fn Unfolded.span_between(self, one: Id, other: Id) -> Span? {
  covered = outlines.span_between(@tree, try position(@tree, one), try position(@tree, other))
  rows = @rows[covered.start..covered.end]
  if rows.first_where(row => row.level == rows[0].level and row.inner is not none) is some(piece) {
    return span_of(@blocks, piece.owner)
  }

  Span { start: rows[0].owner, end: rows[0].owner + rows.count(row => row.inner is none) }
}

pub fn Unfolded.row_after(self, span: Span) -> Id? { @rows.get(@rows_of(span).end)?.id }

pub fn Unfolded.gap_after(self, span: Span) -> Gap {
  @fold(outlines.gap_after(@tree, @rows_of(span)))
}

// An addition steps past the master's blocks too.
pub fn Unfolded.gap_beyond(self, span: Span, direction: Direction) -> Gap? {
  @fold(try outlines.gap_beyond(@tree, @rows_of(span), direction))
}

// Where a new block goes. `piece` is the master's block that's selected, if `selected` is a copy.
pub fn Unfolded.landing(self, selected: Span?, piece: Id?, added: Kind) -> Gap {
  rows = if piece is some(id) and position(@tree, id) is some(at) {
    span_of(@tree, at)
  } else {
    selected.map(span => @rows_of(span))
  }

  @fold(@outside_copies(starters.landing(@tree, rows, added)))
}

// Moves a block to just before a row, or else to the end of a parent or of the whole outline. It's
// none for a master's block, and for a drop on the own row of a copy that the block isn't in.
pub fn Unfolded.drop(self, id: Id, parent: Id?, before: Id?) -> List<Block>? {
  claim if result is some(after) { has_all(after, @blocks) and after.size == @blocks.size }

  span = span_of(@blocks, try position(@blocks, id))
  gap = match (parent, before) {
    (_, some(next)) => outlines.gap_before(@tree, try position(@tree, next))
    (some(holder), none) => {
      at = try position(@tree, holder)
      if @rows[at].content?.kind.holds_blocks() == false { return none }
      Gap { at: span_of(@tree, at).end, depth: @tree[at].depth + 1 }
    }
    (none, none) => outlines.gap_at_end(@tree)
  }

  if @copy_around(gap) is some(row) and not span_of(@blocks, @rows[row].owner).has(span.start) {
    return none
  }

  outlines.move(@blocks, span, @fold(@outside_copies(gap)))
}

// Where the addition at `added` goes, once the copy that's all of `was` has been detached to make
// this outline. Every row has kept its id, and the earlier additions are already here.
pub fn Unfolded.gap_as_in(self, was: Unfolded, added: Size) -> Gap {
  at = was.own_row(added)
  before =
    was.rows[..at].last_where(row => row.level <= was.rows[at].level) else panic("it's in a copy")
  if before.id == was.rows[0].id { return Gap { at: 0, depth: was.blocks[0].depth } }

  var twin = position(@tree, before.id) else panic("detaching keeps every id")
  if before.level < was.rows[at].level {
    return @fold(Gap { at: twin + 1, depth: @tree[twin].depth + 1 })
  }

  // What follows the last of a nested copy's outermost blocks isn't in that copy.
  while parent_of(@tree, twin) is some(around)
      and @rows[around].content is none
      and span_of(@tree, around).end == span_of(@tree, twin).end {
    twin = around
  }

  var gap = @fold(outlines.gap_after(@tree, span_of(@tree, twin)))
  if edit gap.seat is some(seat) and was.rows[at].comes_last {
    // It goes on waiting for its block, if that's elsewhere in the same nested copy.
    host = parent_of(@tree, twin).map(around => @rows[around].owner)
    awaited =
      was.rows.first_where(row => row.owner == 0 and row.inner == was.blocks[added].seat?.after)?.id
    if @rows.first_where(row => row.id == awaited and row.owner == host)?.inner is some(inner) {
      seat.after = inner
    }
  }

  gap
}

fn Unfolded.rows_of(self, span: Span) -> Span {
  outlines.span_between(@tree, @own_row(span.start), @own_row(span.end - 1))
}

fn Unfolded.own_row(self, owner: Int) -> Size {
  @rows.find_where(row => row.owner == owner) else panic("each block has a row")
}

fn Unfolded.row_around(self, gap: Gap) -> Size? {
  @rows[..gap.at].find_last_where(row => row.level < gap.depth)
}

// The copy's own row, if the gap is among its outermost blocks.
fn Unfolded.copy_around(self, gap: Gap) -> Size? {
  at = try @row_around(gap)
  if @rows[at].content is none { at } else { none }
}

// What isn't inside one of a copy's layout blocks goes after the copy.
fn Unfolded.outside_copies(self, gap: Gap) -> Gap {
  at = @copy_around(gap) else return gap
  @outside_copies(outlines.gap_after(@tree, span_of(@tree, at)))
}

// The outline's gap for a gap among the rows.
fn Unfolded.fold(self, gap: Gap) -> Gap {
  at = @rows[gap.at..].first_where(row => row.inner is none)?.owner else @blocks.size
  around = @row_around(gap) else return Gap { at, depth: gap.depth }
  host = @blocks[@rows[around].owner]
  if host.master() is none { return Gap { at, depth: host.depth + 1 } }

  // After another addition, it follows the same block as that one does.
  after: Id? = match @rows[around + 1..gap.at].last_where(row => row.level == gap.depth) {
    none => none
    some(previous) => previous.inner else @blocks[previous.owner].seat?.after
  }

  Gap { at, depth: host.depth + 1, seat: Seat { holder: @rows[around].inner, after } }
}
