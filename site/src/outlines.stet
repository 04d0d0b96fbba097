// Selecting and rearranging the blocks of an outline. A block holds the deeper ones that follow it,
// and those in a copy are its additions.
import ./blocks { Block, Seat }
import ./seats { covers }

// The positions of some neighboring blocks, with all that they hold.
pub data Span { start: Size, end: Size } where start <= end

pub fn Span.has(self, at: Int) -> Bool { @start <= at < @end }
pub fn Span.overlaps(self, other: Span) -> Bool { @start < other.end and other.start < @end }

pub fn position(blocks: [Block], id: Str) -> Size? { blocks.find_where(block => block.id == id) }

pub fn parent_of(blocks: [Block], at: Size) -> Size? {
  blocks[..at].find_last_where(block => block.depth < blocks[at].depth)
}

pub fn span_of(blocks: [Block], at: Size) -> Span {
  claim result.start == at
    and covers(blocks, at, result.end - 1)
    and not covers(blocks, at, result.end)

  span_between(blocks, at, at)
}

// The smallest span that covers two blocks, even if they have different parents.
pub fn span_between(blocks: [Block], one: Size, other: Size) -> Span {
  var start = min(one, other), end = max(one, other) + 1
  depth = blocks[start..end].map(block => block.depth).min() else panic("the range has a block")
  while start > 0 and blocks[start].depth > depth { start -= 1 }
  while end < blocks.size and blocks[end].depth > depth { end += 1 }
  Span { start, end }
}

// The same blocks, indented so that the first is at `depth`. The outermost ones get `seat`.
pub fn at_depth(blocks: [Block], depth: Int, seat: Seat? = none) -> List<Block> {
  claim result.size == blocks.size
    and every at, block in blocks { is_same_but_for_place(block, result[at]) }

  blocks.map(block => Block {
    ..block,
    depth: block.depth - blocks[0].depth + depth,
    seat: if block.depth == blocks[0].depth { seat } else { block.seat },
  })
}

pub fn splice(blocks: [Block], span: Span, replacement: [Block]) -> List<Block> {
  claim identical(result, blocks[..span.start] + replacement + blocks[span.end..])

  var spliced = List<Block>()
  spliced.extend(blocks[..span.start])
  spliced.extend(replacement)
  spliced.extend(blocks[span.end..])
  spliced
}

// A place between blocks, where others can go. It has a seat if it's directly in a copy.
pub data Gap { at: Size, depth: Int, seat: Seat? = none }

pub fn gap_at_end(blocks: [Block]) -> Gap { Gap { at: blocks.size, depth: 0 } }

pub fn gap_before(blocks: [Block], at: Size) -> Gap { Gap { at, depth: blocks[at].depth } }

pub fn gap_after(blocks: [Block], span: Span) -> Gap {
  Gap { at: span.end, depth: blocks[span.start].depth }
}

// The gap after a block's last child, or none if it can't hold blocks.
pub fn gap_inside(blocks: [Block], parent: Size) -> Gap? {
  if not blocks[parent].holds_blocks() { return none }
  Gap { at: span_of(blocks, parent).end, depth: blocks[parent].depth + 1 }
}

pub type Direction = up | down

// The gap on the far side of a span's neighbor, or none if it has no neighbor that way.
pub fn gap_beyond(blocks: [Block], span: Span, direction: Direction) -> Gap? {
  depth = blocks[span.start].depth
  neighbor = match direction {
    :up => try blocks[..span.start].find_last_where(block => block.depth <= depth)
    :down => span.end
  }

  if blocks.get(neighbor)?.depth != depth { return none }
  match direction {
    :up => gap_before(blocks, neighbor)
    :down => gap_after(blocks, span_of(blocks, neighbor))
  }
}

pub fn insert(blocks: [Block], gap: Gap, added: [Block]) -> List<Block> {
  claim has_all(result, blocks) and has_all(result, added)
  claim result.size == blocks.size + added.size

  splice(blocks, Span { start: gap.at, end: gap.at }, at_depth(added, gap.depth, seat: gap.seat))
}

pub fn remove(blocks: [Block], span: Span) -> List<Block> {
  claim identical(result, blocks[..span.start] + blocks[span.end..])

  splice(blocks, span, [])
}

// It's none if the gap is inside what's being moved.
pub fn move(blocks: [Block], span: Span, gap: Gap) -> List<Block>? {
  claim if result is some(after) { has_all(after, blocks) and after.size == blocks.size }

  parent = blocks[..gap.at].find_last_where(block => block.depth < gap.depth)
  if span.start < gap.at < span.end or (parent is some(at) and span.has(at)) { return none }

  moved = blocks[span.start..span.end]
  landing = if gap.at >= span.end { gap.at - moved.size } else { gap.at }
  insert(remove(blocks, span), Gap { ..gap, at: landing }, moved)
}

pub fn wrap(blocks: [Block], span: Span, wrapper: Block) -> List<Block> {
  claim has_all(result, blocks) and has_all(result, [wrapper]) and result.size == blocks.size + 1

  depth = blocks[span.start].depth
  splice(
    blocks,
    span,
    at_depth([wrapper], depth, seat: blocks[span.start].seat)
      + at_depth(blocks[span.start..span.end], depth + 1),
  )
}

// Removes a block, and leaves what it held in its place.
pub fn unwrap(blocks: [Block], at: Size) -> List<Block> {
  claim has_all(result, blocks[..at]) and has_all(result, blocks[at + 1..])
  claim result.size == blocks.size - 1

  span = span_of(blocks, at)
  splice(blocks, span, at_depth(blocks[at + 1..span.end], blocks[at].depth, seat: blocks[at].seat))
}

// Whether the ids differ, and each block is at the top or directly in one that can hold it. Just
// those that are directly in a copy have seats.
pub fn is_well_formed(blocks: [Block]) -> Bool {
  var deepest = 0, are_copies = List<Bool>()
  for block in blocks {
    if not 0 <= block.depth <= deepest { return false }
    are_copies.truncate(block.depth)
    if (are_copies.last() == true) != (block.seat is not none) { return false }
    are_copies.push(block.master() is not none)
    is_parent = block.holds_blocks() or block.master() is not none
    deepest = if is_parent { block.depth + 1 } else { block.depth }
  }

  Set.of(blocks.map(block => block.id)).size == blocks.size
}

// Each of `kept` is in the outline, with its id, its content and any overrides that it had.
pub spec fn has_all(outline: [Block], kept: [Block]) -> Bool {
  every was in kept {
    any now in outline { is_same_but_for_place(was, now) }
  }
}

spec fn is_same_but_for_place(was: Block, now: Block) -> Bool {
  now.id == was.id
    and now.veils == was.veils
    and now.is_left_alone == was.is_left_alone
    and identical(now.body, was.body)
}
