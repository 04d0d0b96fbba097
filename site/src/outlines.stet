// Selecting and rearranging the blocks of an outline. A block holds the deeper ones that follow it,
// and those in a copy are its additions.
import ./blocks { Block, Seat }

// The positions of some neighboring blocks, with all that they hold.
pub data Span { start: Size, end: Size } where start <= end

pub fn Span.has(self, at: Int) -> Bool { @start <= at < @end }
pub fn Span.overlaps(self, other: Span) -> Bool { @start < other.end and other.start < @end }

pub fn position(outline: [Block], id: Str) -> Size? { outline.find_where(block => block.id == id) }

pub fn has_additions(outline: [Block]) -> Bool { outline.any(block => block.seat is not none) }

pub fn parent_of(outline: [Block], at: Size) -> Size? {
  outline[..at].find_last_where(block => block.depth < outline[at].depth)
}

pub fn span_of(outline: [Block], at: Size) -> Span {
  claim result.start == at
    and covers(outline, at, result.end - 1)
    and not covers(outline, at, result.end)

  span_between(outline, at, at)
}

// The smallest span that covers two blocks, even if they have different parents.
pub fn span_between(outline: [Block], one: Size, other: Size) -> Span {
  var start = min(one, other), end = max(one, other) + 1
  depth = outline[start..end].map(block => block.depth).min() else panic("the range has a block")
  while start > 0 and outline[start].depth > depth { start -= 1 }
  while end < outline.size and outline[end].depth > depth { end += 1 }
  Span { start, end }
}

// The same blocks, indented so that the first is at `depth`. The outermost ones get `seat`.
pub fn at_depth(outline: [Block], depth: Int, seat: Seat? = none) -> List<Block> {
  claim result.size == outline.size
    and every at, block in outline { is_same_but_for_place(block, result[at]) }

  outline.map(block => Block {
    ..block,
    depth: block.depth - outline[0].depth + depth,
    seat: if block.depth == outline[0].depth { seat } else { block.seat },
  })
}

pub fn splice(outline: [Block], span: Span, replacement: [Block]) -> List<Block> {
  claim identical(result, outline[..span.start] + replacement + outline[span.end..])

  var spliced = List<Block>()
  spliced.extend(outline[..span.start])
  spliced.extend(replacement)
  spliced.extend(outline[span.end..])
  spliced
}

// A place between blocks, where others can go. It has a seat if it's directly in a copy.
pub data Gap { at: Size, depth: Int, seat: Seat? = none }

pub fn gap_at_end(outline: [Block]) -> Gap { Gap { at: outline.size, depth: 0 } }

pub fn gap_before(outline: [Block], at: Size) -> Gap { Gap { at, depth: outline[at].depth } }

pub fn gap_after(outline: [Block], span: Span) -> Gap {
  Gap { at: span.end, depth: outline[span.start].depth }
}

// The gap after a block's last child, or none if it can't hold blocks.
pub fn gap_inside(outline: [Block], parent: Size) -> Gap? {
  if not outline[parent].holds_blocks() { return none }
  Gap { at: span_of(outline, parent).end, depth: outline[parent].depth + 1 }
}

pub type Direction = up | down

// The gap on the far side of a span's neighbor, or none if it has no neighbor that way.
pub fn gap_beyond(outline: [Block], span: Span, direction: Direction) -> Gap? {
  depth = outline[span.start].depth
  neighbor = match direction {
    :up => try outline[..span.start].find_last_where(block => block.depth <= depth)
    :down => span.end
  }

  if outline.get(neighbor)?.depth != depth { return none }
  match direction {
    :up => gap_before(outline, neighbor)
    :down => gap_after(outline, span_of(outline, neighbor))
  }
}

pub fn insert(outline: [Block], gap: Gap, added: [Block]) -> List<Block> {
  claim has_all(result, outline) and has_all(result, added)
  claim result.size == outline.size + added.size

  splice(outline, Span { start: gap.at, end: gap.at }, at_depth(added, gap.depth, seat: gap.seat))
}

pub fn remove(outline: [Block], span: Span) -> List<Block> {
  claim identical(result, outline[..span.start] + outline[span.end..])

  splice(outline, span, [])
}

// It's none if the gap is inside what's being moved.
pub fn move(outline: [Block], span: Span, gap: Gap) -> List<Block>? {
  claim if result is some(after) { has_all(after, outline) and after.size == outline.size }

  parent = outline[..gap.at].find_last_where(block => block.depth < gap.depth)
  if span.start < gap.at < span.end or (parent is some(at) and span.has(at)) { return none }

  moved = outline[span.start..span.end]
  landing = if gap.at >= span.end { gap.at - moved.size } else { gap.at }
  insert(remove(outline, span), Gap { ..gap, at: landing }, moved)
}

pub fn wrap(outline: [Block], span: Span, wrapper: Block) -> List<Block> {
  claim has_all(result, outline) and has_all(result, [wrapper]) and result.size == outline.size + 1

  depth = outline[span.start].depth
  splice(
    outline,
    span,
    at_depth([wrapper], depth, seat: outline[span.start].seat)
      + at_depth(outline[span.start..span.end], depth + 1),
  )
}

// Removes a block, and leaves what it held in its place.
pub fn unwrap(outline: [Block], at: Size) -> List<Block> {
  claim has_all(result, outline[..at]) and has_all(result, outline[at + 1..])
  claim result.size == outline.size - 1

  span = span_of(outline, at)
  splice(
    outline,
    span,
    at_depth(outline[at + 1..span.end], outline[at].depth, seat: outline[at].seat),
  )
}

// Whether the ids differ, and each block is at the top or directly in one that can hold it. Just
// those that are directly in a copy have seats.
pub fn is_well_formed(outline: [Block]) -> Bool {
  var deepest = 0, are_copies = List<Bool>()
  for block in outline {
    if not 0 <= block.depth <= deepest { return false }
    are_copies.truncate(block.depth)
    if (are_copies.last() == true) != (block.seat is not none) { return false }
    are_copies.push(block.master() is not none)
    is_parent = block.holds_blocks() or block.master() is not none
    deepest = if is_parent { block.depth + 1 } else { block.depth }
  }

  Set.of(outline.map(block => block.id)).size == outline.size
}

// Each of `kept` is in the outline, with its id, its content and any overrides that it had.
pub spec fn has_all(outline: [Block], kept: [Block]) -> Bool {
  every was in kept {
    any now in outline { is_same_but_for_place(was, now) }
  }
}

spec fn is_same_but_for_place(was: Block, now: Block) -> Bool {
  now.id == was.id
    and now.veils == was.veils
    and now.is_left_alone == was.is_left_alone
    and identical(now.body, was.body)
}

// The block at `top` is the one at `at`, or holds it.
pub spec fn covers(outline: [Block], top: Int, at: Int) -> Bool {
  0 <= top <= at < outline.size
    and every inner in top + 1..=at { outline[inner].depth > outline[top].depth }
}
