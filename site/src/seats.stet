// An addition is stranded once its copy's master lacks the layout block that it's in.
import ./blocks { Block, Id, MasterId, Shelf, are_all_alike, pieces_of }
import ./outlines { covers }

// The position of the copy that the addition at `at` is stranded in, or none if it isn't stranded.
pub fn stranded_in(outline: [Block], at: Size, shelf: Shelf) -> Size? {
  claim (result is not none) == is_stranded(outline, at, shelf)
  claim result is none or result == host_of(outline[..at], outline[at])

  holder = try outline[at].seat?.holder
  host = try outlines.parent_of(outline, at)
  pieces = pieces_of(shelf, try outline[host].master())
  if pieces.any(piece => piece.id == holder and piece.content.kind.holds_blocks()) { return none }
  host
}

pub fn all_are_seated(outline: [Block], shelf: Shelf) -> Bool {
  claim result == every at in 0..outline.size { not is_stranded(outline, at, shelf) }

  for at in 0..outline.size {
    if stranded_in(outline, at, shelf) is not none { return false }
  }

  true
}

// Leaves out each stranded addition, with all that it holds.
pub fn without_stranded(outline: [Block], shelf: Shelf) -> List<Block> {
  claim identical(result, seated(outline, shelf))
  claim every at in 0..result.size { not is_stranded(result, at, shelf) }

  var kept = List<Block>(), stranded: Size? = none
  for at, block in outline {
    invariant identical(
      kept,
      range_list(0, at).filter(it => not is_lost(outline, it, shelf)).map(it => outline[it]),
    )
    invariant if stranded is some(top) {
      is_stranded(outline, top, shelf) and covers(outline, top, at - 1)
    }

    invariant every other in 0..at {
      if is_stranded(outline, other, shelf) and covers(outline, other, at - 1) {
        stranded is some(top) and top <= other
      }
    }

    invariant every number in 0..kept.size { not is_stranded(kept, number, shelf) }
    invariant every depth: Int {
      (stranded is some(top) and depth > outline[top].depth)
        or identical(
          kept.last_where(it => it.depth < depth),
          outline[..at].last_where(it => it.depth < depth),
        )
    }

    if stranded is some(top) and block.depth > outline[top].depth { continue }
    stranded = if stranded_in(outline, at, shelf) is none { none } else { at }
    if stranded is none { kept.push(block) }
  }

  kept
}

pub spec fn host_of(earlier: [Block], block: Block) -> Int? {
  earlier.find_last_where(other => other.depth < block.depth)
}

spec fn lacks(shelf: Shelf, master: MasterId, holder: Id) -> Bool {
  every piece in pieces_of(shelf, master) {
    piece.id != holder or piece.content.kind.role != :layout
  }
}

pub spec fn is_stranded(outline: [Block], at: Int, shelf: Shelf) -> Bool {
  0 <= at < outline.size
    and outline[at].seat?.holder is some(holder)
    and host_of(outline[..at], outline[at]) is some(host)
    and outline[host].master() is some(master)
    and lacks(shelf, master, holder)
}

// The block at `at` is a stranded addition, or is inside one.
pub spec fn is_lost(outline: [Block], at: Int, shelf: Shelf) -> Bool {
  any top in 0..=at {
    is_stranded(outline, top, shelf) and covers(outline, top, at)
  }
}

pub spec fn seated(outline: [Block], shelf: Shelf) -> [Block] {
  range_list(0, outline.size).filter(at => not is_lost(outline, at, shelf)).map(at => outline[at])
}

pub proof fn seated_outline_is_whole(outline: [Block], shelf: Shelf) {
  require every at in 0..outline.size { not is_stranded(outline, at, shelf) }

  claim identical(seated(outline, shelf), outline)
}

pub proof fn alike_outlines_are_seated_alike(
  one: [Block],
  ours: Shelf,
  other: [Block],
  theirs: Shelf,
) {
  require are_all_alike(one, ours, other, theirs)

  claim every at in 0..one.size { is_stranded(one, at, ours) == is_stranded(other, at, theirs) }
  claim are_all_alike(seated(one, ours), ours, seated(other, theirs), theirs)

  prove every at in 0..one.size {
    host_of(one[..at], one[at]) == host_of(other[..at], other[at])
  }

  prove every at in 0..one.size { is_stranded(one, at, ours) == is_stranded(other, at, theirs) }

  positions = range_list(0, one.size)
  filter_same(positions, at => not is_lost(one, at, ours), at => not is_lost(other, at, theirs))
}
