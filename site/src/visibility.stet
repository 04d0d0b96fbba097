// Which pieces a visitor sees. A hidden piece is rendered like any other, so it keeps its id and
// its overrides. It's only left out at the end, with all that it holds.
import ./blocks { Piece, Sight, sight }

// The pieces that a visitor sees.
pub fn shown(pieces: [Piece]) -> List<Piece> {
  claim result.map(sight) == visible(pieces.map(sight))
  claim every piece in result { not piece.content.is_hidden }

  shown_positions(pieces).map(at => pieces[at])
}

pub fn shown_positions(pieces: [Piece]) -> List<Size> {
  claim result == visible_positions(pieces.map(sight))

  var positions = List<Size>(), hider: Size? = none
  spec all = pieces.map(sight)
  for at, piece in pieces {
    invariant positions == range_list(0, at).filter(earlier => not is_concealed(all, earlier))
    invariant if hider is some(top) { hides(all, top, at - 1) }
    invariant every other in 0..at {
      not hides(all, other, at - 1) or (hider is some(top) and top <= other)
    }

    if hider is some(top) and piece.depth > pieces[top].depth { continue }
    hider = if piece.content.is_hidden { at } else { none }
    if hider is none { positions.push(at) }
  }

  positions
}

// Whether a piece, a copy or a selection counts as hidden. It does if a visitor would see none of
// its pieces, leaving aside the blocks around them.
pub fn are_hidden(pieces: [Piece]) -> Bool {
  not pieces.is_empty() and shown_positions(pieces).is_empty()
}

pub fn only_adds_hidden(before: [Piece], after: [Piece]) -> Bool {
  claim if result { looks_the_same(before.map(sight), after.map(sight)) }

  shown(after) == shown(before)
    and before.all(was => after.any(now => now.id == was.id and now.content == was.content))
}

// A visitor sees the same, and each hidden piece is still there too, with its id and its content.
pub spec fn looks_the_same(before: [Sight], after: [Sight]) -> Bool {
  visible(after) == visible(before) and every was in before {
    any now in after { now.id == was.id and now.content == was.content }
  }
}

pub spec fn visible(all: [Sight]) -> [Sight] { visible_positions(all).map(at => all[at]) }

spec fn visible_positions(all: [Sight]) -> [Int] {
  range_list(0, all.size).filter(at => not is_concealed(all, at))
}

spec fn is_concealed(all: [Sight], at: Int) -> Bool {
  any top in 0..=at { hides(all, top, at) }
}

// The piece at `top` is hidden, and it's the one at `at` or holds it.
spec fn hides(all: [Sight], top: Int, at: Int) -> Bool {
  0 <= top <= at < all.size
    and all[top].content.is_hidden
    and every inner in top + 1..=at { all[inner].depth > all[top].depth }
}
