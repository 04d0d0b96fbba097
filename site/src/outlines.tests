import ./helpers { own, sketch }

const page: List<Block> = [
  own("band", 0, :band),
  own("title", 1, :title),
  own("card", 1, :card),
  own("name", 2, :heading),
  own("buy", 2, :button),
  own("note", 0, :caption),
]

test "a selection grows to whole neighbors" {
  expect span_of(page, 2) == Span { start: 2, end: 5 }
  expect span_between(page, 4, 3) == Span { start: 3, end: 5 }
  expect span_between(page, 1, 3) == Span { start: 1, end: 5 }
  expect span_between(page, 3, 5) == Span { start: 0, end: 6 }
  expect span_between(page, 0, 3) == Span { start: 0, end: 5 }
}

test "a block steps over its neighbor, but not out of its parent" {
  card = span_of(page, 2)
  above = gap_beyond(page, card, :up) else panic("the title is above")
  expect sketch(move(page, card, above) else []) == "band -card --name --buy -title note"
  expect gap_beyond(page, card, :down) is none
  expect gap_beyond(page, span_of(page, 1), :up) is none
  expect gap_beyond(page, span_of(page, 1), :down) == Gap { at: 5, depth: 1 }
}

test "a block can move into another, but not into itself" {
  in_card = gap_inside(page, 2) else panic("a card holds blocks")
  expect sketch(move(page, span_of(page, 1), in_card) else [])
    == "band -card --name --buy --title note"
  expect move(page, span_of(page, each(0, 2)), in_card) is none
  expect gap_inside(page, 1) is none
}

test "unwrapping undoes wrapping" {
  wrapped = wrap(page, Span { start: 3, end: 5 }, own("row", 0, :row))
  expect sketch(wrapped) == "band -title -card --row ---name ---buy note"
  expect unwrap(wrapped, 3) == page
}

test "every move leaves a well-formed outline with the same blocks" {
  span = span_between(page, each(0..6), each(0..6))
  target = each(0..6)
  gap = each(gap_inside(page, target), some(gap_before(page, target))) else return
  moved = move(page, span, gap) else return
  expect is_well_formed(moved) and moved.size == page.size
}

expect not is_well_formed([own("a", 0, :title), own("b", 1, :title)])
expect not is_well_formed([own("a", 0, :band), own("a", 1, :title)])
