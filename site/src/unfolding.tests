import ./helpers { copy_of, note, own, shelf_with, sketch_pieces }

const card: List<Block> = [
  own("box", 0, :card), own("name", 1, :heading), own("row", 1, :row), own("buy", 2, :button),
]

const page: List<Block> = [copy_of("a", 0, 1), note("1", "name"), own("end", 0, :divider)]

fn add(outline: [Block], selected: Id, kind: Kind, id: Str = "new") -> List<Block> {
  layers = Unfolded(outline, shelf_with(card))
  piece = if position(outline, selected) is none { selected } else { none }
  gap = layers.landing(layers.span_between(selected, selected), piece, kind)
  outlines.insert(layers.blocks, gap, [own(id, 0, kind)])
}

test "a new block lands where it would among hand-built blocks" {
  (selected, kind, expected) = each(
    ("a/name", Kind.caption, "box -name -new -1 -row --buy end"),
    ("1", Kind.caption, "box -name -1 -new -row --buy end"),
    ("a/row", Kind.caption, "box -name -1 -row --buy --new end"),
    ("a/row", Kind.row, "box -name -1 -row --buy -new end"),
    ("a/box", Kind.caption, "box -name -1 -row --buy -new end"),
    ("a/box", Kind.card, "box -name -1 -row --buy new end"),
    ("a/buy", Kind.band, "box -name -1 -row --buy new end"),
    ("a", Kind.caption, "box -name -1 -row --buy new end"),
  )

  added = add(page, selected, kind)
  expect sketch_pieces(added, card) == expected
  expect added.count(block => block.seat is not none)
    == if expected.contains("-new") { 2 } else { 1 }
}

test "additions whose blocks have gone are in reading order, whichever was made first" {
  outline = add(add([page[0]], "a/row", :row, id: "2"), "a/name", :caption, id: "1")
  expect sketch_pieces(outline, card[..1]) == "box -1 -2"
}

test "a block that's put after an addition that comes last stays after it" {
  outline = add([page[0], note("1", "gone"), note("2", "row")], "1", :caption)
  expect sketch_pieces(outline, card) == "box -name -row --buy -2 -1 -new"
}

fn step(outline: [Block], direction: Direction) -> List<Block>? {
  layers = Unfolded(outline, shelf_with(card))
  span = try layers.span_between("1", "1")
  outlines.move(layers.blocks, span, try layers.gap_beyond(span, direction))
}

test "an addition steps past the master's blocks, but not out of its layout block" {
  (first, last) = (step(page, :up) else [], step(page, :down) else [])
  expect sketch_pieces(first, card) == "box -1 -name -row --buy end" and step(first, :up) is none
  expect sketch_pieces(last, card) == "box -name -row --buy -1 end" and step(last, :down) is none
  expect step(first, :down) == page and step(last, :up) == page
}

test "a block can be dropped into a copy and out of it, but a master's block can't" {
  layers = Unfolded(page, shelf_with(card))
  expect sketch_pieces(layers.drop("end", "a/row", "a/buy") else [], card)
    == "box -name -1 -row --end --buy"
  expect sketch_pieces(layers.drop("1", none, none) else [], card) == "box -name -row --buy end 1"
  expect sketch_pieces(layers.drop("1", "a", none) else [], card) == "box -name -row --buy 1 end"
  expect layers.drop("a/name", "a/box", none) is none
  expect layers.drop("end", each("a", "a/name"), none) is none
  expect layers.drop("a", "a/row", none) is none
}

test "neighboring additions are a run, and any others stand for the whole copy" {
  layers = Unfolded(
    [page[0], note("3", "gone"), note("1", "name"), note("2", "row"), page[2]],
    shelf_with(card),
  )
  expect layers.blocks.map(block => block.id) == ["a", "1", "2", "3", "end"]
  expect layers.span_between("3", "2") == Span { start: 2, end: 4 }
  expect layers.span_between("1", each("2", "a/name", "a")) == Span { start: 0, end: 4 }
  expect layers.span_between("1", "end") == Span { start: 0, end: 5 }
}

test "wrapping and unwrapping keep an addition's place" {
  wrapped = outlines.wrap(page, Span { start: 1, end: 2 }, own("pile", 0, :stack))
  expect sketch_pieces(wrapped, card) == "box -name -pile --1 -row --buy end"
  expect outlines.unwrap(wrapped, 1) == page
}
