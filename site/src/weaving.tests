import ./helpers { addition, copy_of, note, own, sketch_pieces }

const card: List<Block> = [
  own("box", 0, :card), own("name", 1, :heading), own("price", 1, :caption), own("buy", 1, :button),
]

const page: List<Block> = [
  copy_of("a", 0, 1),
  note("0", none),
  note("1", "name"),
  note("2", "price"),
  note("3", "price"),
  note("4", "buy"),
  own("end", 0, :divider),
]

expect sketch_pieces(page, card) == "box -0 -name -1 -price -2 -3 -buy -4 end"

test "an addition follows its block when the master is rearranged" {
  expect sketch_pieces(page, [card[0], card[2], card[3], card[1]])
    == "box -0 -price -2 -3 -buy -4 -name -1 end"
}

test "an addition comes last while its block isn't directly in its layout block" {
  expect sketch_pieces(page, [card[0], card[3]]) == "box -0 -buy -4 -1 -2 -3 end"
  expect sketch_pieces(page, [card[0]]) == "box -0 -1 -2 -3 -4 end"
  wrapped = [card[0], card[1], own("row", 1, :row), own("price", 2, :caption), card[3]]
  expect sketch_pieces(page, wrapped) == "box -0 -name -1 -row --price -buy -4 -2 -3 end"
  outside = [own("price", 0, :caption), card[0], card[1], card[3]]
  expect sketch_pieces(page, outside) == "price box -0 -name -1 -buy -4 -2 -3 end"
}

const nested: List<Block> = [
  copy_of("a", 0, 1),
  addition(own("row", 1, :row), "box", after: "name"),
  copy_of("b", 2, 1),
  addition(own("deep", 3, :caption), "box", after: "price"),
  own("end", 0, :divider),
]

test "an addition holds blocks and copies, which have additions of their own" {
  expect sketch_pieces(nested, card)
    == "box -name -row --b/box ---b/name ---b/price ---deep ---b/buy -price -buy end"
}

test "an addition isn't shown once its layout block goes, and nor is anything inside it" {
  expect sketch_pieces(nested, [own(each("box", "name"), 0, :heading)]) is "box end" | "name end"
}

test "just the blocks that are directly under a copy have seats" {
  expect outlines.is_well_formed(nested)
  expect not outlines.is_well_formed([copy_of("a", 0, 1), own("x", 1, :caption)])
  expect not outlines.is_well_formed([own("box", 0, :card), note("x", none)])
}
