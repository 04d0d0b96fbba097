import ./helpers { copy_of, own, shelf_with }

test "a copy shows its master at its own depth, with its overrides" {
  shelf = shelf_with([own("card", 0, :card), own("name", 1, :heading, "Fern")])
  pieces = render([own("band", 0, :band), copy_of("a", 1, 1, [("name", "Ivy")])], shelf)
  expect pieces.map(piece => "{piece.id} {piece.depth} {piece.content.words}")
    == ["band 0 ", "a/card 1 ", "a/name 2 Ivy"]
}

test "an override follows its block when the master is rearranged" {
  page = [copy_of("a", 0, 1, [("name", "Ivy")])]
  shelf = shelf_with([own("price", 0, :caption, "$9"), own("name", 0, :title, "Moss")])
  expect render(page, shelf).map(piece => piece.content.words) == ["$9", "Ivy"]
}

test "the outermost override wins" {
  var shelf = shelf_with([own("name", 0, :heading, "Fern")])
  shelf[2] =
    render([copy_of("a", 0, 1, [("name", "Ivy")]), copy_of("b", 0, 1, [("name", "Ivy")])], shelf)
  pieces = render([copy_of("row", 0, 2, [("b/name", "Oak")])], shelf)
  expect pieces.map(piece => piece.content.words) == ["Ivy", "Oak"]
}

test "an alias for a nested copy covers what's inside it, unless that has its own" {
  var instance = Instance { master: 1 }
  instance.aliases["buy"] = "7"
  instance.aliases["buy/label"] = "8"
  (inner, outer) = each(
    ("buy/note", "7/note"),
    ("buy/icon/dot", "7/icon/dot"),
    ("buy/label", "8"),
    ("buyer/name", "a/buyer/name"),
  )
  expect instance.outer_id("a", inner) == outer and instance.inner_ids("a", outer) == [inner]
  expect instance.inner_ids("a", each("7/label", "a/buy/note", "70")).is_empty()
}
