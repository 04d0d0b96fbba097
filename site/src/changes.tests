import ./blocks { Block, Shelf, render }
import ./helpers { own }

fn drawn(outline: [Block]) -> List<Piece> { render(outline, Shelf()) }

const page = [own("top", 0, :bar), own("band", 0, :band), own("a", 1, :title), own("b", 1, :quote)]

expect compare(drawn(page), drawn(page)).is_empty()

test "a piece hasn't moved when its neighbor is replaced" {
  after = drawn([page[0], page[1], page[3], own("c", 1, :title)])
  expect describe(compare(drawn(page), after)) == "1 added, 1 removed"
}

test "swapping, unnesting and rewording all count" {
  expect describe(compare(drawn(page), drawn([page[0], page[1], page[3], page[2]]))) == "2 moved"
  after = drawn([page[0], page[1], own("a", 1, :title, "Hi"), own("b", 0, :quote)])
  expect describe(compare(drawn(page), after)) == "1 changed, 1 moved"
}

test "an excerpt has the section that lost a piece" {
  (before, after) = (drawn(page), drawn(page[..3]))
  expect excerpt(after, before, compare(before, after)).map(piece => piece.id) == ["band", "a"]
}
