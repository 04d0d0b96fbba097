import ./helpers { copy_of, own }
import ./library { Library }

const button = Master { id: 1, name: "Button", blocks: [own("label", 0, :button, "Buy")] }

const card = Master {
  id: 2,
  name: "Card",
  blocks: [
    own("box", 0, :card),
    own("name", 1, :heading, "Fern"),
    copy_of("buy", 1, 1, [("label", "Order")]),
  ],
}

fn shelf() -> Shelf {
  (Library().including(button)?.including(card) else panic("there's no loop")).shelf()
}

test "detaching keeps the content, and a nested copy stays a copy" {
  overrides = each(List<(Str, Str)>(), [("name", "Ivy"), ("buy/label", "Sold out")])
  page = [own("band", 0, :band), copy_of("a", 1, 2, overrides), own("end", 0, :divider)]
  detached = detach(page, 1, card, shelf())
  expect render(detached, shelf()) == render(page, shelf())
  expect detached.map(block => block.master()) == [none, none, none, some(1), none]
}

const handmade: List<Block> = [
  own("band", 0, :band),
  own("x", 1, :card),
  own("y", 2, :heading, "Moss"),
  own("z", 2, :button, "Order"),
]

test "adopting keeps the content, and overrides only what differs" {
  adopted = adopt(handmade, Span { start: 1, end: 4 }, card, "a", shelf()) else panic("it fits")
  expect render(adopted, shelf()) == render(handmade, shelf())
  :instance(instance) = adopted[1].body else panic("it's a copy")
  expect adopted.size == 2 and instance.overrides.keys() == ["name"]
}

test "blocks of another shape can't be adopted" {
  expect adopt(handmade, Span { start: 0, end: 4 }, card, "a", shelf()) is none
  expect adopt(handmade, Span { start: 2, end: 3 }, button, "a", shelf()) is none
  beside = [own("x", 0, :card), own("y", 1, :heading), own("z", 0, :button)]
  expect adopt(beside, Span { start: 0, end: 3 }, card, "a", shelf()) is none
}

test "adopting and detaching keep the id of a block that's added later, two masters down" {
  frame = Master { id: 3, name: "Frame", blocks: [own("row", 0, :row), copy_of("inner", 1, 2)] }
  library = Library.of([button, card, frame]) else panic("there's no loop")
  built = [own("r", 0, :row), own("x", 1, :card), own("y", 2, :heading), copy_of("z", 2, 1)]

  now = library.shelf()
  in_card = adopt(built, Span { start: 1, end: 4 }, card, "a", now) else panic("it fits")
  in_frame = adopt(in_card, Span { start: 0, end: 2 }, frame, "b", now) else panic("it fits")
  regrouped = each(in_card, in_frame, detach(in_frame, 0, frame, now))

  grown = Master { ..button, blocks: button.blocks + [own("note", 0, :caption)] }
  later = (library.including(grown) else panic("there's no loop")).shelf()
  expect render(regrouped, later).map(piece => piece.id) == ["r", "x", "y", "z/label", "z/note"]
}
