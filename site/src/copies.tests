import ./helpers { addition, copy_of, note, own, sketch }
import ./library { Library }

const button = Master { id: 1, name: "Button", blocks: [own("label", 0, :button, "Buy")] }

const card = Master {
  id: 2,
  name: "Card",
  blocks: [
    own("box", 0, :card),
    own("name", 1, :heading, "Fern"),
    copy_of("buy", 1, 1, [("label", "Order")]),
  ],
}

fn shelf() -> Shelf {
  (Library().including(button)?.including(card) else panic("there's no loop")).shelf()
}

test "detaching keeps the content, and a nested copy stays a copy" {
  overrides = each(List<(Str, Str)>(), [("name", "Ivy"), ("buy/label", "Sold out")])
  page = [own("band", 0, :band), copy_of("a", 1, 2, overrides), own("end", 0, :divider)]
  detached = detach(page, 1, card, shelf())
  expect render(detached, shelf()) == render(page, shelf())
  expect detached.map(block => block.master()) == [none, none, none, some(1), none]
}

const handmade: List<Block> = [
  own("band", 0, :band),
  own("x", 1, :card),
  own("y", 2, :heading, "Moss"),
  own("z", 2, :button, "Order"),
]

test "adopting keeps the content, and overrides only what differs" {
  adopted = adopt(handmade, Span { start: 1, end: 4 }, card, "a", shelf()) else panic("it fits")
  expect render(adopted, shelf()) == render(handmade, shelf())
  :instance(instance) = adopted[1].body else panic("it's a copy")
  expect adopted.size == 2 and instance.overrides.keys() == ["name"]
}

test "blocks of another shape can't be adopted" {
  expect adopt(handmade, Span { start: 0, end: 4 }, card, "a", shelf()) is none
  expect adopt(handmade, Span { start: 2, end: 3 }, button, "a", shelf()) is none
  beside = [own("x", 0, :card), own("y", 1, :heading), own("z", 0, :button)]
  expect adopt(beside, Span { start: 0, end: 3 }, card, "a", shelf()) is none
}

test "adopting and detaching keep the id of a block that's added later, two masters down" {
  frame = Master { id: 3, name: "Frame", blocks: [own("row", 0, :row), copy_of("inner", 1, 2)] }
  library = Library.of([button, card, frame]) else panic("there's no loop")
  outline = [own("r", 0, :row), own("x", 1, :card), own("y", 2, :heading), copy_of("z", 2, 1)]

  now = library.shelf()
  in_card = adopt(outline, Span { start: 1, end: 4 }, card, "a", now) else panic("it fits")
  in_frame = adopt(in_card, Span { start: 0, end: 2 }, frame, "b", now) else panic("it fits")
  regrouped = each(in_card, in_frame, detach(in_frame, 0, frame, now))

  grown = Master { ..button, blocks: button.blocks + [own("note", 0, :caption)] }
  later = (library.including(grown) else panic("there's no loop")).shelf()
  expect render(regrouped, later).map(piece => piece.id) == ["r", "x", "y", "z/label", "z/note"]
}

fn shelf_of(more: [Master]) -> Shelf {
  (Library.of([button, card] + more) else panic("there's no loop")).shelf()
}

// It has a Card, to which it adds a caption after the name.
const framed = Master {
  id: 3,
  name: "Frame",
  blocks: [own("row", 0, :row), copy_of("inner", 1, 2), note("new", "name", depth: 2)],
}

test "detaching leaves additions in place, and gives a nested copy those that are inside it" {
  page = [
    copy_of("a", 0, 3, [("new", "Back")]),
    note("1", none, holder: "row"),
    note("2", "inner/name", holder: "inner/box"),
    note("3", "new", holder: "inner/box"),
    note("4", "inner/box", holder: "row"),
  ]

  now = shelf_of([framed])
  once = detach(page, 0, framed, now)
  expect sketch(once) == "a/row -1 -a/inner --2+ --a/new+ --3+ -4"
  twice = detach(once, 2, card, now)
  expect sketch(twice) == "a/row -1 -a/inner/box --a/inner/name --2 --a/new --3 --a/inner/buy -4"
  expect render(twice, now) == render(page, now) and twice[5] == own("a/new", 2, :caption, "Back")
}

test "an added copy is detached where it is, and can be made a master there" {
  page = [copy_of("a", 0, 2), addition(copy_of("b", 1, 2), "box"), note("1", "name", depth: 2)]
  detached = detach(page, 1, card, shelf())
  expect sketch(detached) == "a -b/box+ --b/name --1 --b/buy"

  made = Master { id: 3, name: "Made", blocks: at_depth(detached[1..], 0) }
  now = shelf_of([made])
  again = adopt(detached, Span { start: 1, end: 5 }, made, "c", now) else panic("it fits")
  expect sketch(again) == "a -c+" and render(again, now) == render(page, now)
}

test "an addition between a nested copy's outermost blocks stays there, and that copy stays linked" {
  pair = Master { id: 3, name: "Pair", blocks: [own("x", 0, :title), own("y", 0, :title)] }
  holder = Master { id: 4, name: "Holder", blocks: [own("row", 0, :row), copy_of("two", 1, 3)] }
  page = [copy_of("a", 0, 4), note("1", "two/x", holder: "row"), note("2", "two/y", holder: "row")]
  now = shelf_of([pair, holder])
  once = detach(page, 0, holder, now)
  expect sketch(once) == "a/row -a/two --1+ -2"
  expect sketch(detach(once, 1, pair, now)) == "a/row -a/two/x -1 -a/two/y -2"
}

test "an addition whose block has moved away still goes back to it after detaching" {
  moved = Master { ..card, blocks: [card.blocks[0], card.blocks[2], own("name", 0, :heading)] }
  now = (Library.of([button, moved, framed]) else panic("there's no loop")).shelf()
  page = [
    copy_of("a", 0, 3),
    note("1", "inner/buy/label", holder: "inner/box"),
    note("2", "inner/name", holder: "inner/box"),
  ]
  later = render(detach(page, 0, framed, now), shelf_of([framed]))
  expect later.map(piece => piece.id)[2..]
    == ["a/inner/name", "a/new", "2", "a/inner/buy/label", "1"]
}

test "a hidden copy's veil goes to its outermost blocks, and a master's veil stays if it can" {
  emptied = Master { id: 3, name: "Emptied", blocks: [] }
  veiled_card = Block { ..copy_of("inner", 0, 2), veils: 1 }
  holder = Master {
    id: 4,
    name: "Holder",
    blocks: [own("row", 0, :row), own("x", 1, :title), copy_of("none", 0, 3), veiled_card],
  }

  var instance = Instance { master: 4 }
  shows_card = each(false, true)
  if shows_card { instance.set_patch("inner/box", Patch { is_hidden: false }) }
  (page, now) =
    ([Block { id: "a", body: :instance(instance), veils: 1 }], shelf_of([emptied, holder]))
  detached = detach(page, 0, holder, now)
  expect detached.map(block => block.veils) == [1, 0, 0, if shows_card { 1 } else { 2 }]
  expect render(detached, now) == render(page, now)
}
