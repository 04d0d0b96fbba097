// Short ways to write outlines in tests.
import ./blocks { Block, Instance, Seat, Shelf, render }
import ./content { Content, Kind, Patch }
import ./hiding
import ./library { Library, Master }
import ./orphans { Orphan }
import ./outlines
import ./spots
import ./visibility
import ./website { Place, Site }

pub fn own(id: Str, depth: Int, kind: Kind, words: Str = "") -> Block {
  Block { id, depth, body: :own(Content { kind, words }) }
}

// A copy of a master, with the words of some of its pieces overridden.
pub fn copy_of(id: Str, depth: Int, master: Int, words: [(Str, Str)] = []) -> Block {
  var instance = Instance { master }
  for (target, text) in words { instance.set_patch(target, Patch { words: text }) }
  Block { id, depth, body: :instance(instance) }
}

// Makes a block an addition, which goes in `holder` and follows `after`, or with none comes first.
pub fn addition(block: Block, holder: Str, after: Text? = none) -> Block {
  Block { ..block, seat: Seat { holder, after } }
}

// A caption that's added to a copy.
pub fn note(id: Str, after: Text?, holder: Str = "box", depth: Int = 1) -> Block {
  addition(own(id, depth, :caption), holder, after: after)
}

// A shelf with one master, whose id is 1.
pub fn shelf_with(master: [Block]) -> Shelf {
  var shelf = Shelf()
  shelf[1] = render(master, Shelf())
  shelf
}

// The ids of an outline's blocks, with a dash for each level and a plus after each addition.
pub fn sketch(outline: [Block]) -> Text {
  expect outlines.is_well_formed(outline)
  outline.map(it => "-".repeat(it.depth) + it.id + if it.seat is none { "" } else { "+" }).join(" ")
}

// Like `sketch`, for the pieces that are rendered with `shelf_with(master)`. Those of the copy "a"
// go by their master's ids.
pub fn sketch_pieces(outline: [Block], master: [Block]) -> Text {
  expect outlines.is_well_formed(outline)
  render(outline, shelf_with(master))
    .map(piece => "-".repeat(piece.depth) + piece.id.replace("a/", ""))
    .join(" ")
}

// The words that a page or a master's draft shows, in order.
pub fn words_at(site: Site, place: Place) -> List<Text> {
  pieces = visibility.shown(render(site.blocks_at(place), site.library.shelf()))
  pieces.map(piece => piece.content.words).filter(words => words != "")
}

// Changes a block or a piece of a copy, as the inspector does.
pub fn restyle(edit site: Site, place: Place, id: Str, change: Patch) {
  var outline: List<Block> = site.blocks_at(place)
  spot = spots.locate(outline, id, site.library.shelf()) else panic("there's no block {id}")
  spot.restyle(edit outline, change)
  site.set_blocks(place, outline)
}

// `id` is that of a piece, or of a whole copy.
pub fn set_hidden(edit site: Site, place: Place, id: Str, is_hidden: Bool) {
  var outline: List<Block> = site.blocks_at(place)
  if site.blocks_at(place).first_where(it => it.id == id and it.master() is not none)
      is some(whole) {
    hiding.set_run_hidden(edit outline, [whole], is_hidden, site.library.shelf())
  } else {
    hiding.set_piece_hidden(edit outline, id, is_hidden, site.library.shelf())
  }

  site.set_blocks(place, outline)
}

// It's empty for an addition.
pub fn lost_patch(orphan: Orphan) -> Patch {
  if orphan.lost is :setting(patch) { patch } else { Patch {} }
}

// For a new master whose stamp doesn't matter to the test.
pub const any_stamp = 0

pub const button_id = 1
pub const card_id = 2
pub const home = Place.page(11)
pub const shop = Place.page(12)

// A Card holds a Button. Home has a plain card, Shop has one with overrides, and About has none.
pub fn small_site() -> Site {
  button = Master { id: button_id, name: "Button", blocks: [own("label", 0, :button, "Buy")] }
  card = Master {
    id: card_id,
    name: "Card",
    blocks: [
      own("box", 0, :card),
      own("name", 1, :heading, "Fern"),
      copy_of("buy", 1, button_id, [("label", "Order")]),
    ],
  }

  library = Library().including(button)?.including(card) else panic("there's no loop")
  var site = Site { library, last_id: 10 }
  for title in ["Home", "Shop", "About"] { _ = site.add_page(title) }
  site.set_blocks(home, [copy_of("a", 0, card_id)])
  site.set_blocks(shop, [copy_of("b", 0, card_id, [("name", "Ivy"), ("buy/label", "Sold out")])])
  site
}
