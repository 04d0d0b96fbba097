import ./backups
import ./blocks { Block, MasterId }
import ./content { Patch }
import ./helpers {
  addition, any_stamp, button_id, card_id, copy_of, home, own, restyle, set_hidden, small_site,
  words_at,
}
import ./outlines { Span }
import ./overrides
import ./publishing
import ./sample/nursery
import ./sessions/edits { places }

fn card(id: Str, name: Str, label: Str) -> List<Block> {
  [own(id, 0, :card), own("{id} name", 1, :heading, name), own("{id} buy", 1, :button, label)]
}

fn site_with(outline: [Block]) -> Site {
  var site = small_site()
  site.set_blocks(home, outline)
  site
}

fn summary(site: Site) -> List<Text> {
  find(site).map(it => "{it.first}: {site.library.name_of(it.found.master)} {it.found.differences}")
}

expect find(small_site()).is_empty()

test "a small lookalike has to share half of its settings, and the larger match wins" {
  site = site_with(card("x", "Fern", "Order") + card("y", "Fern", "Buy") + card("z", "Oak", "Buy"))
  expect summary(site) == ["x: Card 0", "y: Card 1", "z buy: Button 0"]
}

test "a large lookalike needs only the shape" {
  var site =
    site_with(card("a", "1", "2") + card("b", "3", "4") + card("c", "5", "6") + card("d", "7", "8"))
  _ = site.make_master(home, Span { start: 0, end: 6 }, "Pair", any_stamp)
  expect summary(site) == ["c: Pair 4"]
}

test "a card with something extra in it isn't a lookalike" {
  expect find(site_with(card("x", "Fern", "Order") + [own("more", 1, :divider)])).is_empty()
}

test "a lookalike may hold a copy only if the master holds the same one" {
  var site = site_with(card("x", "Fern", "Order"))
  _ = site.adopt(home, Span { start: 2, end: 3 }, button_id)
  expect summary(site) == ["x: Card 0"]
  _ = site.make_master(home, Span { start: 2, end: 3 }, "Other button", any_stamp)
  expect find(site).is_empty()
}

test "adopting several on one page keeps its words" {
  var site = site_with(card("x", "Ivy", "Order") + card("y", "Fern", "Gone"))
  adopt(edit site, find(site))
  expect site.blocks_at(home).map(block => block.master()) == [some(card_id), some(card_id)]
  expect words_at(site, home) == ["Ivy", "Order", "Fern", "Gone"]
}

test "whatever is detached, in any page or master, can be adopted again" {
  sample = nursery.site()
  place = places(sample)[each(0..places(sample).size)]
  for at, block in sample.blocks_at(place) {
    master = block.master() else continue
    var site = copy sample
    site.detach(place, at)
    offered = matching.matches_at(site, place, site.library.shelf())
    expect offered.any(it => it.span.start == at and it.master == master)
    for found in offered {
      var next = copy site
      expect next.adopt(place, found.span, found.master) is not none
    }
  }
}

test "a detached copy is left alone with all that's inside it, and its neighbors aren't" {
  var site =
    site_with([copy_of("a", 0, card_id, [("buy/label", "Buy")])] + card("x", "Fern", "Order"))
  site.detach_and_leave_alone(home, 0)
  expect summary(site) == ["x: Card 0"]

  site.detach_and_leave_alone(home, 2)
  site.set_blocks(home, site.blocks_at(home)[..1] + site.blocks_at(home)[2..])
  expect summary(site) == ["x: Card 0"]
  left_alone.reconsider(edit site)
  expect summary(site) == ["a/buy/label: Button 0", "x: Card 0"]
}

// Publishes a master with one more block, which is hidden.
fn add_hidden(edit site: Site, master: MasterId, at: Size, block: Block) {
  outline: List<Block> = site.blocks_at(:master(master))
  site.set_blocks(:master(master), outline[..at] + [block] + outline[at..])
  set_hidden(edit site, :master(master), block.id, true)
  site = publishing.publish(site, master, [])
}

test "a lookalike needn't have what its master hides, which stays hidden" {
  var site = site_with(card("x", "Fern", "Order"))
  (at, depth) = each((0, 0), (1, 1), (3, 1), (3, 0))
  add_hidden(edit site, card_id, at, own("sale", depth, :caption, "Sale"))
  expect summary(site) == ["x: Card 0"]
  adopt(edit site, find(site))
  [adopted] = site.blocks_at(home) else panic("it's one copy")
  expect words_at(site, home) == ["Fern", "Order"] and overrides.count([adopted]) == 0
}

test "adopting keeps the overrides on a nested copy's hidden block" {
  var site =
    site_with(card("x", "Fern", "")[..2] + [copy_of("y", 1, button_id, [("label", "Order")])])
  add_hidden(edit site, button_id, 1, own("sale", 0, :caption, "Sale"))
  restyle(edit site, home, "y/sale", Patch { words: "Half price" })
  expect summary(site) == ["x: Card 1"]
  adopt(edit site, find(site))
  set_hidden(edit site, home, "y/sale", false)
  expect site.blocks_at(home).size == 1 and words_at(site, home) == ["Fern", "Order", "Half price"]
}

test "a run that hides, shows or adds a block isn't offered" {
  var site = site_with([own("row", 0, :row), copy_of("x", 1, card_id), own("rule", 1, :divider)])
  add_hidden(edit site, card_id, 3, own("sale", 1, :caption))
  outline: List<Block> = site.blocks_at(home)
  how = each("hides", "shows", "adds", "hides its own")
  match how {
    "hides" => set_hidden(edit site, home, "x/name", true)
    "shows" => set_hidden(edit site, home, "x/sale", false)
    "adds" =>
      site.set_blocks(home, outline[..2] + [addition(own("new", 2, :quote), "box"), outline[2]])
    else => set_hidden(edit site, home, "rule", true)
  }

  // Not even if a master does just the same.
  changed: List<Block> = site.blocks_at(home)
  _ = site.make_master(home, Span { start: 0, end: changed.size }, "Same", any_stamp)
  site.set_blocks(home, changed)
  expect find(site).is_empty()
}

test "additions and hidden blocks aren't searched" {
  inside = outlines.at_depth(card("x", "Fern", "Order"), 2)
  var site = site_with([own("band", 0, :band), own("row", 1, :row)] + inside)
  expect summary(site) == ["x: Card 0"]
  set_hidden(edit site, home, "band", true)
  expect find(site).is_empty()
  expect find(site_with([copy_of("a", 0, card_id), addition(own("row", 1, :row), "box")] + inside))
    .is_empty()
}

fn four_cards() -> Site {
  var site = site_with(
    card("a", "1", "2")
      + card("b", "3", "4")
      + card("c", "Fern", "Order")
      + card("d", "Fern", "Order")
  )
  _ = site.make_master(home, Span { start: 0, end: 6 }, "Pair", any_stamp)
  site
}

test "a lookalike that's kept off the list doesn't keep off the smaller ones beside it" {
  var site = four_cards()
  expect summary(site) == ["c: Pair 4"] and count_left_alone(site) == 0
  left_alone.mark_on_page(edit site, 11, Span { start: 1, end: 4 })
  expect summary(site) == ["d: Card 0"] and count_left_alone(site) == 1
}

test "an older backup's list covers all of a lookalike's outermost blocks" {
  var older = four_cards()
  older.pages[0].left_alone = ["gone", "c"]
  site = backups.read(backups.write(older)) else panic("it's sound")
  expect site.pages[0].blocks.map(block => block.is_left_alone) == [false] + List.filled(6, true)
  expect site.pages[0].left_alone.is_empty() and backups.read(backups.write(site)) == site
}

test "a copy that takes the place of blocks that were left alone is left alone, and its master isn't" {
  var site = four_cards()
  span = Span { start: 1, end: 4 }
  left_alone.mark_on_page(edit site, 11, span)
  if each(true, false) {
    _ = site.adopt(home, span, card_id)
  } else {
    _ = site.make_master(home, span, "Tile", any_stamp)
  }

  expect site.blocks_at(home)[1].is_left_alone
  expect not site.library.masters.any(master => master.blocks.any(block => block.is_left_alone))
}
