import random
import ./backups
import ./blocks { Block, render }
import ./content { Patch }
import ./dead_links
import ./exporting
import ./helpers {
  addition, any_stamp, button_id, card_id, copy_of, home, own, restyle, set_hidden, shop,
  small_site, words_at,
}
import ./impact
import ./overrides
import ./publishing
import ./sessions/edits
import ./sessions/hides
import ./website { Place, Site }

test "nothing hidden is exported or judged, and it comes back with its overrides" {
  var site = small_site()
  restyle(edit site, shop, "b/buy/label", Patch { link: "gone.html", fill: :rgb(1, 2, 3) })
  (before, id) = (copy site, each("b/box", "b/buy/label"))
  set_hidden(edit site, shop, id, true)
  html = exporting.page_html(site, site.pages[1])
  expect not ["Sold out", "gone.html", "010203"].any(trace => html.contains(trace))
  expect html.contains("Ivy") == (id != "b/box") and dead_links.find(site).is_empty()

  set_hidden(edit site, shop, id, false)
  expect site == before and dead_links.find(site).keys() == ["gone.html"]
}

test "the outermost choice to hide or show wins, and hiding orphans nothing" {
  var site = small_site()
  set_hidden(edit site, :master(button_id), "label", true)
  site = publishing.publish(site, button_id, [])
  expect words_at(site, home) == ["Fern"] and words_at(site, shop) == ["Ivy"]

  set_hidden(edit site, :master(card_id), "buy/label", false)
  site = publishing.publish(site, card_id, [])
  set_hidden(edit site, home, "a/buy/label", true)
  expect words_at(site, home) == ["Fern"] and words_at(site, shop) == ["Ivy", "Sold out"]
}

test "a page on which only hidden blocks change isn't affected" {
  var site = small_site()
  set_hidden(edit site, home, "a/box", true)
  site.set_blocks(:master(card_id), site.blocks_at(:master(card_id)) + [own("new", 1, :caption)])
  expect impact.of_draft(site, card_id)?.changed_pages().map(page => page.title) is some(["Shop"])
  set_hidden(edit site, :master(card_id), "new", true)
  expect impact.of_draft(site, card_id)?.changed_pages() is some([])
}

test "detaching and making a master keep hidden blocks hidden" {
  var site = small_site()
  set_hidden(edit site, shop, each("b/name", "b/buy/label"), true)
  before = render(site.blocks_at(shop), site.library.shelf())
  site.detach(shop, 0)
  _ = site.make_master(shop, outlines.span_of(site.blocks_at(shop), 0), "Again", any_stamp)
  expect render(site.blocks_at(shop), site.library.shelf()) == before
}

test "a copy that's hidden and shown again still hides what its master does" {
  var site = small_site()
  site.set_blocks(
    :master(card_id),
    site.blocks_at(:master(card_id)) + [own("sale", 0, :caption, "Sale")],
  )
  set_hidden(edit site, :master(card_id), "sale", true)
  site = publishing.publish(site, card_id, [])

  var outline: List<Block> = copy site.blocks_at(shop)
  for is_hidden in [true, false] {
    set_run_hidden(edit outline, site.blocks_at(shop), is_hidden, site.library.shelf())
    expect visibility.are_hidden(render(outline, site.library.shelf())) == is_hidden
  }

  expect outline == site.blocks_at(shop)
}

// Card has three outermost blocks. Home has a copy of it in Shelf, with an addition among them.
fn layered_site() -> Site {
  var site = small_site()
  more = [own("one", 0, :caption), own("two", 0, :caption)]
  site.set_blocks(:master(card_id), site.blocks_at(:master(card_id)) + more)
  site = publishing.publish(site, card_id, [])
  site.set_blocks(home, [own("shelf", 0, :stack), copy_of("a", 1, card_id)])
  _ = site.make_master(home, outlines.span_of(site.blocks_at(home), 0), "Shelf", any_stamp)
  added = addition(copy_of("added", 1, button_id), "shelf", after: "a/one")
  site.set_blocks(home, site.blocks_at(home) + [added, own("rule", 0, :divider)])
  site.set_blocks(shop, site.blocks_at(shop) + [own("x", 0, :quote), copy_of("c", 0, card_id)])
  site
}

test "whatever is already hidden or shown, in a copy or its masters, Show takes back Hide" {
  set_time_limit(120s)
  var site = layered_site(), dice = random.new(u64(each(0..60)))
  places = edits.places(site).filter(place => not site.blocks_at(place).is_empty())
  for _ in 0..80 {
    place = places[dice.below(places.size)]
    rows = edits.layers_at(site, place).rows
    one = rows[dice.below(rows.size)]
    if dice.below(20) == 0 {
      before = edits.pieces_at(site, place)
      site.set_blocks(place, edits.layers_at(site, place).blocks)
      site.detach(place, one.owner)
      expect edits.pieces_at(site, place) == before
    } else {
      other = if dice.below(2) == 0 { one } else { rows[dice.below(rows.size)] }
      hides.toggle(edit site, place, one, other)
    }

    if place is :master(id) { site = publishing.publish(site, id, []) }
    edits.expect_as_modeled(site, place)
    expect backups.read(backups.write(site)) == site
  }
}

test "a Shown override that its master has come to agree with outlasts Hide and Show" {
  var site = small_site()
  for is_hidden in [true, false] {
    set_hidden(edit site, :master(card_id), "name", is_hidden)
    site = publishing.publish(site, card_id, [])
    set_hidden(edit site, home, "a/name", false)
  }

  before = copy site
  for is_hidden in [true, true, false] { set_hidden(edit site, home, "a/name", is_hidden) }
  expect site == before and overrides.count(site.blocks_at(home)) == 1
}

test "a copy that's hidden in a master comes back as it was, once the copy around it is detached" {
  var site = layered_site()
  shelf = Place.master(site.blocks_at(home)[0].master() else panic("it's a copy"))
  for id in ["a/one", "a"] { set_hidden(edit site, shelf, id, true) }
  site = publishing.publish(site, site.drafts[0].master, [])
  site.set_blocks(home, site.blocks_at(home)[..1])
  site.detach(home, 0)
  set_hidden(edit site, home, "a", false)
  expect visibility.shown(edits.pieces_at(site, home)).map(piece => piece.id)
    == ["shelf", "a/box", "a/name", "a/buy/label", "a/two"]
}

test "Hide and Show in a draft leave the drafts in their order" {
  var site = small_site()
  restyle(edit site, :master(card_id), "name", Patch { words: "Oak" })
  restyle(edit site, :master(button_id), "label", Patch { words: "Go" })
  before = copy site
  for is_hidden in [true, false] { set_hidden(edit site, :master(card_id), "buy", is_hidden) }

  expect site == before
}

test "a hidden copy hides what its master gains, until just a part of it is shown" {
  var site = small_site()
  set_hidden(edit site, home, "a", true)
  set_hidden(edit site, shop, "b", true)
  set_hidden(edit site, shop, "b/box", false)
  site.set_blocks(
    :master(card_id),
    site.blocks_at(:master(card_id)) + [own("new", 0, :caption, "New")],
  )
  site = publishing.publish(site, card_id, [])
  expect words_at(site, home) == [] and words_at(site, shop) == ["Ivy", "Sold out", "New"]
}
