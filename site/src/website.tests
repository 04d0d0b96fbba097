import ./helpers { any_stamp, button_id, card_id, home, own, shop, small_site, words_at }

test "an edit to a master stays in its draft, which goes when the edit is taken back" {
  var site = small_site()
  site.set_blocks(:master(button_id), [own("label", 0, :button, "Get")])
  expect words_at(site, :master(button_id)) == ["Get"] and site.library == small_site().library
  site.set_blocks(:master(button_id), [own("label", 0, :button, "Buy")])
  expect site == small_site()
}

test "a selection becomes a master, with the copies in it nested" {
  var site = small_site()
  site.set_blocks(shop, [own("intro", 0, :title, "Sale")] + site.blocks_at(shop))
  id = site.make_master(shop, Span { start: 0, end: 2 }, "Offer", any_stamp)
  expect site.blocks_at(shop).map(block => block.master()) == [some(id)]
  expect words_at(site, shop) == ["Sale", "Ivy", "Sold out"]
  expect not site.can_hold(:master(button_id), id) and site.can_hold(:master(id), button_id)
}

test "a master can be deleted once its last copy is detached" {
  var site = small_site()
  expect site.pages_showing(button_id).map(page => page.title) == ["Home", "Shop"]
  site.detach(home, 0)
  site.delete_master(card_id)
  expect site.name_of(:master(card_id)) == "Card"
  site.detach(shop, 0)
  site.delete_master(card_id)
  expect site.name_of(:master(card_id)) is none and words_at(site, shop) == ["Ivy", "Sold out"]
}

test "each page gets a file name of its own" {
  var site = Site {}
  for title in ["Home", "Q & A", "Q/A", "Index", "日本"] { _ = site.add_page(title) }
  expect site.pages.map(page => page.file)
    == ["index.html", "q-a.html", "q-a-2.html", "index-2.html", "page.html"]
}

test "once the home page is deleted, only a page called Home or Index takes its file" {
  var site = small_site()
  _ = site.pages.remove(0)
  (title, file) = each(
    ("Home", "index.html"),
    ("hOME", "index.html"),
    ("INDEX", "index.html"),
    ("Welcome", "welcome.html"),
    ("Home copy", "home-copy.html"),
    ("Home!", "home.html"),
    ("Index!", "index-2.html"),
  )

  id = site.add_page(title)
  expect site.page(id)?.file == file
}

test "the only page is the home page, whatever it's called" {
  var site = Site {}
  for title in ["Welcome", "Home"] { _ = site.add_page(title) }
  expect site.pages.map(page => page.file) == ["index.html", "home.html"]
}
