import ./helpers { card_id, own, small_site }

test "a page whose override hides the change isn't counted as changed" {
  var site = small_site()
  card = site.blocks_at(:master(card_id))
  site.set_blocks(:master(card_id), [card[0], own("name", 1, :heading, "Moss"), card[2]])
  found = of_draft(site, card_id) else panic("there's no loop")
  expect found.pages.map(page => page.title) == ["Home", "Shop"]
  expect found.changed_pages().map(page => page.title) == ["Home"]
}
