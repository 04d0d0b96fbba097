import ./helpers { button_id, card_id, home, own, shop, small_site, words_at }

test "a page whose override hides the change isn't counted as changed" {
  var site = small_site()
  card = site.blocks_at(:master(card_id))
  site.set_blocks(:master(card_id), [card[0], own("name", 1, :heading, "Moss"), card[2]])
  found = of_draft(site, card_id) else panic("there's no loop")
  expect found.pages.map(page => page.title) == ["Home", "Shop"]
  expect found.changed_pages().map(page => page.title) == ["Home"]
}

test "a replacement block can inherit the overrides, through nesting too" {
  var site = small_site()
  site.set_blocks(:master(button_id), [own("new", 0, :button, "Get"), own("rule", 0, :divider)])
  expect of_draft(site, button_id)?.masters is some(["Card"])
  expect rescues(site, button_id).map(it => "{it.lost.id} {it.heir.id} {it.saved}")
    == ["label new 2"]
  published = publishing.publish(hand_over(site, button_id, "label", "new"), button_id, [])
  expect words_at(published, home) == ["Fern", "Order"]
  expect words_at(published, shop) == ["Ivy", "Sold out"]
}
