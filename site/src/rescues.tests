import ./backups
import ./helpers { any_stamp, button_id, card_id, copy_of, home, own, shop, small_site, words_at }
import ./impact
import ./outlines { Span }

fn offers(site: Site, id: MasterId) -> List<Text> {
  find(site, id)
    .map(it => "{it.saved} from {it.lost.id} to {it.heirs.map(heir => heir.id).join(" ")}")
}

test "a replacement block can inherit the overrides, through nesting too" {
  var site = small_site()
  site.set_blocks(:master(button_id), [own("new", 0, :button, "Get"), own("rule", 0, :divider)])
  expect impact.of_draft(site, button_id)?.masters is some(["Card"])
  expect offers(site, button_id) == ["2 from label to new"]
  published = publishing.publish(hand_over(site, button_id, "label", "new"), button_id, [])
  expect words_at(published, home) == ["Fern", "Order"]
  expect words_at(published, shop) == ["Ivy", "Sold out"]
}

test "a block that comes back after it was replaced doesn't share its heir's overrides" {
  var site = small_site()
  outer = site.make_master(:master(card_id), Span { start: 1, end: 2 }, "Outer", any_stamp)
  inner = site.make_master(:master(outer), Span { start: 0, end: 1 }, "Inner", any_stamp)
  site = publishing.publish(site, outer, [])

  // The name leaves Card's draft, but lives on in Outer's.
  site.detach(:master(outer), 0)
  site.set_blocks(:master(inner), [])
  site = publishing.publish(site, inner, [])

  site.set_blocks(:master(card_id), site.blocks_at(:master(card_id)) + [own("new", 0, :heading)])
  [rescue] = find(site, card_id) else panic("the new heading can replace the name")
  site = hand_over(site, card_id, rescue.lost.id, rescue.heirs[0].id)
  for master in [outer, card_id] { site = publishing.publish(site, master, []) }
  expect words_at(site, shop) == ["Fern", "Sold out", "Ivy"]
  expect backups.read(backups.write(site)) == site
}

test "a block in a copy can inherit the overrides at any depth, and still follows its master" {
  var site = small_site()
  (card, added) =
    (site.blocks_at(:master(card_id)), copy_of("new", 1, button_id, [("label", "Own")]))
  site.set_blocks(:master(card_id), [card[0], card[1], added])
  for _ in 0..each(0..3) {
    _ = site.make_master(:master(card_id), Span { start: 2, end: 3 }, "Wrapper", any_stamp)
    outline = site.blocks_at(:master(card_id))
    site.set_blocks(:master(card_id), outline[..2] + site.renumber(outline[2..]))
  }

  [rescue] = find(site, card_id) else panic("the new button can replace the old")
  site =
    publishing.publish(hand_over(site, card_id, rescue.lost.id, rescue.heirs[0].id), card_id, [])
  expect words_at(site, home) == ["Fern", "Own"] and words_at(site, shop) == ["Ivy", "Sold out"]

  site.set_blocks(:master(button_id), [own("note", 0, :caption, "New"), own("label", 0, :button)])
  site = publishing.publish(site, button_id, [])
  expect words_at(site, shop) == ["Ivy", "New", "Sold out"]

  site.detach(:master(card_id), 2)
  expect words_at(publishing.publish(site, card_id, []), shop) == ["Ivy", "New", "Sold out"]
}

test "replacements go by kind and words, then by kind, and then in reading order" {
  var site = small_site()
  site.set_blocks(:master(card_id), [
    own("row", 0, :row),
    own("quote", 0, :quote, "Moss"),
    own("moss", 0, :heading, "Moss"),
    own("caption", 0, :caption, "Fern"),
    own("fern2", 0, :heading, "Fern"),
    own("ivy", 0, :heading, "Ivy"),
    own("fern1", 0, :heading, "Fern"),
  ])

  // The box has a replacement but no orphans, and the button has orphans but no replacement.
  expect offers(site, card_id) == ["1 from name to fern2 fern1 moss ivy quote caption"]
}
