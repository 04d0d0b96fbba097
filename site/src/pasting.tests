import ./content { Patch }
import ./helpers { button_id, card_id, copy_of, home, own, restyle, seated, shop, small_site }
import ./library { Library }
import ./publishing

const card = Place.master(card_id)

fn refusal(clip: Clip, site: Site, place: Place) -> Refusal? {
  clip.refusal(site, place, site.library.shelf())
}

fn publish(edit site: Site, id: MasterId, changed: [Block]) {
  site.set_blocks(:master(id), changed)
  next = publishing.preview(site, id) else panic("there's no loop")
  site = publishing.publish(site, id, orphans.find(next))
}

test "an addition that's taken by itself is an ordinary block, and those inside a copy stay added" {
  inner = seated(own("tag", 3, :caption), "box", after: "name")
  chosen = [seated(copy_of("extra", 2, card_id), "box"), inner]
  expect Clip.of(small_site(), chosen).blocks
    == [copy_of("extra", 0, card_id), Block { ..inner, depth: 1 }]
}

test "a paste that would make a loop is refused, even through an addition that's hidden" {
  var site = small_site()
  _ = site.make_master(home, outline.span_of(site.blocks_at(home), 0), "Offer")
  offer = site.blocks_at(home)[0].master() else panic("it's a copy")
  site.set_blocks(shop, [copy_of("b", 0, card_id), seated(copy_of("c", 1, offer), "box")])
  restyle(edit site, shop, "c/a/box", Patch { is_hidden: true })

  clip = Clip.of(site, site.blocks_at(shop))
  expect refusal(clip, site, home) is none
  expect refusal(clip, site, :master(offer)) == :would_loop(offer)
  expect refusal(clip, site, :master(button_id)) == :would_loop(card_id)
  expect refusal(Clip.of(site, site.blocks_at(shop)[..1]), site, :master(offer)) is none
}

test "a paste is refused once an override or an addition has lost its block, and not before" {
  var site = small_site()
  overridden = Clip.of(site, site.blocks_at(shop))
  added =
    Clip.of(site, [copy_of("a", 0, card_id), seated(own("x", 1, :caption), "box", after: "name")])
  (box, buy) = (own("box", 0, :card), copy_of("buy", 1, button_id))

  site.set_blocks(card, [box, buy])
  expect refusal(overridden, site, home) is none
  publish(edit site, card_id, [box, buy])
  expect refusal(overridden, site, home) == :lost_block(card_id)
  expect refusal(added, site, home) is none
  publish(edit site, card_id, [own("other", 0, :card), buy])
  expect refusal(added, site, home) == :lost_block(card_id)
}

test "a master may be renamed or rebuilt, but an unrelated one with its id won't do" {
  var site = small_site()
  clip = Clip.of(site, site.blocks_at(home))
  (is_renamed, is_rebuilt) = (each(false, true), each(false, true))
  if is_renamed { site.rename(card, "Tile") }
  publish(edit site, card_id, [own(if is_rebuilt { "new" } else { "box" }, 0, :stack)])

  lost: Refusal? = :lost_master("Card")
  expect refusal(clip, site, shop) == if is_renamed and is_rebuilt { lost } else { none }
  expect refusal(clip, Site { ..site, library: Library() }, shop) == lost
}
