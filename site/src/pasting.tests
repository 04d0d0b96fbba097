import ./backups
import ./blocks { Instance }
import ./content { Patch }
import ./helpers {
  addition, any_stamp, button_id, card_id, copy_of, home, own, restyle, shop, small_site, words_at,
}
import ./library { Library }
import ./publishing

const card = Place.master(card_id)

fn refusal(clip: Clip, site: Site, place: Place) -> Refusal? {
  clip.refusal(site, place, site.library.shelf())
}

fn publish(edit site: Site, id: MasterId, changed: [Block]) {
  site.set_blocks(:master(id), changed)
  next = publishing.preview(site, id) else panic("there's no loop")
  site = publishing.publish(site, id, orphans.find(next))
}

test "an addition that's taken by itself is an ordinary block, and those inside a copy stay added" {
  inner = addition(own("tag", 3, :caption), "box", after: "name")
  chosen = [addition(copy_of("extra", 2, card_id), "box"), inner]
  expect Clip.of(small_site(), chosen).blocks
    == [copy_of("extra", 0, card_id), Block { ..inner, depth: 1 }]
}

test "a paste that would make a loop is refused, even through an addition that's hidden" {
  var site = small_site()
  _ = site.make_master(home, outlines.span_of(site.blocks_at(home), 0), "Offer", any_stamp)
  offer = site.blocks_at(home)[0].master() else panic("it's a copy")
  site.set_blocks(shop, [copy_of("b", 0, card_id), addition(copy_of("c", 1, offer), "box")])
  restyle(edit site, shop, "c/a/box", Patch { is_hidden: true })

  clip = Clip.of(site, site.blocks_at(shop))
  expect refusal(clip, site, home) is none
  expect refusal(clip, site, :master(offer)) == :would_loop(offer)
  expect refusal(clip, site, :master(button_id)) == :would_loop(card_id)
  expect refusal(Clip.of(site, site.blocks_at(shop)[..1]), site, :master(offer)) is none
}

test "a paste is refused once an override or an addition has lost its block, and not before" {
  var site = small_site()
  overridden = Clip.of(site, site.blocks_at(shop))
  added =
    Clip.of(site, [copy_of("a", 0, card_id), addition(own("x", 1, :caption), "box", after: "name")])
  (box, buy) = (own("box", 0, :card), copy_of("buy", 1, button_id))

  site.set_blocks(card, [box, buy])
  expect refusal(overridden, site, home) is none
  publish(edit site, card_id, [box, buy])
  expect refusal(overridden, site, home) == :lost_block(card_id)
  expect refusal(added, site, home) is none
  publish(edit site, card_id, [own("other", 0, :card), buy])
  expect refusal(added, site, home) == :lost_block(card_id)
}

test "a master may be renamed and rebuilt, but in another site it needs its name" {
  var site = small_site()
  site.library = site.library.stamped(1)
  clip = Clip.of(site, site.blocks_at(home))
  (is_renamed, is_rebuilt, is_opened) = (each(false, true), each(false, true), each(false, true))
  if is_renamed { site.rename(card, "Tile") }
  publish(edit site, card_id, [own(if is_rebuilt { "new" } else { "box" }, 0, :stack)])
  if is_opened { site.library = site.library.stamped(2) }

  lost: Refusal? = :lost_master("Card")
  expect refusal(clip, site, shop) == if is_renamed and is_opened { lost } else { none }
  expect refusal(clip, Site { ..site, library: Library() }, shop) == lost
}

fn cut(edit site: Site, place: Place, id: Str) -> Clip {
  outline: List<Block> = site.blocks_at(place)
  span =
    outlines.span_of(outline, outlines.position(outline, id) else panic("there's no block {id}"))
  site.set_blocks(place, outlines.remove(outline, span))
  Clip.of(site, outline[span.start..span.end], cut_from: place)
}

// Pastes at the end, and returns the blocks' ids.
fn paste(edit site: Site, place: Place, clip: Clip) -> List<Text> {
  fresh = clip.blocks_for(edit site, place)
  outline: List<Block> = site.blocks_at(place)
  site.set_blocks(place, outlines.insert(outline, outlines.gap_at_end(outline), fresh))
  expect backups.is_sound(site)
  fresh.map(block => block.id)
}

test "a block that's cut has moved on its first paste in the same master, and is new on any other" {
  var site = small_site()
  clip = cut(edit site, card, "name")
  expect paste(edit site, home, clip) == ["14"]
  expect paste(edit site, card, clip) == ["name"]
  expect paste(edit site, card, clip) == ["15"]
  site = publishing.publish(site, card_id, [])
  expect words_at(site, shop) == ["Sold out", "Ivy", "Fern"]
}

test "a copy that's moved keeps the ids that its blocks had before they were a master" {
  var site = small_site()
  _ = site.make_master(card, outlines.span_of(site.blocks_at(card), 1), "Name", any_stamp)
  site = publishing.publish(site, card_id, [])
  clip = cut(edit site, card, "15")
  expect paste(edit site, card, clip) == ["15"]
  site = publishing.publish(site, card_id, [])
  expect words_at(site, shop) == ["Sold out", "Ivy"]
}

test "only a block whose ids are back gets new ones, even if they're back under another block" {
  var site = small_site()
  clip = cut(edit site, card, "box")
  taken: Text = each("name", "buy", "buy/label", "buy/later")
  var holder = Instance { master: button_id }
  holder.aliases["label"] = taken
  aliased = Block { id: "other", body: :instance(holder) }
  site.set_blocks(card, [each(own(taken, 0, :button), aliased)])

  expected: List<Text> = if taken == "name" { ["box", "14", "buy"] } else { ["box", "name", "14"] }
  expect paste(edit site, card, clip) == expected
}

test "a moved block's id isn't given out again in a site that had counted fewer" {
  var site = small_site(), earlier = small_site()
  added = site.renumber([own("", 0, :title)])
  site.set_blocks(home, added)
  clip = cut(edit site, home, "14")
  expect paste(edit earlier, home, clip) + paste(edit earlier, home, clip) == ["14", "15"]
}
