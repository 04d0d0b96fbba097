import ./blocks { Block }
import ./content { Patch }
import ./helpers {
  addition, any_stamp, button_id, card_id, copy_of, home, lost_patch, own, restyle, shop,
  small_site, words_at,
}
import ./labels
import ./outlines { Span }
import ./rescues
import ./website { Place }

fn drafted(id: Int, changed: [Block]) -> Site {
  var site = small_site()
  site.set_blocks(:master(id), changed)
  site
}

fn orphans_of(site: Site, id: Int) -> List<Orphan> {
  orphans.find(preview(site, id) else panic("there's no loop"))
}

test "an override survives its block being reworded, restyled, moved and wrapped" {
  site = drafted(card_id, [
    copy_of("buy", 0, button_id),
    own("row", 0, :row),
    own("name", 1, :quote, "Moss"),
  ])
  published = publish(site, card_id, [])
  expect words_at(published, home) == ["Buy", "Moss"]
  expect words_at(published, shop) == ["Sold out", "Ivy"]
  expect published.drafts.is_empty()
}

test "an orphan is only discarded once it has been listed" {
  site = drafted(card_id, [copy_of("buy", 0, button_id)])
  listed = orphans_of(site, card_id)
  expect listed == [
    Orphan {
      place: shop,
      copy_id: "b",
      master: card_id,
      target: "name",
      lost: :setting(Patch { words: "Ivy" }),
    },
  ]
  expect publish(site, card_id, []) fails orphans.Unlisted {}
  published = publish(site, card_id, listed)
  expect words_at(published, shop) == ["Sold out"] and orphans.find(published).is_empty()
}

test "orphans are found through nesting, in pages, masters and drafts" {
  var site = drafted(button_id, [own("other", 0, :button, "Buy")])
  extra = copy_of("extra", 0, button_id, [("label", "More")])
  site.set_blocks(:master(card_id), site.blocks_at(:master(card_id)) + [extra])
  listed = orphans_of(site, button_id)
  expect listed.map(orphan => lost_patch(orphan).words else "") == ["Sold out", "Order", "More"]
  expect publish(site, button_id, listed[..2]) fails orphans.Unlisted {}
  expect orphans.find(publish(site, button_id, listed)).is_empty()
}

test "an override that a master and its draft share is listed once" {
  var site = drafted(button_id, [])
  restyle(edit site, :master(card_id), "buy/label", Patch { link: "shop.html" })
  listed = orphans_of(site, button_id)
  expect listed.map(lost_patch)
    == [Patch { words: "Sold out" }, Patch { words: "Order" }, Patch { link: "shop.html" }]
  expect publish(site, button_id, listed[..2]) fails orphans.Unlisted {}

  // Once the draft has other words, both are lost.
  restyle(edit site, :master(card_id), "buy/label", Patch { words: "Get" })
  expect orphans_of(site, button_id).filter_map(orphan => lost_patch(orphan).words)
    == ["Sold out", "Order", "Get"]
}

test "an override survives detaching, adopting and making a master inside its master" {
  var site = small_site()
  site.detach(:master(card_id), 2)
  site = publish(site, card_id, [])
  expect site.adopt(:master(card_id), Span { start: 2, end: 3 }, button_id) is not none
  site = publish(site, card_id, [])
  _ = site.make_master(:master(card_id), Span { start: 1, end: 3 }, "Insides", any_stamp)
  site = publish(site, card_id, [])
  expect site.blocks_at(:master(card_id)).size == 2
  expect words_at(site, shop) == ["Ivy", "Sold out"]
}

type Regrouping = make_master | make_two_masters | make_master_and_detach | adopt | adopt_and_detach

// Each of these leaves Card's draft showing what it did, with its Button still linked.
fn regroup_card(edit site: Site, how: Regrouping) {
  (card, insides) = (Place.master(card_id), Span { start: 1, end: 3 })
  made = site.make_master(card, insides, "Insides", any_stamp)
  if how is :adopt | :adopt_and_detach {
    site.discard_draft(card_id)
    site.set_blocks(:master(made), [own("h", 0, :heading), copy_of("other", 0, button_id)])
    site = publish(site, made, [])
    expect site.adopt(card, insides, made) is not none
  }

  if how is :make_two_masters {
    _ = site.make_master(card, Span { start: 0, end: 2 }, "All", any_stamp)
  }

  if how is :make_master_and_detach | :adopt_and_detach { site.detach(card, 1) }
}

test "a waiting draft keeps a block that a master inside it has gained meanwhile" {
  var site = drafted(button_id, [own("label", 0, :button), own("note", 0, :caption, "In stock")])
  regroup_card(edit site, Regrouping.all[each(0..Regrouping.all.size)])
  site = publish(site, button_id, [])
  restyle(edit site, home, "a/buy/note", Patch { words: "Last one" })
  expect orphans_of(site, card_id).is_empty()
  expect words_at(publish(site, card_id, []), home) == ["Fern", "Order", "Last one"]
}

test "a copy of an emptied master can still be made into a master" {
  emptied = drafted(card_id, [])
  var site = publish(emptied, card_id, orphans_of(emptied, card_id))
  id = site.make_master(home, Span { start: 0, end: 1 }, "Nothing", any_stamp)
  expect site.blocks_at(home).map(block => block.master()) == [some(id)]
}

test "two drafts that are each fine can't be published into a loop" {
  var site = small_site()
  site.set_blocks(home, [own("hello", 0, :title)])
  banner = site.make_master(home, Span { start: 0, end: 1 }, "Banner", any_stamp)
  site.set_blocks(:master(banner), [copy_of("x", 0, card_id)])
  site.set_blocks(:master(button_id), [own("label", 0, :button), copy_of("y", 0, banner)])
  site = publish(site, banner, [])
  expect publish(site, button_id, []) fails WouldContainItself {}

  // Nor does it help to hide the loop in one more master.
  _ = site.make_master(:master(button_id), Span { start: 1, end: 2 }, "Wrapper", any_stamp)
  expect publish(site, button_id, []) fails WouldContainItself {}
}

test "a master that has gone can't be published" {
  expect publish(small_site(), 99, []) fails NoSuchMaster {}
}

fn losses(site: Site, id: Int) -> List<Text> {
  orphans_of(site, id).map(orphan => match orphan.lost {
    :setting(patch) => "{orphan.target}: {patch.words else ""}"
    :addition(_, gists) => "{orphan.target}: {labels.describe_addition(gists, site.library)}"
  })
}

// Home's card has a stack after its name, which holds a caption and a Button.
fn with_addition() -> Site {
  var site = small_site()
  site.set_blocks(
    home,
    site.blocks_at(home) + [
      addition(own("extra", 1, :stack), "box", after: "name"),
      own("note", 2, :caption, "New"),
      copy_of("more", 2, button_id),
    ],
  )

  site
}

test "an addition outlasts the block that it follows, and its layout block being moved" {
  var site = with_addition()
  site.set_blocks(:master(card_id), [
    own("row", 0, :row),
    own("box", 1, :stack),
    copy_of("buy", 2, button_id),
  ])
  expect losses(site, card_id) == ["name: Ivy"]
  published = publish(site, card_id, orphans_of(site, card_id))
  expect words_at(published, home) == ["Buy", "New", "Buy"]
  expect published.blocks_at(home) == site.blocks_at(home)
}

test "an addition is listed as one orphan before it's discarded, and can move to a replacement" {
  var site = with_addition()
  site.set_blocks(
    :master(card_id),
    [own("pile", 0, :stack)] + site.blocks_at(:master(card_id))[1..],
  )
  expect losses(site, card_id) == ["box: Stack with “New”, a copy of Button"]
  expect publish(site, card_id, []) fails orphans.Unlisted {}
  expect publish(site, card_id, orphans_of(site, card_id)).blocks_at(home)
    == [copy_of("a", 0, card_id)]

  expect rescues.find(site, card_id).map(it => (it.lost.id, it.saved)) is [("box", 1)]
  moved = publish(rescues.hand_over(site, card_id, "box", "pile"), card_id, [])
  expect words_at(moved, home) == ["Fern", "New", "Buy", "Order"]
}

test "the overrides on a master's addition are orphaned with it, and a draft doesn't repeat it" {
  var site = with_addition()
  outer = site.make_master(home, Span { start: 0, end: 4 }, "Outer", any_stamp)
  restyle(edit site, home, "note", Patch { words: "Back" })
  restyle(edit site, :master(outer), "a/name", Patch { words: "Oak" })
  site.set_blocks(:master(card_id), [own("name", 0, :heading), copy_of("buy", 0, button_id)])
  expect losses(site, card_id) == ["note: Back", "box: Stack with “New”, a copy of Button"]
  expect orphans.find(publish(site, card_id, orphans_of(site, card_id))).is_empty()
}

test "a copy that's added counts toward loops, and keeps its master in use" {
  var site = small_site()
  site.set_blocks(home, [own("hello", 0, :title)])
  banner = site.make_master(home, Span { start: 0, end: 1 }, "Banner", any_stamp)
  added = addition(copy_of("y", 1, banner), "box")
  site.set_blocks(home, [copy_of("a", 0, card_id), added])
  expect site.is_in_use(banner)
  site.set_blocks(:master(banner), [copy_of("x", 0, card_id), added])
  expect publish(site, banner, []) fails WouldContainItself {}
}
