// Short visits to the sample site, each through one of its main jobs. The first is the example in
// README.md.
import test_tabs { css, open_tab }
import ./steps {
  card_names, choose, exported, go_to, make_master, mark_sold_out, open_master, open_page,
  outermost_layers, pick, pick_card, pick_layer, shift_pick_layer, shown,
}

with test_tabs

test "a master's new words are reviewed, reach every copy, and leave the overrides alone" {
  set_time_limit(120s)
  tab = open_master("Plant card")
  pick(tab, "button", "Take a look")
  tab.type("Words", "Buy now")
  expect tab.is_visible("This draft would change 8 of 8 pages.")
  tab.click("Review and publish")
  expect tab.is_visible("8 pages change. It also changes inside Bestsellers.")
  expect tab.is_visible("Every override is kept.")
  tab.click("Publish")

  go_to(tab, "Pages", "Shop")
  expect shown(tab, "card > .s-button") == List.filled(6, Text("Buy now"))
  expect card_names(tab).last() == "Lemon tree"
  expect shown(tab, "card > .s-caption").last() == "From $45"
  expect exported(tab, "Shop shop.html").contains(`href="lemon-tree.html">Buy now</a>`)
  go_to(tab, "Pages", "Spring sale")
  expect shown(tab, "card > .s-button") == ["Take a look", "Take a look"]
}

test "a hidden copy that's moved to another page is shown again with all that it hid and added" {
  set_time_limit(120s)
  tab = mark_sold_out()
  expect tab.is_visible("21 overrides")

  // The fourth of the outermost rows is the second Bestsellers.
  tab.click(css("[aria-level='1']:nth-child(4 of [aria-level='1']) .layer"))
  tab.click("Hide")
  expect tab.is_visible("22 overrides")
  tab.click("Cut")
  go_to(tab, "Pages", "Jobs")
  pick(tab, "title", "Jobs")
  tab.click("Paste")
  expect card_names(tab) == []

  tab.reload()
  pick_layer(tab, "Bestsellers")
  tab.click("Show")
  expect tab.is_visible("21 overrides") and card_names(tab).size == 3
  expect shown(tab, "card:last-child > *")[3..] == ["From $45", "Sold out"]
}

test "a whole page is hidden and shown again, apart from the copy that was already hidden" {
  set_time_limit(120s)
  tab = open_page("Jobs")
  pick_layer(tab, "Offer banner")
  tab.click("Hide")
  pick_layer(tab, "Header")
  shift_pick_layer(tab, "Footer")
  tab.click("Hide")
  expect tab.is_visible("Everything here is hidden. Show it again from the layers.")

  tab.click("Show")
  expect outermost_layers(tab) == ["Header", "Section", "Offer banner", "Footer"]
  expect tab.texts(css("[aria-level='1'] .is-hidden")) == ["Offer banner"]
  expect shown(tab, "page > *").size == 3
  pick_layer(tab, "Offer banner")
  tab.click("Show")
  expect tab.is_visible("This copy has no overrides, so it follows its master exactly.")
}

test "a card stays left alone when it's pasted on a page, but not once it has been in a master" {
  set_time_limit(120s)
  tab = open_tab("/?show=lookalikes")
  for _ in 0..2 {
    tab.click(css("article:nth-child(2) button", text: "Leave alone"))
  }

  go_to(tab, "Pages", "Spring sale")
  pick_card(tab, ".canvas .s-card:first-child")
  tab.click("Copy")
  go_to(tab, "Pages", "Contact")
  tab.click("Paste")
  go_to(tab, "Masters", "Testimonial")
  for button in ["Paste", "Copy"] { tab.click(button) }
  go_to(tab, "Pages", "Jobs")
  for button in ["Paste", "Lookalikes"] { tab.click(button) }

  expect tab.texts(css("article h2")) == [
    "Plant card on Jobs",
    "Offer banner on Spring sale",
    "Offer banner on Open day",
    "Footer on Press",
  ]
  expect tab.is_visible("Show 3 left alone")
}

test "Undo takes back the last 200 changes, and no more" {
  set_time_limit(600s)
  tab = open_page("Jobs")
  pick(tab, "title", "Jobs")
  tab.type("Words", "Work")
  for _ in 0..100 {
    for color in ["Navy", "Plum"] { tab.click("Text color: {color}") }
  }

  for _ in 0..199 { tab.click("Undo") }
  expect tab.is_enabled("Undo")
  tab.click("Undo")
  expect tab.is_disabled("Undo") and shown(tab, "title") == ["Work"]
  expect (tab.attribute(css(".canvas .s-title"), "style") else "") == ""
}

test "a master with no copies is deleted with its draft, and Undo brings back both" {
  set_time_limit(120s)
  tab = open_page("Jobs")
  pick(tab, "title", "Jobs")
  make_master(tab, "Big")
  tab.click("Detach")
  go_to(tab, "Masters", "Big")
  pick(tab, "title", "Jobs")
  tab.type("Words", "Work")
  expect tab.texts(css("nav .count"))[1] == "10" and tab.is_visible("1 unpublished draft")

  choose(tab, "More", "Delete master")
  expect tab.is_visible("Deleted Big. Undo brings it back.")
  expect tab.count(css(".tile")) == 9 and tab.count(css(".badge.warning")) == 0
  tab.click("Undo")
  expect tab.texts(css("h1")) == ["Big"] and shown(tab, "title") == ["Work"]
  expect tab.is_visible("1 unpublished draft")
}

test "a blank site can lose its only page and gain another, and Undo brings back the sample" {
  set_time_limit(120s)
  tab = open_tab("/")
  choose(tab, "More", "Start a blank site")
  for button in ["Replace", "Open Home"] { tab.click(button) }
  expect tab.is_visible("There’s nothing here yet. Add a block to begin.")
  choose(tab, "More", "Delete page")
  expect tab.is_visible("There are no pages yet.") and tab.is_disabled("Export")

  tab.click("New page")
  tab.type("Name", "Über uns")
  tab.click("Create page")
  expect tab.is_visible("index.html") and tab.is_enabled("Export")
  for _ in 0..3 { tab.click("Undo") }
  expect tab.texts(css("nav .count"))[..2] == ["20", "9"]
}

test "Phone width stacks the cards without changing the site, and a phone can use the layers" {
  set_time_limit(120s)
  tab = open_page("Plant care")
  tab.resize(1440, 900)
  tab.click("Phone width")
  stacked = tab.bounding_boxes(css(".canvas .s-card"))
  expect tab.bounding_box(css(".canvas .s-page")).width == 390.0 and tab.is_disabled("Undo")
  expect stacked.map(card => card.width) == [350.0, 350.0, 350.0]
  expect stacked[0].y < stacked[1].y < stacked[2].y

  tab.click("Phone width")
  beside = tab.bounding_boxes(css(".canvas .s-card"))
  expect beside.map(card => card.y) == List.filled(3, beside[0].y)

  tab.resize(390, 800)
  tab.click("Layers")
  pick_layer(tab, "Header")
  tab.click("Selection")
  expect tab.is_visible("Copy of Header")
}
