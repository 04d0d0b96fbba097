// Cut, Copy and Paste, from end to end on the sample site.
import test_tabs { BrowserTab, css }
import ../backups
import ../sample/nursery
import ../views/steps {
  card_names, change_unheard, choose, copies, exported, go_to, last_message, make_master,
  mark_sold_out, open_master, open_page, outermost_layers, pick, pick_card, pick_layer, run_command,
  shift_pick, shown, stored_site,
}

with test_tabs

const big_characters = ".canvas .s-band:nth-child(4)"
const grower = "We’re looking for a grower who likes early mornings."

fn expect_review(tab: BrowserTab, changed_pages: Int) {
  tab.click("Review and publish")
  expect tab.texts(css("dialog header p"))[0].starts_with("{changed_pages} pages change.")
  expect tab.count(css(".orphans")) == 0
}

fn copy_big_characters() -> BrowserTab {
  tab = open_page("Shop")
  pick(tab, "heading", "Big characters")
  tab.press("control+c")
  tab
}

test "a copy is pasted with its overrides, stays linked, and is edited by itself" {
  set_time_limit(120s)
  tab = copy_big_characters()
  go_to(tab, "Pages", "Jobs")
  pick(tab, "title", "Jobs")
  tab.press("control+v")
  expect outermost_layers(tab) == ["Header", "Section", "Bestsellers", "Offer banner", "Footer"]
  expect tab.texts(css("[aria-selected=true] .layer")) == ["Bestsellers"]
  expect tab.is_visible("19 overrides")
  expect card_names(tab) == ["Parlor palm", "Rubber plant", "Lemon tree"]

  pick(tab, "heading", "Big characters")
  tab.type("Words", "Meet the team")
  go_to(tab, "Pages", "Shop")
  expect shown(tab, "heading") == ["Easy to love", "Big characters"]
  go_to(tab, "Masters", "Plant card")
  pick(tab, "subheading", "Boston fern")
  tab.click("Text color: Navy")
  expect_review(tab, 9)
}

test "a card that's pasted twice in a copy is two additions, which wrap and outlast a reload" {
  set_time_limit(120s)
  tab = open_page("Spring sale")
  tab.resize(1440, 1400)
  pick_card(tab, ".canvas .s-card:first-child")
  tab.click("Copy")
  go_to(tab, "Pages", "Shop")
  pick_card(tab, "{big_characters} .s-card:nth-child(3)")
  for _ in 0..2 { tab.click("Paste") }
  plants: List<Text> = ["Parlor palm", "Rubber plant", "Lemon tree", "Tulip bulbs"]
  expect card_names(tab)[3..] == plants + ["Tulip bulbs"] and tab.is_visible("21 overrides")

  tab.click(css("{big_characters} .s-card:last-child .s-subheading"))
  tab.type("Words", "Crocus bulbs")
  if each(false, true) { tab.reload() }
  expect card_names(tab)[3..] == plants + ["Crocus bulbs"]
  pick(tab, "heading", "Big characters")
  expect tab.is_visible("21 overrides")
  cards = tab.bounding_boxes(css("{big_characters} .s-card"))
  expect cards[3..].all(card => card.y > cards[2].y and (card.width - cards[2].width).abs() < 0.1)
  go_to(tab, "Pages", "Spring sale")
  expect card_names(tab) == ["Tulip bulbs", "Sunflower kit"]
}

test "blocks are pasted as they were when they were taken, and in a master go to its draft" {
  set_time_limit(120s)
  tab = open_page("Jobs")
  pick(tab, "paragraph", grower)
  tab.press("meta+c")
  tab.type("Words", "No jobs today")
  go_to(tab, "Masters", "Footer")
  pick(tab, "caption", "© 2027 Fern & Field")
  tab.press("meta+v")
  expect shown(tab, "caption + .s-paragraph") == [grower]
  for page in ["Home", "Jobs"] {
    go_to(tab, "Pages", page)
    expect not shown(tab, "paragraph").has(grower)
  }

  go_to(tab, "Masters", "Footer")
  expect_review(tab, 19)
}

test "several blocks are pasted together, are all selected, and are one step for Undo" {
  set_time_limit(120s)
  tab = open_page("Jobs")
  pick(tab, "title", "Jobs")
  tab.type("Words", "Work")
  before = stored_site(tab)
  shift_pick(tab, "button", "Write to us")
  tab.click("Copy")
  expect stored_site(tab) == before

  pick(tab, "caption", "This month")
  tab.click("Paste")
  expect tab.texts(css(".picked.added")) == ["Work", grower, "Write to us"]
  tab.click("Undo")
  expect stored_site(tab) == before
}

fn expect_refusal(tab: BrowserTab, reason: Str) {
  before = stored_site(tab)
  tab.press("control+v")
  expect stored_site(tab) == before and last_message(tab) == "Nothing was pasted. {reason}"
}

test "a paste that would make a loop, or has nowhere to go, changes nothing and says why" {
  set_time_limit(120s)
  tab = copy_big_characters()
  go_to(tab, "Masters", "Button")
  expect_refusal(tab, "A copy of Bestsellers would make a loop, and Button can’t contain itself.")
  tab.click("Pages")
  expect_refusal(tab, "Open a page or a master first.")
  tab.click("Open Jobs")
  choose(tab, "More", "Delete page")
  tab.back()
  expect_refusal(tab, "Open a page or a master first.")
}

test "a paste that would orphan an override is refused, until the master has the block again" {
  set_time_limit(120s)
  tab = copy_big_characters()
  go_to(tab, "Masters", "Plant card")
  pick(tab, "caption", "From $18")
  for button in ["Delete", "Review and publish", "Discard 5 orphaned overrides", "Publish"] {
    tab.click(button)
  }

  go_to(tab, "Pages", "Jobs")
  expect_refusal(
    tab,
    "It overrides or adds to a block that Bestsellers no longer has. Undo that change, or copy it again.",
  )
  tab.click("Undo")
  go_to(tab, "Pages", "Jobs")
  tab.click("Paste")
  expect tab.is_visible("19 overrides")
}

test "a copy isn't pasted in a site that lacks its master" {
  set_time_limit(120s)
  tab = copy_big_characters()
  tab.click("Pages")
  choose(tab, "More", "Start a blank site")
  for button in ["Replace", "Open Home"] { tab.click(button) }
  expect_refusal(tab, "It has a copy of Bestsellers, which isn’t in the site any more.")
}

test "cutting and pasting moves two cards to another page, and two Undos take that back" {
  set_time_limit(120s)
  tab = open_page("Plant care")
  pick(tab, "subheading", "Check before you water")
  shift_pick(tab, "subheading", "Turn the pot")
  tab.press("control+x")
  expect card_names(tab) == ["Go up one size"]

  go_to(tab, "Pages", "Workshops")
  pick_card(tab, ".canvas .s-card:nth-child(2)")
  tab.press("control+v")
  moved: List<Text> = ["Check before you water", "Turn the pot"]
  expect card_names(tab) == ["Taking cuttings", "Tying a bouquet"] + moved
  expect tab.texts(css(".picked > .s-subheading")) == moved and tab.is_visible("2 blocks")

  tab.click("Undo")
  expect card_names(tab) == ["Taking cuttings", "Tying a bouquet"]
  tab.click("Undo")
  expect card_names(tab) == moved + ["Go up one size"] and tab.is_disabled("Undo")
  expect stored_site(tab) == backups.write(nursery.site())
}

test "a pasted copy brings what it hides and adds, and an addition can be cut out of it" {
  set_time_limit(120s)
  tab = mark_sold_out()
  pick(tab, "heading", "Big characters")
  tab.click("Copy")

  go_to(tab, "Pages", "Contact")
  expect tab.is_disabled("Cut") and tab.is_disabled("Copy")
  tab.click("Paste")
  expect outermost_layers(tab) == ["Header", "Section", "Offer banner", "Footer", "Bestsellers"]
  expect tab.is_visible("21 overrides") and tab.texts(css(".canvas .added")) == ["Sold out"]
  html = exported(tab, "Contact contact.html")
  expect html.contains("rubber-plant.html") and not html.contains("lemon-tree.html")

  pick(tab, "caption", "Sold out")
  tab.click("Cut")
  pick(tab, "title", "Contact")
  tab.click("Paste")
  expect shown(tab, "title + .s-caption") == ["Sold out"]
    and tab.count(css(".added, .is-added")) == 0
  pick(tab, "heading", "Big characters")
  expect tab.is_visible("20 overrides")
  go_to(tab, "Pages", "Shop")
  pick(tab, "heading", "Big characters")
  expect tab.is_visible("21 overrides")
}

test "cutting a copy's outermost block takes the copy, which can become an addition" {
  set_time_limit(120s)
  tab = open_page("Jobs")
  pick(tab, "button", "Write to us")
  tab.press("meta+x")
  expect copies(tab) == ["Header", "Offer banner", "Footer"]
  pick(tab, "caption", "This month")
  tab.press("meta+v")
  expect shown(tab, "bar:nth-child(3) :not(:has(*))")
    == ["This month", "Write to us", "Free delivery on orders over $40", "See the details"]
  expect tab.texts(css(".canvas .added")) == ["Write to us"] and tab.is_visible("Copy of Button")
  pick(tab, "button", "Write to us")
  expect tab.value("Link") == "mailto:hello@example.com"
}

test "a master's block isn't cut from a copy, and what's kept is for this tab until a reload" {
  set_time_limit(120s)
  tab = open_page("Shop")
  before = shown(tab, "page")
  expect tab.is_disabled("Paste")
  pick(tab, "caption", "From $45")
  tab.press("control+x")
  expect last_message(tab).starts_with("That block belongs to a master, so it can’t be cut here.")
  expect tab.is_disabled("Paste")
  tab.press("control+c")
  expect not tab.is_disabled("Paste") and open_page("Shop").is_disabled("Paste")
  tab.press_in("Words", "control+v")
  expect shown(tab, "page") == before and tab.is_disabled("Undo") and stored_site(tab) is none
  tab.reload()
  expect tab.is_disabled("Paste")
}

test "what's kept outlasts the keys in a text field, and a Cut that isn't made" {
  set_time_limit(120s)
  tab = open_page("Jobs")
  pick(tab, "title", "Jobs")
  tab.type("Words", "Work")
  tab.click("Copy")
  pick(tab, "paragraph", grower)
  for keys in ["control+c", "control+x", "meta+c", "meta+x"] { tab.press_in("Words", keys) }
  pick(tab, "caption", "This month")
  tab.click("Cut")

  pick(tab, "paragraph", grower)
  change_unheard(tab)
  for button in ["Cut", "Paste"] { tab.click(button) }
  expect shown(tab, "stack:has(> .s-title) > *") == ["Work", grower, "Work", "Write to us"]
}

test "all three work from the Ctrl+K list, and from the layers" {
  set_time_limit(120s)
  tab = open_page("Jobs")
  is_by_keys = each(false, true)
  for (layer, command, keys) in [
    ("Footer", "copy", "control+c"),
    ("Header", "paste", "control+v"),
    ("Offer banner", "cut", "control+x"),
    ("Header", "paste", "control+v"),
  ] {
    pick_layer(tab, layer)
    if is_by_keys { tab.press(keys) } else { run_command(tab, command) }
  }

  expect outermost_layers(tab) == ["Header", "Offer banner", "Footer", "Section", "Footer"]
}

test "a block that's cut and pasted in a master keeps the overrides on it" {
  set_time_limit(120s)
  tab = open_master("Plant card")
  pick(tab, "caption", "From $18")
  tab.click("Cut")
  pick(tab, "picture", "🌿")
  for _ in 0..2 { tab.click("Paste") }
  expect_review(tab, 8)
  tab.click("Publish")
  go_to(tab, "Pages", "Shop")
  expect tab.texts(css("{big_characters} .s-card:last-child > *"))[..4]
    == ["🍋", "From $45", "From $18", "Lemon tree"]
}

test "a master that's made after an Undo isn't taken for the one that was undone" {
  set_time_limit(120s)
  tab = open_page("Jobs")
  pick(tab, "title", "Jobs")
  make_master(tab, "Pitch")
  for button in ["Copy", "Undo"] { tab.click(button) }
  lost = "It has a copy of Pitch, which isn’t in the site any more."
  expect_refusal(tab, lost)
  for button in ["Redo", "Paste"] { tab.click(button) }
  expect shown(tab, "title") == ["Jobs", "Jobs"]

  for _ in 0..2 { tab.click("Undo") }
  pick(tab, "title", "Jobs")
  shift_pick(tab, "paragraph", grower)
  make_master(tab, "Opening")
  expect_refusal(tab, lost)
}

test "the keys still work once a Cut has disabled or removed what had the focus" {
  set_time_limit(120s)
  tab = open_page("Jobs")
  pick_layer(tab, "Offer banner")
  if each(true, false) { tab.click("Cut") } else { tab.press("control+x") }
  tab.press("control+v")
  expect outermost_layers(tab) == ["Header", "Section", "Footer", "Offer banner"]
}
