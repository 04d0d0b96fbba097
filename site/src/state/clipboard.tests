// Cut, Copy and Paste, from end to end on the sample site.
import test_tabs { BrowserTab, css, open_tab }
import ../views/steps { choose, copies, go_to, open_master, open_page, pick, shift_pick, shown }

with test_tabs

const big_characters = ".canvas .s-band:nth-child(4)"
const grower = "We’re looking for a grower who likes early mornings."

// Clicks the edge of a card, where none of its blocks are.
fn pick_card(tab: BrowserTab, selector: Str) {
  tab.point_at(css(selector), 6.0, 40.0)
  tab.pointer_down()
  tab.pointer_up()
}

fn outermost_layers(tab: BrowserTab) -> List<Text> { tab.texts(css("[aria-level='1'] .layer")) }
fn card_names(tab: BrowserTab) -> List<Text> { shown(tab, "card > .s-subheading") }
fn stored_site(tab: BrowserTab) -> Text? { tab.stored(:local, "site") }
fn last_message(tab: BrowserTab) -> Text { tab.texts(css(".toast"))[0].replace(" ×", "") }

fn expect_review(tab: BrowserTab, changed_pages: Int) {
  tab.click("Review and publish")
  expect tab.texts(css("dialog header p"))[0].starts_with("{changed_pages} pages change.")
  expect tab.count(css(".orphans")) == 0
}

fn copy_big_characters() -> BrowserTab {
  tab = open_page("Shop")
  pick(tab, "heading", "Big characters")
  tab.press("control+c")
  tab
}

test "a copy is pasted with its overrides, stays linked, and is edited by itself" {
  set_time_limit(120s)
  tab = copy_big_characters()
  go_to(tab, "Pages", "Jobs")
  pick(tab, "title", "Jobs")
  tab.press("control+v")
  expect outermost_layers(tab) == ["Header", "Section", "Bestsellers", "Offer banner", "Footer"]
  expect tab.texts(css("[aria-selected=true] .layer")) == ["Bestsellers"]
  expect tab.is_visible("19 overrides")
  expect card_names(tab) == ["Parlor palm", "Rubber plant", "Lemon tree"]

  pick(tab, "heading", "Big characters")
  tab.type("Words", "Meet the team")
  go_to(tab, "Pages", "Shop")
  expect shown(tab, "heading") == ["Easy to love", "Big characters"]
  go_to(tab, "Masters", "Plant card")
  pick(tab, "subheading", "Boston fern")
  tab.click("Text color: Navy")
  expect_review(tab, 9)
}

test "a card that's pasted twice in a copy is two additions, which wrap and outlast a reload" {
  set_time_limit(120s)
  tab = open_page("Spring sale")
  tab.resize(1440, 1400)
  pick_card(tab, ".canvas .s-card:first-child")
  tab.click("Copy")
  go_to(tab, "Pages", "Shop")
  pick_card(tab, "{big_characters} .s-card:nth-child(3)")
  for _ in 0..2 { tab.click("Paste") }
  plants: List<Text> = ["Parlor palm", "Rubber plant", "Lemon tree", "Tulip bulbs"]
  expect card_names(tab)[3..] == plants + ["Tulip bulbs"] and tab.is_visible("21 overrides")

  tab.click(css("{big_characters} .s-card:last-child .s-subheading"))
  tab.type("Words", "Crocus bulbs")
  if each(false, true) { tab.reload() }
  expect card_names(tab)[3..] == plants + ["Crocus bulbs"]
  pick(tab, "heading", "Big characters")
  expect tab.is_visible("21 overrides")
  cards = tab.bounding_boxes(css("{big_characters} .s-card"))
  expect cards[3..].all(card => card.y > cards[2].y and (card.width - cards[2].width).abs() < 0.1)
  go_to(tab, "Pages", "Spring sale")
  expect card_names(tab) == ["Tulip bulbs", "Sunflower kit"]
}

test "blocks are pasted as they were when they were taken, and in a master go to its draft" {
  set_time_limit(120s)
  tab = open_page("Jobs")
  pick(tab, "paragraph", grower)
  tab.press("meta+c")
  tab.type("Words", "No jobs today")
  go_to(tab, "Masters", "Footer")
  pick(tab, "caption", "© 2027 Fern & Field")
  tab.press("meta+v")
  expect shown(tab, "caption + .s-paragraph") == [grower]
  for page in ["Home", "Jobs"] {
    go_to(tab, "Pages", page)
    expect not shown(tab, "paragraph").has(grower)
  }

  go_to(tab, "Masters", "Footer")
  expect_review(tab, 19)
}

test "several blocks are pasted together, are all selected, and are one step for Undo" {
  set_time_limit(120s)
  tab = open_page("Jobs")
  pick(tab, "title", "Jobs")
  tab.type("Words", "Work")
  before = stored_site(tab)
  shift_pick(tab, "button", "Write to us")
  tab.click("Copy")
  expect stored_site(tab) == before

  pick(tab, "caption", "This month")
  tab.click("Paste")
  expect tab.texts(css(".picked.added")) == ["Work", grower, "Write to us"]
  tab.click("Undo")
  expect stored_site(tab) == before
}

fn expect_refusal(tab: BrowserTab, reason: Str) {
  before = stored_site(tab)
  tab.press("control+v")
  expect stored_site(tab) == before and last_message(tab) == "Nothing was pasted. {reason}"
}

test "a paste that would make a loop, or has nowhere to go, changes nothing and says why" {
  set_time_limit(120s)
  tab = copy_big_characters()
  go_to(tab, "Masters", "Button")
  expect_refusal(tab, "A copy of Bestsellers would make a loop, and Button can’t contain itself.")
  tab.click("Pages")
  expect_refusal(tab, "Open a page or a master first.")
  tab.click("Open Jobs")
  choose(tab, "More", "Delete page")
  tab.back()
  expect_refusal(tab, "Open a page or a master first.")
}

test "a paste that would orphan an override is refused, until the master has the block again" {
  set_time_limit(120s)
  tab = copy_big_characters()
  go_to(tab, "Masters", "Plant card")
  pick(tab, "caption", "From $18")
  for button in ["Delete", "Review and publish", "Discard 5 orphaned overrides", "Publish"] {
    tab.click(button)
  }

  go_to(tab, "Pages", "Jobs")
  expect_refusal(
    tab,
    "It overrides or adds to a block that Bestsellers no longer has. Undo that change, or copy it again.",
  )
  tab.click("Undo")
  go_to(tab, "Pages", "Jobs")
  tab.click("Paste")
  expect tab.is_visible("19 overrides")
}

test "a copy isn't pasted in a site that lacks its master" {
  set_time_limit(120s)
  tab = copy_big_characters()
  tab.click("Pages")
  choose(tab, "More", "Start a blank site")
  for button in ["Replace", "Open Home"] { tab.click(button) }
  expect_refusal(tab, "It has a copy of Bestsellers, which isn’t in the site any more.")
}
