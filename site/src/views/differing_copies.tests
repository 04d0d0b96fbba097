// Copies that hide blocks and have additions, from end to end on the sample site.
import test_tabs { BrowserTab, css, open_tab }
import ./downloaded_zip { unzip }
import ./steps {
  card_names, choose, copies, dead_links, exported, exported_zip, go_to, open_backup, open_master,
  open_page, orphan_column, pick, pick_card, pick_layer, place_copy, save_backup, shown,
}

with test_tabs

const lemon_card = ".canvas .s-band:nth-child(4) .s-card:nth-child(3)"
const blurb = "Blossom in May, fruit by winter."

// Like `steps.mark_sold_out`, but it's the Delete key that hides the button.
fn sell_out_by_delete() -> BrowserTab {
  tab = open_page("Shop")
  tab.click(css("{lemon_card} .s-button"))
  tab.press("delete")
  pick(tab, "caption", "From $45")
  add_caption(tab, "Sold out")
  tab
}

fn add_caption(tab: BrowserTab, words: Str) {
  choose(tab, "Add block", "Caption")
  tab.type("Words", words)
}

fn lemon_on_shop(tab: BrowserTab) -> List<Text> {
  go_to(tab, "Pages", "Shop")
  shown(tab, "band:nth-child(4) .s-columns > :nth-child(3) > *")
}

fn all_files(tab: BrowserTab) -> List<(Text, List<u8>)> {
  unzip(exported_zip(tab)).map(file => (file.name, file.body))
}

// Opens the review, and returns one column of its orphans.
fn review(tab: BrowserTab, column: Int = 1) -> List<Text> {
  tab.click("Review and publish")
  orphan_column(tab, column)
}

fn publish_to_pages(tab: BrowserTab, changed_pages: Int) {
  expect review(tab) == []
  expect tab.texts(css("dialog header p"))[0].starts_with("{changed_pages} pages change.")
  tab.click("Publish")
}

test "a card that's marked sold out stays so, and its hidden link is neither exported nor dead" {
  set_time_limit(120s)
  tab = sell_out_by_delete()
  expect tab.is_visible("21 overrides")
  tab.reload()
  sold_out: List<Text> = ["🍋", "Lemon tree", blurb, "From $45", "Sold out"]
  expect lemon_on_shop(tab) == sold_out

  other = open_tab("/", browser: "teammate")
  open_backup(other, save_backup(tab))
  expect lemon_on_shop(other) == sold_out
  pick(other, "subheading", "Lemon tree")
  expect other.is_visible("21 overrides")

  html = exported(tab, "Shop shop.html")
  expect html.split_text("Take a look").list().size - 1 == 5
    and not html.contains("lemon-tree.html")
  go_to(tab, "Pages", "Lemon tree")
  choose(tab, "More", "Delete page")
  expect dead_links(tab) == []

  go_to(tab, "Pages", "Shop")
  pick(tab, "caption", "Sold out")
  tab.click(css(".layer.is-hidden"))
  tab.click("Show Take a look")
  expect tab.is_visible("20 overrides") and dead_links(tab) == ["lemon-tree.html", "1 page: Shop"]
}

test "an addition follows the price, and comes last once the price has gone" {
  set_time_limit(120s)
  tab = sell_out_by_delete()
  go_to(tab, "Masters", "Plant card")
  pick(tab, "caption", "From $18")
  tab.click("Move earlier")
  publish_to_pages(tab, 8)
  expect lemon_on_shop(tab) == ["🍋", "Lemon tree", "From $45", "Sold out", blurb]

  go_to(tab, "Masters", "Plant card")
  pick(tab, "caption", "From $18")
  tab.click("Delete")
  expect review(tab, column: 5).map(value => value.starts_with("“From $")) == List.filled(5, true)
  for button in ["Discard 5 orphaned overrides", "Publish"] { tab.click(button) }
  expect lemon_on_shop(tab) == ["🍋", "Lemon tree", blurb, "Sold out"]
}

test "an addition whose layout block goes is listed, and is moved or discarded" {
  set_time_limit(120s)
  tab = sell_out_by_delete()
  go_to(tab, "Masters", "Plant card")
  pick_layer(tab, "Card")
  choose(tab, "Wrap in", "Stack")
  pick_layer(tab, "Card")
  tab.click("Unwrap")
  expect review(tab) == ["Shop"] and orphan_column(tab, 5) == ["Caption “Sold out”"]
  expect tab.texts(css(".rescue option")) == ["Stack"] and tab.is_disabled("Publish")

  is_moved = each(true, false)
  tab.click(if is_moved { "Move 1 override to it" } else { "Discard 1 orphaned override" })
  tab.click("Publish")
  card: List<Text> = ["🍋", "Lemon tree", blurb, "From $45", "Sold out"]
  expect lemon_on_shop(tab) == card[..if is_moved { 5 } else { 4 }]
}

// The names of the cards that show a caption.
fn cards_with(tab: BrowserTab, words: Str) -> List<Text> {
  go_to(tab, "Pages", "Shop")
  names = card_names(tab)
  cards = shown(tab, "card")
  names.filter(name => cards[names.find(name) else 0].contains(words))
}

test "a master can hide a line that a few copies show" {
  set_time_limit(120s)
  tab = open_master("Plant card")
  pick(tab, "caption", "From $18")
  add_caption(tab, "Sale")
  tab.click("Hide")
  publish_to_pages(tab, 0)

  before = all_files(tab)
  for button in ["Lookalikes", "Adopt all 5"] { tab.click(button) }
  expect all_files(tab) == before

  go_to(tab, "Masters", "Bestsellers")
  pick(tab, "caption", "From $12")
  tab.click(css(".layer.is-hidden"))
  tab.click("Show")
  publish_to_pages(tab, 8)
  expect cards_with(tab, "Sale") == ["Desert cactus", "Rubber plant"]
  pick(tab, "band:nth-child(4) .s-caption", "Sale")
  tab.click("Hide")
  expect cards_with(tab, "Sale") == ["Desert cactus"]

  go_to(tab, "Masters", "Plant card")
  tab.click(css(".layer.is-hidden"))
  tab.click("Delete")
  expect review(tab) == ["Shop", "Bestsellers (master)"]
  expect orphan_column(tab, 5) == ["Hidden", "Shown"]
}

test "a copy that's added follows its master, and stays a copy when the row is detached" {
  set_time_limit(120s)
  tab = open_page("Shop")
  pick_card(tab, lemon_card)
  place_copy(tab, "Plant card")
  expect shown(tab, "band:nth-child(4) .s-columns > .s-card > .s-subheading")
    == ["Parlor palm", "Rubber plant", "Lemon tree", "Boston fern"]

  go_to(tab, "Masters", "Plant card")
  pick(tab, "subheading", "Boston fern")
  tab.click("Text color: Navy")
  publish_to_pages(tab, 8)
  go_to(tab, "Pages", "Shop")
  expect shown(tab, "card > .s-subheading[style*='color: rgb(36, 64, 122)']").size == 7

  before = exported(tab, "Shop shop.html")
  pick(tab, "heading", "Big characters")
  tab.click("Detach")
  expect exported(tab, "Shop shop.html") == before
  expect copies(tab).count(name => name == "Plant card") == 4 and tab.count(css(".added")) == 0
}

test "a copy that's added and hidden still counts toward a loop" {
  set_time_limit(120s)
  tab = open_master("Testimonial")
  pick(tab, "quote", "The first plant I haven’t killed.")
  place_copy(tab, "Newsletter")
  pick(tab, "paragraph", "One short note a month on what to water, pot and prune.")
  place_copy(tab, "Plant card")
  pick(tab, "picture", "🌿")
  pick_layer(tab, "Card")
  tab.click("Hide")
  publish_to_pages(tab, 3)

  go_to(tab, "Pages", "Home")
  expect shown(tab, "hero .s-subheading") == ["Letters from the greenhouse"]
  expect shown(tab, "hero .s-card") == []
  go_to(tab, "Masters", "Plant card")
  tab.click("Place a copy")
  expect tab.is_disabled("Place Testimonial")
  expect tab.is_visible("It would make a loop: Testimonial › Plant card")
}

test "a master's addition can be overridden, and keeps that when its copy is detached" {
  set_time_limit(120s)
  tab = open_master("Bestsellers")
  pick(tab, "caption", "From $12")
  add_caption(tab, "New")
  publish_to_pages(tab, 8)
  go_to(tab, "Pages", "Shop")
  pick(tab, "band:nth-child(4) .s-caption", "New")
  tab.type("Words", "Back in stock")

  go_to(tab, "Masters", "Bestsellers")
  pick(tab, "subheading", "Desert cactus")
  tab.click("Detach")
  publish_to_pages(tab, 0)
  expect cards_with(tab, "New") == ["Desert cactus"]
  expect cards_with(tab, "Back in stock") == ["Rubber plant"]
}
