import test_tabs { BrowserTab, css, open_tab }
import ../backups
import ../content { Field }
import ./steps {
  choose, exported, exported_zip, go_to, make_master, open_master, open_page, orphan_column, pick,
  place_copy, publish, save_backup, shown,
}

with test_tabs

fn remove_the_price() -> BrowserTab {
  tab = open_master("Plant card")
  pick(tab, "caption", "From $18")
  tab.click("Delete")
  tab
}

test "a change spreads through nested masters when it's published, and Undo takes it back" {
  tab = open_master("Logo")
  pick(tab, "subheading", "🌿 Fern & Field")
  tab.type("Words", "F&F")
  tab.click("Review and publish")
  expect tab.is_visible("20 pages change. It also changes inside Footer, Header.")
  expect tab.is_visible("Every override is kept.")

  // The footer of Press was built by hand.
  expect tab.texts(css("[role=tab] small"))[18..] == ["2 changed", "1 changed"]
  tab.click(css("[role=tab] span", text: "Press"))
  expect tab.texts(css(".pair [data-change=changed]")) == ["🌿 Fern & Field", "F&F"]
  expect tab.texts(css(".pair .s-title")).is_empty()
  tab.click("Whole page")
  expect tab.texts(css(".pair .s-title")) == ["In the press", "In the press"]
  tab.click("Publish")
  go_to(tab, "Pages", "Jobs")
  expect shown(tab, "subheading").count(words => words == "F&F") == 2
  tab.click("Undo")
  expect tab.is_visible("This draft would change 20 of 20 pages.")
}

test "orphans are listed, and have to be accepted before they're discarded" {
  tab = remove_the_price()
  expect tab.is_visible("5 overrides at risk")
  tab.click("Review and publish")
  expect orphan_column(tab, 1)
    == ["Shop", "Shop", "Shop", "Bestsellers (master)", "Bestsellers (master)"]
  expect orphan_column(tab, 2)[2..4] == ["Bestsellers", "Plant card"]
  expect orphan_column(tab, 3)[2..4] == ["Caption “From $26”", "Caption “From $18”"]
  expect orphan_column(tab, 4).all(setting => setting == "Words")
  expect orphan_column(tab, 5)
    == ["“From $32”", "“From $18”", "“From $45”", "“From $12”", "“From $26”"]
  expect tab.is_disabled("Publish")
  tab.click("Discard 5 orphaned overrides")
  tab.click("Publish")
  expect tab.is_visible("Published. 8 pages changed.")
  go_to(tab, "Pages", "Shop")
  pick(tab, "subheading", "Lemon tree")
  expect tab.is_visible("16 overrides")
}

test "a block's words and its color are listed as separate orphans" {
  tab = open_master("Plant card")
  pick(tab, "picture", "🌿")
  tab.click("Delete")
  expect tab.is_visible("10 overrides at risk")
  tab.click("Review and publish")
  expect orphan_column(tab, 4)[..2] == ["Words", "Background"]
  expect orphan_column(tab, 5)[..2] == ["“🌴”", "#d6e6f0"]
}

test "an orphan that another tab adds has to be accepted too" {
  tab = remove_the_price()
  tab.click("Review and publish")
  tab.click("Discard 5 orphaned overrides")
  other = open_page("Home")
  pick(other, "caption", "From $12")
  other.type("Words", "Sold out")
  expect orphan_column(tab, 5)[0] == "“Sold out”"
  expect not tab.is_checked("Discard 6 orphaned overrides") and tab.is_disabled("Publish")
}

test "a review can't publish a master that another tab has removed" {
  tab = remove_the_price()
  tab.click("Review and publish")
  expect tab.is_visible("Publish")
  other = open_tab("/")
  choose(other, "More", "Start a blank site")
  other.click("Replace")
  expect not tab.is_visible("Publish") and tab.is_visible("See all pages")

  expect backups.read(save_backup(other).utf8_lossy())?.library.masters is some([])
}

test "orphans can be moved to the block that replaces theirs" {
  tab = remove_the_price()
  pick(tab, "subheading", "Boston fern")
  choose(tab, "Add block", "Quote")
  tab.click("Review and publish")
  tab.click("Move 5 overrides to it")
  tab.click("Publish")
  go_to(tab, "Pages", "Shop")
  expect shown(tab, "quote")
    == ["New quote", "From $12", "From $26", "From $32", "From $18", "From $45"]
}

// The tags of the buttons in an exported page that say "Take a look".
fn button_tags(file: Str) -> List<Text> {
  file.lines().filter_map(line => Text(try line.trim().strip_suffix("Take a look</a>")))
}

fn buttons_filled_with(code: Str) -> List<Text> {
  ["shop", "desert-cactus", "moth-orchid", "parlor-palm", "rubber-plant", "lemon-tree"].map(
    stem => "<a class=\"s-button ink-ffffff fill-{code}\" href=\"{stem}.html\">"
  )
}

test "orphans can move into a newly placed copy, which still follows its master" {
  set_time_limit(120s)
  tab = open_master("Plant card")
  pick(tab, "button", "Take a look")
  tab.click("Delete")
  pick(tab, "caption", "From $18")
  place_copy(tab, "Button")
  tab.click("Review and publish")
  expect orphan_column(tab, 4) == List.filled(5, Text("Link")) and tab.count(css(".rescue")) == 1
  tab.click("Move 5 overrides to it")
  expect tab.is_visible("Every override is kept.")
  tab.click("Publish")
  expect button_tags(exported(tab, "Shop shop.html")) == buttons_filled_with("b8502e")

  go_to(tab, "Masters", "Button")
  pick(tab, "button", "Take a look")
  for button in ["Background: Navy", "Review and publish"] { tab.click(button) }
  expect tab.is_visible("Every override is kept.")
  tab.click("Publish")
  expect button_tags(exported(tab, "Shop shop.html")) == buttons_filled_with("24407a")
}

// Duplicates the card's block at `position`, and deletes the original.
fn rebuild(tab: BrowserTab, position: Int, duplicates: Int = 1) {
  original = css(".canvas .s-card > :nth-child({position})")
  tab.click(original)
  for _ in 0..duplicates { tab.click("Duplicate") }
  tab.click(original)
  tab.click("Delete")
}

fn in_rescue(row: Int, part: Str) -> Text { css(".rescue:nth-child({row} of .rescue) {part}") }

fn choices(tab: BrowserTab, row: Int) -> List<Text> { tab.texts(in_rescue(row, "option")) }

test "each rebuilt block has one row, which starts on its duplicate" {
  set_time_limit(120s)
  tab = open_master("Plant card")
  before = exported_zip(tab)
  for position in 1..=5 { rebuild(tab, position) }
  tab.click("Review and publish")
  expect tab.is_visible("30 overrides would lose their blocks")
  expect tab.texts(css(".rescue button"))
    == [10, 5, 5, 5, 5].map(count => "Move {count} overrides to it")

  (name, price) = ("Subheading “Boston fern”", "Caption “From $18”")
  blurb = "Paragraph “Happiest in a steamy bathroom.”"
  labels: List<Text> = ["Picture “🌿”", name, blurb, price, "Button “Take a look”"]
  expect tab.texts(css(".rescue label > span")) == labels.map(label => "Replace {label} with")
  expect tab.texts(css(".rescue option:checked")) == labels
  expect choices(tab, 4) == [price, name, blurb]

  tab.click(in_rescue(2, "button"))
  expect tab.is_visible("25 overrides would lose their blocks") and tab.count(css(".rescue")) == 4
  expect choices(tab, 2) == [blurb, price] and choices(tab, 3) == [price, blurb]

  for _ in 0..4 { tab.click(in_rescue(1, "button")) }
  expect tab.is_visible("Every override is kept.")
  tab.click("Publish")
  expect exported_zip(tab) == before
}

test "a row moves its orphans to the block that's chosen, and the rest are still listed" {
  set_time_limit(120s)
  tab = open_master("Plant card")
  rebuild(tab, 4, duplicates: 2)
  for position in [2, 3] { rebuild(tab, position) }
  tab.click("Review and publish")
  (first, second) = ("1st Caption “From $18”", "2nd Caption “From $18”")
  expect choices(tab, 3)[..2] == [first, second]

  // A choice stays when another row goes, unless that row took it.
  for row in [1, 2] { tab.type(in_rescue(row, "select"), first) }
  tab.type(in_rescue(3, "select"), second)
  expect tab.is_visible("15 overrides would lose their blocks")
  tab.click(in_rescue(1, "button"))
  expect tab.texts(css(".rescue option:checked"))
    == ["Paragraph “Happiest in a steamy bathroom.”", second]

  tab.click(in_rescue(2, "button"))
  expect orphan_column(tab, 3).all(block => block.starts_with("Paragraph"))
    and tab.is_disabled("Publish")
  for button in ["Discard 5 orphaned overrides", "Publish"] { tab.click(button) }
  go_to(tab, "Pages", "Shop")
  expect shown(tab, "card .s-caption")[10..] == ["Lemon tree", "From $45"]
}

test "a draft that has come to contain itself can't be published" {
  tab = open_master("Logo")
  place_copy(tab, "Button")
  go_to(tab, "Masters", "Button")
  place_copy(tab, "Logo")
  publish(tab)
  go_to(tab, "Masters", "Logo")
  tab.click("Review and publish")
  expect tab.has_text(css("dialog"), "It would contain itself: Logo › Button › Logo.")
  expect not tab.is_visible("Publish")
}

test "each page then shows what the review promised, and one that wasn't listed stays as it was" {
  set_time_limit(120s)
  tab = open_page("Workshops")
  unlisted = shown(tab, "page")
  expect shown(tab, "quote") == ["The best two hours of my month."]
  go_to(tab, "Pages", "Home")
  home = shown(tab, "page")

  go_to(tab, "Masters", "Testimonial")
  pick(tab, "quote", "The first plant I haven’t killed.")
  tab.type("Words", "Superb.")
  tab.click("Review and publish")
  expect tab.is_visible("2 pages change. 1 more with a copy will look the same.")
  titles = tab.texts(css("dialog [role=tab] span"))
  expect titles == ["Home", "Plant care"]

  var pairs = List<List<Text>>()
  for title in titles {
    tab.click(css("[role=tab] span", text: title))
    if not tab.is_checked("Whole page") { tab.click("Whole page") }
    pairs.push(tab.texts(css(".pair .s-page")))
  }

  expect tab.texts(css(".pair figcaption")) == ["Now", "After publishing"]
  expect home == [pairs[0][0]] and pairs.all(pair => pair[0] != pair[1])
  tab.click("Publish")
  for at, title in titles {
    go_to(tab, "Pages", title)
    expect shown(tab, "page") == [pairs[at][1]]
  }

  go_to(tab, "Pages", "Workshops")
  expect shown(tab, "page") == unlisted
}

test "none of the editor's ways to rearrange a block costs it an override" {
  set_time_limit(120s)
  tab = open_master("Plant card")
  pick(tab, "caption", "From $18")
  tab.click("Move earlier")
  tab.type("Style", "Quote")
  choose(tab, "Wrap in", "Row")
  choose(tab, "Wrap in", "Stack")
  tab.click("Unwrap")
  pick(tab, "quote", "From $18")
  make_master(tab, "Price")
  tab.click("Detach")
  tab.click("Adopt as a copy")

  tab.click("Review and publish")
  expect tab.is_visible("Every override is kept.")
  tab.click("Publish")
  go_to(tab, "Pages", "Shop")
  expect shown(tab, "card > .s-row > .s-quote")
    == ["From $18", "From $12", "From $26", "From $32", "From $18", "From $45"]
}

test "the review shows where a changed link will lead" {
  tab = open_master("Logo")
  pick(tab, "subheading", "🌿 Fern & Field")
  tab.type("Link", "https://example.com/typo")
  tab.click("Review and publish")
  [now, after] = tab.texts(css(".pair figure")) else panic("a page has two versions")
  expect now.contains("index.html") and after.contains("https://example.com/typo")

  // The logo is in the header and the footer, whose other links stay as they are.
  expect tab.count(css(".link-note")) == 4
}

// What someone can read on one side of the review, and the colors of the block that's marked.
fn side(tab: BrowserTab, number: Int) -> (List<Text>, Text?) {
  figure = ".pair figure:nth-child({number})"
  words = tab.texts(css("{figure} > :not(figcaption)"))
  marked = css("{figure} [data-change]")
  (words, if tab.count(marked) == 0 { none } else { tab.attribute(marked, "style") })
}

test "a change to any field can be seen in the review, whether it had a value or not" {
  set_time_limit(120s)
  tab = open_master("Offer banner")
  (kind, words) = each(("caption", "This month"), ("button", "See the details"))
  pick(tab, kind, words)
  field = Field.all[each(0..Field.all.size)]
  match field {
    :words | :link => tab.type(field.label, if kind == "button" { "" } else { "other" })
    :ink | :fill => tab.click("{field.label}: Navy")
    :visibility => tab.click("Hidden")
  }

  tab.click("Review and publish")
  expect side(tab, 1) != side(tab, 2)
}
