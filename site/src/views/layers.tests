import test_tabs { BrowserTab, css, wait }
import ./steps {
  choose, copies, go_to, make_master, open_page, pick, pick_layer, place_copy, publish, shift_pick,
  shown,
}

with test_tabs

fn marked(tab: BrowserTab, mark: Str) -> List<Text> { tab.texts(css(".layer.is-{mark}")) }

test "a hidden block leaves the canvas, and can be edited and shown from the layers" {
  tab = open_page("Jobs")
  pick(tab, "title", "Jobs")
  tab.click("Hide")
  tab.reload()
  expect shown(tab, "title") == [] and marked(tab, "hidden") == ["Jobs"]
  expect tab.texts(css(".layer-mark")) == ["Hidden"]

  pick_layer(tab, "Jobs")
  tab.type("Words", "Work")
  expect shown(tab, "title") == [] and tab.is_checked("Hidden")
  tab.hover(css(".layer", text: "Work"))
  tab.click("Show Work")
  expect shown(tab, "title") == ["Work"] and marked(tab, "hidden") == []
  tab.click("Undo")
  expect shown(tab, "title") == []
}

test "the Delete button hides a block in a copy, which is an override like any other" {
  tab = open_page("Jobs")
  pick(tab, "button", "Subscribe")
  tab.click("Delete")
  expect not shown(tab, "button").has("Subscribe") and marked(tab, "hidden") == ["Subscribe"]
  expect tab.is_visible("1 override") and tab.texts(css(".override-list small")) == ["Visibility"]
  tab.click("Reset visibility")
  expect shown(tab, "button").has("Subscribe") and not tab.is_visible("1 override")
}

test "a whole copy can be hidden, and Delete on its own row removes it" {
  tab = open_page("Jobs")
  pick_layer(tab, "Offer banner")
  tab.click("Hide")
  expect marked(tab, "hidden") == ["Offer banner", "Bar"] and shown(tab, "bar").size == 1
  tab.click("Show")
  expect shown(tab, "bar").size == 2
  tab.press("delete")
  expect copies(tab) == ["Header", "Button", "Footer"]
}

test "the thumbnails and Export's preview leave out what's hidden" {
  tab = open_page("Jobs")
  pick(tab, "title", "Jobs")
  tab.click("Hide")
  tab.click("Pages")
  expect tab.count(css("[aria-label='Open Jobs'] .s-title")) == 0
  expect tab.count(css("[aria-label='Open Contact'] .s-title")) == 1
  for button in ["Export", "Jobs jobs.html"] { tab.click(button) }
  expect tab.count(css(".proof .s-title")) == 0 and tab.count(css(".proof .s-picture")) == 1
}

const banner_words = ".canvas .s-bar > .s-stack > *"

test "an addition is marked, and is arranged like any other block" {
  set_time_limit(120s)
  tab = open_page("Jobs")
  pick(tab, "caption", "This month")
  choose(tab, "Add block", "Quote")
  offer = "Free delivery on orders over $40"
  expect tab.texts(css(banner_words)) == ["This month", "New quote", offer]
  expect marked(tab, "added") == ["New quote"] and tab.texts(css(".layer-mark")) == ["Added"]

  tab.click("Move later")
  expect tab.is_disabled("Move later")
  tab.click("Duplicate")
  tab.type("Words", "Twin")
  choose(tab, "Wrap in", "Row")
  for _ in 0..3 { tab.click("Move earlier") }
  expect tab.texts(css(banner_words)) == ["Twin", "This month", offer, "New quote"]
  expect marked(tab, "added") == ["Row", "New quote"]

  tab.click("Unwrap")
  pick(tab, "quote", "New quote")
  tab.press("delete")
  tab.reload()
  expect tab.texts(css(banner_words)) == ["Twin", "This month", offer]
  expect copies(tab) == ["Header", "Button", "Offer banner", "Footer"]
}

fn drag_above(tab: BrowserTab, layer: Str, target: Str) {
  tab.point_at(css(".layer", text: layer), 30.0, 8.0)
  tab.pointer_down()
  tab.point_at(css(".layer", text: target), 30.0, 8.0)
  tab.point_at(css(".layer", text: target), 30.0, 0.0)
  wait(200ms)
  tab.pointer_up()
  wait(1s)
}

test "a layer can be dragged into a copy and out of it, but a master's block can't be moved" {
  set_time_limit(120s)
  tab = open_page("Jobs")
  pick(tab, "caption", "This month")
  drag_above(tab, "Jobs", "This month")
  expect tab.texts(css(banner_words))[..2] == ["Jobs", "This month"]
  drag_above(tab, "Jobs", "Button")
  expect marked(tab, "added") == [] and tab.count(css(".canvas .s-band .s-stack > .s-title")) == 1

  before = shown(tab, "page")
  drag_above(tab, "This month", "Jobs")
  drag_above(tab, "Bar", "Jobs")
  expect shown(tab, "page") == before
  expect tab.has_text(css(".toast"), "A master’s blocks can’t be rearranged in a copy.")
}

test "additions that a master's edit has reordered can be made a master, and detached again" {
  set_time_limit(120s)
  tab = open_page("Jobs")
  offer = "Free delivery on orders over $40"
  for (kind, words, added) in [
    ("caption", "This month", "Quote"),
    ("subheading", offer, "Heading"),
  ] {
    pick(tab, kind, words)
    choose(tab, "Add block", added)
  }

  go_to(tab, "Masters", "Offer banner")
  pick(tab, "caption", "This month")
  tab.click("Delete")
  publish(tab)
  go_to(tab, "Pages", "Jobs")
  words: List<Text> = [offer, "New heading", "New quote"]
  expect tab.texts(css(banner_words)) == words

  pick(tab, "heading", "New heading")
  shift_pick(tab, "quote", "New quote")
  make_master(tab, "Extras")
  expect tab.texts(css(banner_words)) == words and marked(tab, "added") == ["Extras"]
  tab.click("Detach")
  expect tab.texts(css(banner_words)) == words and marked(tab, "added") == words[1..]
}

test "a copy lands by the first block that it shows" {
  set_time_limit(120s)
  tab = open_page("Jobs")
  go_to(tab, "Masters", "Testimonial")
  choose(tab, "Add block", "Caption")
  for button in ["Move earlier", "Hide"] { tab.click(button) }
  publish(tab)
  go_to(tab, "Pages", "Jobs")
  pick(tab, "caption", "This month")
  place_copy(tab, "Testimonial")
  expect shown(tab, "page > .s-hero").size == 1 and marked(tab, "added") == []
}
