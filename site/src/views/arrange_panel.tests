import test_tabs { css, wait }
import ./steps {
  choose, copies, open_master, open_page, pick, pick_layer, place_copy, shift_pick,
  shift_pick_layer, shown,
}

with test_tabs

test "blocks can be added, moved, wrapped, duplicated and deleted" {
  tab = open_page("Jobs")
  pick(tab, "title", "Jobs")
  choose(tab, "Add block", "Title")
  expect shown(tab, "title") == ["Jobs", "New title"]
  tab.click("Move earlier")
  expect shown(tab, "title") == ["New title", "Jobs"] and tab.is_disabled("Move earlier")

  shift_pick(tab, "title", "Jobs")
  choose(tab, "Wrap in", "Card")
  choose(tab, "Add block", "Quote")
  tab.click("Duplicate")
  expect shown(tab, "card > *") == ["New title", "Jobs", "New quote", "New quote"]
  tab.click("Delete")
  pick_layer(tab, "Card")
  tab.click("Unwrap")
  expect shown(tab, "card").is_empty() and shown(tab, "quote") == ["New quote"]
}

test "a section lands after the selected one, and its duplicate has overrides of its own" {
  tab = open_page("Jobs")
  pick(tab, "title", "Jobs")
  place_copy(tab, "Testimonial")
  expect copies(tab) == ["Header", "Button", "Testimonial", "Offer banner", "Footer"]
  pick(tab, "quote", "The first plant I haven’t killed.")
  tab.type("Words", "Good pay.")
  tab.click("Duplicate")
  tab.click(css(".override-list button"))
  tab.type("Words", "Good tea.")
  expect shown(tab, "quote") == ["Good pay.", "Good tea."]
}

test "a master that would make a loop can't be placed, and says why" {
  tab = open_master("Button")
  tab.click("Place a copy")
  expect tab.texts(css(".master-picker button:enabled strong")) == ["Logo", "Testimonial"]
  expect tab.is_visible("It would make a loop: Footer › Newsletter › Button")
}

test "a layer can be moved, but not onto a copy's own row" {
  tab = open_page("Jobs")
  pick_layer(tab, "Footer")
  tab.press("alt+shift+up")
  expect copies(tab) == ["Header", "Button", "Footer", "Offer banner"]
  pick_layer(tab, "Offer banner")
  tab.press("alt+shift+right")
  expect tab.has_text(css(".toast"), "drop it inside one of the copy’s layout blocks.")
  tab.click("Undo")
  expect copies(tab) == ["Header", "Button", "Offer banner", "Footer"]
}

test "a dragged layer lands where it's dropped, unless Escape interrupts the drag" {
  tab = open_page("Home")
  for is_interrupted in [true, false] {
    expect copies(tab)[1] == "Bestsellers"
    tab.point_at(css(".layer", text: "Testimonial"), 30.0, 8.0)
    tab.pointer_down()
    tab.point_at(css(".layer", text: "Offer banner"), 30.0, 8.0)
    tab.point_at(css(".layer", text: "Bestsellers"), 30.0, 0.0)
    wait(200ms)
    if is_interrupted { tab.press("escape") }
    tab.pointer_up()
    wait(1s)
  }

  expect copies(tab) == ["Header", "Testimonial", "Bestsellers", "Offer banner", "Footer"]
}

test "Shift selects several layers" {
  tab = open_page("Home")
  pick_layer(tab, "Testimonial")
  shift_pick_layer(tab, "Bestsellers")
  expect tab.is_visible("3 blocks")
}
