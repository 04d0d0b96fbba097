import test_tabs { css, open_tab }
import ./steps { open_page, pick, shift_pick }

with test_tabs

test "the canvas and the layers show the same selection" {
  tab = open_page("Home")
  expect tab.texts(css(".layer.of-copy"))
    == ["Header", "Bestsellers", "Offer banner", "Testimonial", "Footer"]
  pick(tab, "subheading", "Desert cactus")
  expect tab.texts(css("[aria-selected=true] .layer")) == ["Desert cactus"]
  tab.click(css(".layer", text: "Our bestsellers"))
  expect tab.texts(css(".picked")) == ["Our bestsellers"]
}

test "Shift stretches the selection over whole neighbors" {
  tab = open_page("Plant care")
  pick(tab, "caption", "Weekly")
  shift_pick(tab, "subheading", "Turn the pot")
  expect tab.count(css(".picked")) == 2 and tab.count(css(".picked.s-card")) == 2
}

test "an address that leads nowhere says so" {
  expect open_tab("/?page=99999").is_visible("See all pages")
}

test "the editor fits a phone, and keeps its selection when the window changes" {
  tab = open_page("Jobs")
  pick(tab, "title", "Jobs")
  tab.resize(390, 800)
  tab.type("Words", "Work")
  expect tab.texts(css(".picked")) == ["Work"] and tab.count(css(".drawer")) == 1
  expect not tab.overflows_horizontally(css("html"))
}

test "a selection that's stretched over its parent is that parent" {
  tab = open_page("Jobs")
  pick(tab, "title", "Jobs")
  tab.key_down("shift")
  tab.click(css(".layer", text: "Section"))
  tab.key_up("shift")
  tab.click("Background: Navy")
  expect tab.attribute(css(".canvas .s-title"), "style") is none
  expect tab.attribute(css(".picked.s-band"), "style") is not none
}
