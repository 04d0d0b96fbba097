import test_tabs { css, open_tab }
import ./steps {
  choose, copies, make_master, open_master, open_page, pick, pick_layer, shift_pick,
  shift_pick_layer,
}

with test_tabs

test "the canvas and the layers show the same selection" {
  tab = open_page("Home")
  expect copies(tab) == ["Header", "Bestsellers", "Offer banner", "Testimonial", "Footer"]
  pick(tab, "subheading", "Desert cactus")
  expect tab.texts(css("[aria-selected=true] .layer")) == ["Desert cactus"]
  pick_layer(tab, "Our bestsellers")
  expect tab.texts(css(".picked")) == ["Our bestsellers"]
}

test "Shift stretches the selection over whole neighbors" {
  tab = open_page("Plant care")
  pick(tab, "caption", "Weekly")
  shift_pick(tab, "subheading", "Turn the pot")
  expect tab.count(css(".picked")) == 2 and tab.count(css(".picked.s-card")) == 2
}

test "an address that leads nowhere says so" {
  expect open_tab("/?page=99999").is_visible("See all pages")
}

test "the editor fits a phone, and keeps its selection when the window changes" {
  tab = open_page("Jobs")
  pick(tab, "title", "Jobs")
  tab.resize(390, 800)
  tab.type("Words", "Work")
  expect tab.texts(css(".picked")) == ["Work"] and tab.count(css(".drawer")) == 1
  expect not tab.overflows_horizontally(css("html"))
}

test "the buttons above the canvas stay inside it, on any screen" {
  tab = open_page("Spring sale")
  for width in [1440, 1100, 900, 390] {
    tab.resize(width, 800)
    expect not tab.overflows_horizontally(css(".stage > header"))
  }
}

test "a selection that's stretched over its parent is that parent" {
  tab = open_page("Jobs")
  pick(tab, "title", "Jobs")
  shift_pick_layer(tab, "Section")
  tab.click("Background: Navy")
  expect tab.attribute(css(".canvas .s-title"), "style") is none
  expect tab.attribute(css(".picked.s-band"), "style") is not none
}

// Each kind's place among the others, as a path from the section down, and what to click for it.
const family = [
  ("band", "1", ".layer", "Section"),
  ("stack", "1.1", ".layer", "Stack"),
  ("title", "1.1.1", ".canvas .s-title", "Jobs"),
  ("button", "1.1.2", ".canvas .s-button", "Write to us"),
]

test "whichever two blocks are clicked, the frame covers both, and only it is restyled" {
  set_time_limit(120s)
  tab = open_page("Jobs")
  (first_kind, first_path, first_selector, first_text) = family[each(0..family.size)]
  for (kind, path, selector, text) in family {
    tab.click(css(first_selector, text: first_text))
    tab.key_down("shift")
    tab.click(css(selector, text: text))
    tab.key_up("shift")

    if not path.starts_with(first_path) and not first_path.starts_with(path) {
      expect tab.count(css(".picked")) == 3 and not tab.is_visible("Background: Navy")
      continue
    }

    outer = if path.size < first_path.size { kind } else { first_kind }
    tab.click("Background: Navy")
    navy = "[style*='background-color: rgb(36, 64, 122)']"
    expect tab.count(css(".picked")) == 1 and tab.count(css(".canvas {navy}")) == 1
    expect tab.count(css(".picked.s-{outer}{navy}")) == 1
    tab.click("Undo")
  }
}

test "toasts keep clear of the inspector and the toolbars, on any screen" {
  set_time_limit(120s)
  tab = open_master("Plant card")
  pick(tab, "caption", "From $18")
  tab.type("Words", "From $20")
  make_master(tab, "Price")
  tab.click("Detach")

  for (width, height) in [(1920, 1080), (1280, 800), (900, 600), (768, 1024), (390, 800)] {
    tab.resize(width, height)
    toasts = tab.bounding_boxes(css(".toast"))
    expect toasts.size == 2
    for controls in tab.bounding_boxes(css(".inspector, .top-bar, .stage .tools")) {
      expect not toasts.any(toast => toast.overlaps(controls))
    }
  }
}

test "opening the review or Export clears earlier toasts, and warnings too" {
  tab = open_master("Plant card")
  choose(tab, "More", "Delete master")
  for (kind, words) in [("caption", "From $18"), ("picture", "🌿")] {
    pick(tab, kind, words)
    tab.click("Delete")
  }

  expect tab.count(css(".toast")) == 3
  tab.click(each("Review and publish", "Export"))
  expect tab.count(css(".toast")) == 0 and tab.count(css("dialog.workbench")) == 1
  tab.press("escape")
  expect tab.count(css(".toast")) == 0
  tab.click("Discard draft")
  expect tab.count(css(".toast")) == 1
}
