import test_tabs { css, open_tab }
import ./steps { copies, go_to, make_master, open_page, pick, pick_layer, shown }

with test_tabs

test "each lookalike is listed with its differences, and can be left alone" {
  tab = open_tab("/?show=lookalikes")
  expect tab.texts(css("article h2")) == [
    "Offer banner on Spring sale",
    "Plant card on Spring sale",
    "Plant card on Spring sale",
    "Offer banner on Open day",
    "Footer on Press",
  ]
  expect tab.texts(css("article small"))[3..]
    == ["It’s an exact match.", "1 difference is kept as an override."]
  expect tab.texts(css("article:last-child [data-change]")) == ["© 2024 Fern & Field"]
  expect tab.texts(css("article:last-child .s-caption"))[1] == "© 2027 Fern & Field"

  tab.click(css("article:last-child button", text: "Leave alone"))
  tab.click(css("article:first-child button", text: "Adopt"))
  tab.click("Adopt all 3")
  expect tab.texts(css("nav .count")) == ["20", "9", "0"]
  tab.click("Show 1 left alone")
  expect tab.texts(css("article h2")) == ["Footer on Press"]
}

test "adopting leaves a page reading as it did" {
  tab = open_page("Spring sale")
  before = shown(tab, "page")
  pick(tab, "subheading", "Tulip bulbs")
  tab.click("Adopt as a copy")
  expect tab.is_visible("6 overrides")
  tab.click("Lookalikes")
  tab.click("Adopt all 4")
  go_to(tab, "Pages", "Spring sale")
  expect copies(tab) == ["Header", "Offer banner", "Plant card", "Plant card", "Footer"]
  expect shown(tab, "page") == before
}

test "the inspector spots a lookalike in a master that hasn't been edited" {
  tab = open_page("Spring sale")
  pick_layer(tab, "Columns")
  make_master(tab, "Bargains")
  go_to(tab, "Masters", "Bargains")
  pick(tab, "subheading", "Tulip bulbs")
  tab.press_in("Adopt as a copy", "enter")
  expect copies(tab) == ["Plant card"]
}

test "a copy that's detached on a page counts as left alone" {
  tab = open_page("Jobs")
  pick(tab, "button", "Write to us")
  tab.press("delete")
  expect copies(tab) == ["Header", "Offer banner", "Footer"]
  pick(tab, "button", "Subscribe")
  tab.click("Detach")
  tab.click("Lookalikes")
  expect tab.count(css("article")) == 5 and tab.is_visible("Show 1 left alone")

  tab.click("Adopt all 5")
  tab.click("Show 1 left alone")
  expect tab.texts(css("article h2")) == ["Footer on Jobs"]
}
