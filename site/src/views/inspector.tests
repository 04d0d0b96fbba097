import test_tabs { css, role }
import ./steps { choose, copies, go_to, open_page, pick, place_copy, shown }

with test_tabs

test "an override changes one copy, outlasts a reload, and can be reset" {
  tab = open_page("Home")
  pick(tab, "quote", "The first plant I haven’t killed.")
  tab.type("Words", "Lovely.")
  tab.click("Text color: Navy")
  expect tab.texts(css(".override-list small")) == ["Words, Text color"]
  expect tab.is_visible("2 overrides")

  go_to(tab, "Pages", "Plant care")
  expect shown(tab, "quote") == ["The first plant I haven’t killed."]
  go_to(tab, "Pages", "Home")
  tab.reload()
  pick(tab, "quote", "Lovely.")
  tab.click("Reset words")
  expect shown(tab, "quote") == ["The first plant I haven’t killed."]
  expect tab.attribute(css(".picked"), "style") == "color: rgb(36, 64, 122);"
  tab.click("Reset all")
  expect tab.is_visible("This copy has no overrides, so it follows its master exactly.")
}

test "choosing the master's own color isn't an override" {
  tab = open_page("Home")
  pick(tab, "button", "Subscribe")
  expect tab.texts(css(".copy-panel a")) == ["Edit Footer", "Edit Newsletter", "Edit Button"]
  tab.click("Background: Navy")
  expect tab.is_visible("Overridden")
  tab.click("Background: Clay")
  expect not tab.is_visible("Overridden")
}

test "a block's style, color and link can all be changed" {
  tab = open_page("Jobs")
  pick(tab, "title", "Jobs")
  tab.type("Style", "Quote")
  tab.type("Background: Any color", "#000050")
  tab.type("Link", "pres")
  tab.click(role(:option, "Press"))
  tab.reload()
  pick(tab, "quote", "Jobs")
  expect tab.value("Link") == "press.html" and tab.value("Background: Any color") == "#000050"
  expect tab.attribute(css(".picked"), "style")
    == "color: rgb(255, 255, 255); background-color: rgb(0, 0, 80);"
}

test "the inspector says when a link won't be exported" {
  tab = open_page("Jobs")
  pick(tab, "title", "Jobs")
  tab.type("Link", "ftp://example.com/prices.pdf")
  expect not tab.screen().contains("used as typed")
  expect tab.has_text(css(".fields"), "will lead nowhere")
}

test "an addition counts as one override with all that's inside it, and Reset all removes it" {
  set_time_limit(120s)
  tab = open_page("Jobs")
  pick(tab, "caption", "This month")
  choose(tab, "Add block", "Card")
  place_copy(tab, "Logo")
  tab.click(css(".canvas .s-card > :last-child"))
  tab.type("Words", "F&F")
  expect tab.texts(css(".override-list small")) == ["Words"]

  pick(tab, "paragraph", "New paragraph")
  expect tab.is_visible("Added to a copy of Offer banner") and tab.is_visible("1 override")
  expect tab.texts(css(".override-list span")) == ["Card"]
  expect tab.texts(css(".override-list small")) == ["Added"]
  expect tab.count(css(".canvas .added")) == 1 and tab.count(css(".s-card.added")) == 1

  // Write to us has two overrides.
  tab.click("Pages")
  expect tab.texts(css("[aria-label='Open Jobs'] small")) == ["5 copies · 3 overrides"]
  tab.click("Open Jobs")
  (kind, words) = each(("paragraph", "New paragraph"), ("caption", "This month"))
  pick(tab, kind, words)
  tab.click("Reset all")
  expect shown(tab, "card") == [] and copies(tab) == ["Header", "Button", "Offer banner", "Footer"]
}
