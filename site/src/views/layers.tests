import test_tabs { BrowserTab, css }
import ./steps { copies, open_page, pick, shown }

with test_tabs

fn marked(tab: BrowserTab, mark: Str) -> List<Text> { tab.texts(css(".layer.is-{mark}")) }

test "a hidden block leaves the canvas, and can be edited and shown from the layers" {
  tab = open_page("Jobs")
  pick(tab, "title", "Jobs")
  tab.click("Hide")
  tab.reload()
  expect shown(tab, "title") == [] and marked(tab, "hidden") == ["Jobs"]
  expect tab.texts(css(".layer-mark")) == ["Hidden"]

  tab.click(css(".layer", text: "Jobs"))
  tab.type("Words", "Work")
  expect shown(tab, "title") == [] and tab.is_checked("Hidden")
  tab.hover(css(".layer", text: "Work"))
  tab.click("Show Work")
  expect shown(tab, "title") == ["Work"] and marked(tab, "hidden") == []
  tab.click("Undo")
  expect shown(tab, "title") == []
}

test "the Delete button hides a block in a copy, which is an override like any other" {
  tab = open_page("Jobs")
  pick(tab, "button", "Subscribe")
  tab.click("Delete")
  expect not shown(tab, "button").has("Subscribe") and marked(tab, "hidden") == ["Subscribe"]
  expect tab.is_visible("1 override") and tab.texts(css(".override-list small")) == ["Visibility"]
  tab.click("Reset visibility")
  expect shown(tab, "button").has("Subscribe") and not tab.is_visible("1 override")
}

test "a whole copy can be hidden, and Delete on its own row removes it" {
  tab = open_page("Jobs")
  tab.click(css(".layer", text: "Offer banner"))
  tab.click("Hide")
  expect marked(tab, "hidden") == ["Offer banner", "Bar"] and shown(tab, "bar").size == 1
  tab.click("Show")
  expect shown(tab, "bar").size == 2
  tab.press("delete")
  expect copies(tab) == ["Header", "Button", "Footer"]
}

test "the thumbnails and Export's preview leave out what's hidden" {
  tab = open_page("Jobs")
  pick(tab, "title", "Jobs")
  tab.click("Hide")
  tab.click("Pages")
  expect tab.count(css("[aria-label='Open Jobs'] .s-title")) == 0
  expect tab.count(css("[aria-label='Open Contact'] .s-title")) == 1
  for button in ["Export", "Jobs jobs.html"] { tab.click(button) }
  expect tab.count(css(".proof .s-title")) == 0 and tab.count(css(".proof .s-picture")) == 1
}
