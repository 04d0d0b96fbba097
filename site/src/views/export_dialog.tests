import test_tabs { css }
import ./steps { go_to, open_master, pick }

with test_tabs

test "an export has the chosen page as it's published" {
  tab = open_master("Logo")
  pick(tab, "subheading", "🌿 Fern & Field")
  tab.type("Words", "Not yet")
  go_to(tab, "Pages", "Jobs")
  pick(tab, "button", "Subscribe")
  tab.type("Words", "Hear of openings")

  tab.click("Export")
  expect tab.is_visible("Unpublished drafts are left out: Logo.")
  tab.click(css("[role=tab] span", text: "Jobs"))
  expect tab.texts(css(".proof .s-title")) == ["Jobs"]
  tab.click("Show the HTML")
  expect tab.has_text(css("dialog"), "Jobs · Fern &amp; Field")
  tab.click("Download this page")
  tab.click("Download 20 pages as a ZIP")
  [page, archive] = tab.downloads() else panic("there were two downloads")
  expect page.name == "jobs.html" and archive.name == "fern-field.zip"
  expect page.body.contains("Hear of openings") and not page.body.contains("Not yet")
  expect archive.body.contains(page.body) and archive.body.contains("<title>Press")
}
