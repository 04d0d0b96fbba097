import test_tabs { BrowserTab, css }
import ./steps { choose, dead_links, exported, go_to, open_master, open_page, pick, publish }

with test_tabs

test "an export has the chosen page as it's published" {
  tab = open_master("Logo")
  pick(tab, "subheading", "🌿 Fern & Field")
  tab.type("Words", "Not yet")
  go_to(tab, "Pages", "Jobs")
  pick(tab, "button", "Subscribe")
  tab.type("Words", "Hear of openings")

  tab.click("Export")
  expect tab.is_visible("Unpublished drafts are left out: Logo.")
  tab.click(css("[role=tab] span", text: "Jobs"))
  expect tab.texts(css(".proof .s-title")) == ["Jobs"]
  tab.click("Show the HTML")
  expect tab.has_text(css("dialog"), "Jobs · Fern &amp; Field")
  tab.click("Download this page")
  tab.click("Download 20 pages as a ZIP")
  [page, archive] = tab.downloads() else panic("there were two downloads")
  expect page.name == "jobs.html" and archive.name == "fern-field.zip"
  expect page.body.contains("Hear of openings") and not page.body.contains("Not yet")
  expect archive.body.contains(page.body) and archive.body.contains("<title>Press")
}

fn relink(tab: BrowserTab, kind: Str, words: Str, link: Str) {
  pick(tab, kind, words)
  tab.type("Link", link)
  tab.press("tab")
}

test "links to a deleted page are listed until they're overridden, or mended and published" {
  set_time_limit(120s)
  tab = open_page("Workshops")
  expect dead_links(tab) == []
  choose(tab, "More", "Delete page")
  titles = tab.texts(css(".tile strong"))
  expect dead_links(tab) == ["workshops.html", "19 pages: {titles.join(", ")}"]

  expect exported(tab, "Home index.html").contains(`<a href="workshops.html">Workshops</a>`)

  go_to(tab, "Pages", "Jobs")
  pick(tab, "paragraph", "Workshops")
  expect tab.has_text(css(".fields"), "will lead nowhere")
  relink(tab, "paragraph", "Workshops", "contact.html")
  others = ["workshops.html", "18 pages: {titles.filter(title => title != "Jobs").join(", ")}"]
  expect dead_links(tab) == others

  go_to(tab, "Masters", "Header")
  relink(tab, "paragraph", "Workshops", "contact.html")
  expect dead_links(tab) == others
  publish(tab)
  expect dead_links(tab) == []
}

test "the inspector warns of the links that Export lists, and of no others" {
  set_time_limit(120s)
  tab = open_page("Jobs")
  for link in [
    "www.example.com", "Shop.html", "/files/prices.pdf", "ftp://example.com", "javascript:alert(1)",
  ] {
    relink(tab, "button", "Write to us", link)
    expect tab.has_text(css(".fields"), "will lead nowhere")
    expect dead_links(tab) == [link, "1 page: Jobs"]
  }

  for link in [
    "shop.html#ferns", "./shop.html?from=jobs", "/shop.html", "#top",
    "https://example.com/gone.html", "tel:+15550100", "",
  ] {
    relink(tab, "button", "Write to us", link)
    expect not tab.has_text(css(".fields"), "will lead nowhere") and dead_links(tab) == []
  }
}

test "links to a deleted home page stay dead until a page is called Home" {
  set_time_limit(120s)
  tab = open_page("Home")
  choose(tab, "More", "Delete page")
  go_to(tab, "Pages", "Jobs")
  choose(tab, "More", "Duplicate page")
  expect tab.is_visible("jobs-copy.html")
  expect dead_links(tab).map(cell => Text(cell.cut(':').0)) == ["index.html", "20 pages"]

  tab.click("Pages")
  tab.click("New page")
  tab.type("Name", "home")
  tab.click("Create page")
  expect tab.is_visible("index.html") and dead_links(tab) == []
}
