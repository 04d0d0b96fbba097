import html
import ./blocks { Block }
import ./content { Content, Kind, Patch }
import ./exporting
import ./helpers { button_id, card_id, home, restyle, shop, small_site }
import ./publishing
import ./website { Place }

fn listed(site: Site) -> List<Text> {
  find(site).map((address, pages) => {
    titles = pages.keys().filter_map(id => site.name_of(:page(id)))
    "{address}: {titles.join(", ")}"
  })
}

test "a link is dead if it can't be exported, or names no page" {
  expect is_dead(
    each(
      "www.example.com",
      "Shop.html",
      "/files/prices.pdf",
      "ftp://example.com",
      "javascript:alert(1)",
      "//shop.html",
      "shop",
      "../shop.html",
      "/./shop.html",
      "shop.html/",
      "gone.html#shop.html",
      "gone.html?at=10:30",
      "a_b:c",
      "shop.html#a\\b",
      "\u{a0}",
    ),
    small_site(),
  )
}

test "a link to a page, to the page it's on or to another site isn't dead" {
  expect not is_dead(
    each(
      "",
      " ",
      "shop.html",
      " shop.html ",
      "shop.html#ferns",
      "./shop.html?from=jobs",
      "/shop.html",
      "shop.html#a?b",
      "#top",
      "?a=1",
      "/",
      "./",
      "https://example.com/gone.html",
      "HTTP://example.com",
      "tel:+15550100",
      "mailto:a@example.com",
    ),
    small_site(),
  )
}

test "overrides count, and drafts and unused masters don't" {
  var site = small_site()
  restyle(edit site, :master(button_id), "label", Patch { link: "gone.html" })
  expect listed(site) == []
  site = publishing.publish(site, button_id, [])
  expect listed(site) == ["gone.html: Home, Shop"]

  restyle(edit site, home, "a/buy/label", Patch { link: "" })
  restyle(edit site, shop, "b/name", Patch { link: " gone.html" })
  restyle(edit site, home, "a/name", Patch { link: "lost.html" })
  expect listed(site) == ["lost.html: Home", "gone.html: Shop"]

  for page in [home, shop] { site.set_blocks(page, []) }
  expect listed(site) == []
}

const starts: List<Text> = [
  "", "", " ", "/", "./", "../", "//", "https://a.test/", "ftp://", "tel:",
]

const names: List<Text> = ["", "shop.html", "Shop.html", "index.html", "about.html", "a.test"]
const ends: List<Text> = ["", "", "#top", "?a=b:c", "?a#b", "#a?b", "/", " "]

data Linked { kind: Kind, start: u8, name: u8, end: u8 }

fn Linked.link(self) -> Text {
  starts[@start % starts.size] + names[@name % names.size] + ends[@end % ends.size]
}

// README.md's rule for dead links, for an address as it's written in an exported file.
fn leads_nowhere(href: Str, files: [Text]) -> Bool {
  if href == "about:invalid" { return true }
  if href.starts_with("https:") or href.starts_with("tel:") { return false }
  for start in ["", "./", "/"] {
    for file in files + [Text()] {
      whole = "{start}{file}"
      if href == whole or href.starts_with("{whole}?") or href.starts_with("{whole}#") {
        return false
      }
    }
  }

  true
}

// Each block's words are its link as it was typed, so a file shows what each address came from.
fn dead_in_file(file: Str, files: [Text]) -> List<Text> {
  var found = List<Text>(), is_in_dead_link = false
  for token in html.tokens(file) {
    match token {
      :start(tag) => is_in_dead_link = tag.get("href") is some(href) and leads_nowhere(href, files)
      :text(words) if is_in_dead_link => found.push(words.trim())
      else => is_in_dead_link = false
    }
  }

  found
}

test "the list has every dead link of the exported files, and no others" (
  on_home: List<Linked>,
  in_card: List<Linked>,
  deleted: u8,
) {
  var site = small_site()
  for (place, links) in [(home, on_home), (Place.master(card_id), in_card)] {
    outline = site.renumber(links.map(it => Block {
      id: "",
      body: :own(Content { kind: it.kind, words: it.link(), link: it.link() }),
    }))

    site.set_blocks(place, site.blocks_at(place) + outline)
  }

  site = publishing.publish(site, card_id, [])
  site.pages.retain(page => page.id != 10 + deleted % 4)

  files = site.pages.map(page => page.file)
  var expected = Map<Text, Set<PageId>>()
  for page in site.pages {
    for address in dead_in_file(exporting.page_html(site, page), files) {
      expected.get_or_insert(address, Set()).add(page.id)
    }
  }

  expect find(site) == expected
}
