import ./blocks { Block }
import ./helpers { card_id, home, small_site }

fn body(site: Site, page: Size) -> List<Text> {
  lines: List<Text> = page_html(site, site.pages[page]).lines().map(line => Text(line))
  start = lines.find(`<main class="s-page">`) else panic("there's a main element")
  lines[start + 1..lines.size - 3]
}

test "an export has the overrides, and nothing from a draft" {
  var site = small_site()
  site.set_blocks(:master(card_id), [])
  expect body(site, 1) == [
    `  <div class="s-card">`,
    `    <h2 class="s-heading">Ivy</h2>`,
    `    <div class="s-button">Sold out</div>`,
    `  </div>`,
  ]
}

fn site_showing(shown: Content) -> Site {
  var site = small_site()
  site.set_blocks(home, [Block { id: "a", body: :own(shown) }])
  site
}

test "colors and links are exported" {
  link = each("shop.html", "mailto:a@example.com", "https://example.com/a?b=1")
  site = site_showing(Content { kind: :button, words: "Go", fill: :rgb(0, 0, 80), link })
  expect body(site, 0) == ["  <a class=\"s-button ink-ffffff fill-000050\" href=\"{link}\">Go</a>"]
  expect page_html(site, site.pages[0])
    .contains(".ink-ffffff \{ color: #ffffff; }\n.fill-000050 \{ background-color: #000050; }")
}

test "nothing that's typed becomes a script" {
  var site = site_showing(Content { kind: :title, words: "<script>", link: "javascript:alert(1)" })
  site.rename(home, "</title><script>")
  html = page_html(site, site.pages[0])
  expect html.contains("&lt;script&gt;</a></h1>")
  expect not html.contains("<script") and not html.contains("javascript:")
}
