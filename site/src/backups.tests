import ./helpers { button_id, card_id, small_site }
import ./sample/nursery

test "the sample reads back as it was written" {
  expect read(write(nursery.site())) == nursery.site()
}

test "a blank site whose page was deleted reads back" {
  var site = Site { name: "Moss Co" }
  _ = site.add_page("Home")
  site.pages.clear()
  expect read(write(site)) == site
}

test "a site reads back whichever pages and masters come and go" (titles: List<Text>) {
  var site = small_site()
  for title in titles { _ = site.add_page(title) }
  expect read(write(site)) == site

  while site.pages.pop() is not none { expect read(write(site)) == site }
  for master in [card_id, button_id] {
    site.delete_master(master)
    expect read(write(site)) == site
  }
}

test "other files are refused" {
  expect read(each("", "hello", "[]", `{}`, `{"name":"left-pad","version":"1.0.0"}`)) is none
}

test "a damaged backup is refused" {
  saved = write(small_site())
  (good, bad) = each(
    (`"master":2`, `"master":7`),
    (`"depth":1`, `"depth":3`),
    (`"depth":1`, `"depth":9223372036854775807`),
    (`"id":"box"`, `"id":"name"`),
    (`"buy/label"`, `"gone"`),
    (`"last_id":13`, `"last_id":11`),
    ("shop.html", "../shop.html"),
    ("shop.html", "index.html"),
  )

  expect read(saved) is not none and read(saved.replace(good, bad)) is none
}
