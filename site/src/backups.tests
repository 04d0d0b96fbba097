import ./helpers { button_id, card_id, small_site }
import ./sample/nursery
import ./sessions/edits { Edit, Step, places }
import ./sessions/reviews

test "the sample reads back as it was written" {
  expect read(write(nursery.site())) == nursery.site()
}

test "a blank site whose page was deleted reads back" {
  var site = Site { name: "Moss Co" }
  _ = site.add_page("Home")
  site.pages.clear()
  expect read(write(site)) == site
}

test "a site reads back whichever pages and masters come and go" (titles: List<Text>) {
  var site = small_site()
  for title in titles { _ = site.add_page(title) }
  expect read(write(site)) == site

  while site.pages.pop() is not none { expect read(write(site)) == site }
  for master in [card_id, button_id] {
    site.delete_master(master)
    expect read(write(site)) == site
  }
}

test "other files are refused" {
  expect read(each("", "hello", "[]", `{}`, `{"name":"left-pad","version":"1.0.0"}`)) is none
}

test "a damaged backup is refused" {
  saved = write(small_site())
  (good, bad) = each(
    (`"master":2`, `"master":7`),
    (`"depth":1`, `"depth":3`),
    (`"depth":1`, `"depth":9223372036854775807`),
    (`"id":"box"`, `"id":"name"`),
    (`"buy/label"`, `"gone"`),
    (`"last_id":13`, `"last_id":11`),
    ("shop.html", "../shop.html"),
    ("shop.html", "index.html"),
  )

  expect read(saved) is not none and read(saved.replace(good, bad)) is none
}

// The text once for each number in it, with that number replaced.
fn with_each_number_as(text: Str, number: Int) -> List<Text> {
  digits = ascii_set("0123456789")
  var edited = List<Text>(), at = 0
  while text[at..].bytes.find_in(digits) is some(gap) {
    start = at + gap
    at = text.bytes.skip(start, digits)
    edited.push("{text[..start]}{number}{text[at..]}")
  }

  edited
}

fn make_every_edit(edit site: Site) {
  for at, action in Edit.all {
    for place in places(site) {
      edits.apply(edit site, place, Step { action, one: at, other: at + 1 })
    }
  }

  while site.drafts.first()?.master is some(master) {
    if reviews.publish(edit site, master) is none { site.discard_draft(master) }
  }
}

test "whichever number in a backup is made extreme, it's refused or can be edited" {
  set_time_limit(120s)
  var site = small_site()
  site.set_blocks(:master(card_id), site.renumber(site.blocks_at(:master(card_id))))
  number = each(Int.max_value(), Int.max_value() - 5, 10.pow(15), 0, -1, Int.min_value())
  for edited in with_each_number_as(write(site), number) {
    var opened = read(edited) else continue
    make_every_edit(edit opened)
    expect is_sound(opened)
  }
}
