import ./helpers { addition, button_id, card_id, home, own, set_hidden, small_site }
import ./sample/nursery
import ./sessions/edits { Edit, Step, places }
import ./sessions/pastes { Kept }
import ./sessions/reviews

test "the sample reads back as it was written" {
  expect read(write(nursery.site())) == nursery.site()
}

test "a blank site whose page was deleted reads back" {
  var site = Site { name: "Moss Co" }
  _ = site.add_page("Home")
  site.pages.clear()
  expect read(write(site)) == site
}

test "a site reads back whichever pages and masters come and go" (titles: List<Text>) {
  var site = small_site()
  for title in titles { _ = site.add_page(title) }
  expect read(write(site)) == site

  while site.pages.pop() is not none { expect read(write(site)) == site }
  for master in [card_id, button_id] {
    site.delete_master(master)
    expect read(write(site)) == site
  }
}

test "other files are refused" {
  expect read(each("", "hello", "[]", `{}`, `{"name":"left-pad","version":"1.0.0"}`)) is none
}

test "a damaged backup is refused" {
  saved = write(small_site())
  (good, bad) = each(
    (`"master":2`, `"master":7`),
    (`"depth":1`, `"depth":3`),
    (`"depth":1`, `"depth":9223372036854775807`),
    (`"id":"box"`, `"id":"name"`),
    (`"buy/label"`, `"gone"`),
    (`"last_id":13`, `"last_id":11`),
    ("shop.html", "../shop.html"),
    ("shop.html", "index.html"),
  )

  expect read(saved) is not none and read(saved.replace(good, bad)) is none
}

// `small_site`, as it was written before blocks could be hidden or added to a copy.
const older_backup = """
  \{"name":"My site","pages":[\{"id":11,"title":"Home","file":"index.html","blocks":[\{"id":"a",
  "depth":0,"body":\{"instance":\{"master":2,"overrides":\{},"aliases":\{}}}}],
  "left_alone":[]},\{"id":12,"title":"Shop","file":"shop.html","blocks":[\{"id":"b","depth":0,
  "body":\{"instance":\{"master":2,"overrides":\{"name":\{"words":"Ivy"},
  "buy/label":\{"words":"Sold out"}},"aliases":\{}}}}],"left_alone":[]},\{"id":13,
  "title":"About","file":"about.html","blocks":[],"left_alone":[]}],
  "library":\{"masters":[\{"id":1,"name":"Button","blocks":[\{"id":"label","depth":0,
  "body":\{"own":\{"kind":"button","words":"Buy","ink":"auto","fill":"auto",
  "link":""}}}]},\{"id":2,"name":"Card","blocks":[\{"id":"box","depth":0,
  "body":\{"own":\{"kind":"card","words":"","ink":"auto","fill":"auto",
  "link":""}}},\{"id":"name","depth":1,"body":\{"own":\{"kind":"heading","words":"Fern",
  "ink":"auto","fill":"auto","link":""}}},\{"id":"buy","depth":1,
  "body":\{"instance":\{"master":1,"overrides":\{"label":\{"words":"Order"}},"aliases":\{}}}}]}]},
  "drafts":[],"last_id":13}
  """

expect read(older_backup) == small_site()

fn differing_site() -> Site {
  var site = small_site()
  site.set_blocks(
    home,
    site.blocks_at(home) + [addition(own("new", 1, :quote), "box", after: "name")],
  )
  set_hidden(edit site, home, "a/name", true)
  site
}

test "an addition has to be in a layout block of its copy, under an id of its own" {
  saved = write(differing_site())
  (good, bad) = each(
    (`"holder":"box"`, `"holder":"gone"`),
    (`"holder":"box"`, `"holder":"name"`),
    (`"seat"`, `"other"`),
    (`"id":"new","depth":1`, `"id":"new","depth":0`),
    (`"id":"new"`, `"id":"a/box"`),
    (`"id":"new"`, `"id":"14"`),
  )

  expect read(saved) == differing_site() and read(saved.replace(good, bad)) is none
}

// The text once for each number in it, with that number replaced.
fn with_each_number_as(text: Str, number: Int) -> List<Text> {
  digits = ascii_set("0123456789")
  var edited = List<Text>(), at = 0
  while text[at..].bytes.find_in(digits) is some(gap) {
    start = at + gap
    at = text.bytes.skip(start, digits)
    edited.push("{text[..start]}{number}{text[at..]}")
  }

  edited
}

fn make_every_edit(edit site: Site) {
  var kept: Kept? = none
  for at, action in Edit.all {
    for place in places(site) {
      edits.apply(edit site, edit kept, place, Step { action, one: at, other: at + 1 })
    }
  }

  while site.drafts.first()?.master is some(master) {
    if reviews.publish(edit site, master) is none { site.discard_draft(master) }
  }
}

test "whichever number in a backup is made extreme, it's refused or can be edited" {
  set_time_limit(120s)
  var site = differing_site()
  site.set_blocks(:master(card_id), site.renumber(site.blocks_at(:master(card_id))))
  number = each(Int.max_value(), Int.max_value() - 5, 10.pow(15), 0, -1, Int.min_value())
  for edited in with_each_number_as(write(site), number) {
    var opened = read(edited) else continue
    make_every_edit(edit opened)
    expect is_sound(opened)
  }
}
