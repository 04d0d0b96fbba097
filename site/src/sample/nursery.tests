import ../blocks { render }
import ../lookalikes
import ../orphans
import ../outlines

test "the sample has twenty sound pages, whose links all lead somewhere" {
  made = site()
  files = made.pages.map(page => page.file)
  expect files.size == 20 and orphans.find(made).is_empty()
  for page in made.pages {
    expect outlines.is_well_formed(page.blocks)
    for piece in render(page.blocks, made.library.shelf()) {
      link = piece.content.link
      expect link == "" or link.starts_with("mailto:") or files.has(link)
    }
  }
}

test "the sample has five lookalikes" {
  made = site()
  expect lookalikes.find(made)
      .map(it => "{made.library.name_of(it.found.master)} {it.found.differences}")
    == ["Offer banner 2", "Plant card 6", "Plant card 6", "Offer banner 0", "Footer 1"]
}
