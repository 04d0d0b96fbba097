// Long runs of random edits, which check the rules by what the pages show.
import json
import random
import ./backups
import ./blocks { Piece, render }
import ./content { Kind, Patch }
import ./helpers { copy_of, own, small_site, words_at }
import ./lookalikes
import ./orphans
import ./outline
import ./publishing
import ./spots
import ./starters
import ./website { Place, Site }

type Edit = add | place_copy | duplicate | delete | move | wrap | reword | detach | make_master

// The numbers choose among whatever there is to choose from at the time.
data Step { action: Edit, one: Int, other: Int }

// Copies of copies grow quickly, so an outline that shows this many pieces gets no more.
const most_pieces = 30

fn places(site: Site) -> List<Place> {
  site.pages.map(page => Place.page(page.id))
    + site.library.masters.map(master => Place.master(master.id))
}

fn pieces_at(site: Site, place: Place) -> List<Piece> {
  render(site.blocks_at(place), site.library.shelf())
}

fn all_pages(site: Site) -> List<List<Piece>> {
  shelf = site.library.shelf()
  site.pages.map(page => render(page.blocks, shelf))
}

fn apply(edit site: Site, place: Place, step: Step) {
  built = site.blocks_at(place).map(block => block)
  if built.is_empty() { return add(edit site, place, starters.starter(:card), none) }
  span = outline.span_between(built, step.one % built.size, step.other % built.size)
  single = outline.span_of(built, step.one % built.size)
  before = pieces_at(site, place)

  match step.action {
    :add => add(edit site, place, starters.starter(Kind.all[step.other % Kind.all.size]), single)
    :duplicate => add(edit site, place, built[span.start..span.end], span)
    :place_copy => {
      master = site.library.masters[step.other % site.library.masters.size].id
      if site.can_hold(place, master) { add(edit site, place, [copy_of("", 0, master)], single) }
    }
    :delete => site.set_blocks(place, outline.splice(built, single, []))
    :move => {
      gap = outline.gap_before(built, step.other % built.size)
      site.set_blocks(place, outline.move(built, single, gap) else built)
    }
    :wrap => {
      wrapper = own(site.new_id(), 0, :stack)
      site.set_blocks(place, outline.wrap(built, span, wrapper))
    }
    :reword => if not before.is_empty() { reword(edit site, place, before[step.one % before.size]) }
    :detach => site.detach(place, single.start)
    :make_master => _ = site.make_master(place, span, "New")
  }

  if step.action is :detach | :make_master { expect pieces_at(site, place) == before }
}

fn add(edit site: Site, place: Place, part: starters.Part, selected: outline.Span?) {
  if pieces_at(site, place).size + render(part, site.library.shelf()).size > most_pieces { return }
  fresh = site.renumber(part)
  gap = starters.landing(site.blocks_at(place), selected, :paragraph)
  site.set_blocks(place, outline.insert(site.blocks_at(place), gap, fresh))
}

// Words that were typed on a page begin with "local", so that they can be told from a master's.
fn reword(edit site: Site, place: Place, piece: Piece) {
  var built = site.blocks_at(place).map(block => block)
  spot = spots.locate(built, piece.id, site.library.shelf()) else panic("it was just rendered")
  origin = if place is :page(_) { "local" } else { "shared" }
  spot.restyle(edit built, Patch { words: "{origin} {site.new_id()}" })
  site.set_blocks(place, built)
}

fn page_words(site: Site) -> List<Text> {
  site.pages.flat_map(page => words_at(site, :page(page.id)))
}

// Words stop being local once their block has been made into a master.
fn only_local(all: [Text], site: Site) -> List<Text> {
  masters = json.encode(Site { ..site, pages: [] })
  all
    .filter(words => words.starts_with("local") and not masters.contains(json.quote(words)))
    .sorted()
}

// Returns how many orphans there were.
fn publish(edit site: Site, master: Int) -> Int {
  preview = publishing.preview(site, master) else return 0
  listed = orphans.find(preview)
  published = publishing.publish(site, master, listed)
  lost = listed.filter_map(orphan => orphan.patch.words)

  expect all_pages(published) == all_pages(preview)
  expect only_local(page_words(published) + lost, site) == only_local(page_words(site), site)
  site = published
  listed.size
}

fn run_session(seed: u64) -> Int {
  var site = small_site(), dice = random.new(seed), orphan_count = 0
  for _ in 0..60 {
    place = places(site)[dice.below(places(site).size)]
    action = Edit.all.get(dice.below(Edit.all.size + 4)) else Edit.reword
    before = all_pages(site)
    apply(edit site, place, Step { action, one: dice.below(1000), other: dice.below(1000) })
    if place is :master(id) {
      expect all_pages(site) == before
      if dice.below(2) == 0 { orphan_count += publish(edit site, id) }
    }

    expect backups.is_sound(site)
  }

  finished = all_pages(site)
  lookalikes.adopt(edit site, lookalikes.find(site))
  expect all_pages(site) == finished and backups.read(backups.write(site)) == site
  orphan_count
}

test "whatever is typed on a page stays there, unless it's listed as an orphan" {
  set_time_limit(120s)
  batch = each(0..60)
  var orphan_count = 0
  for run in 0..10 { orphan_count += run_session(u64(batch * 10 + run)) }

  // Otherwise the sessions would be too tame to show anything.
  expect orphan_count > 0
}
