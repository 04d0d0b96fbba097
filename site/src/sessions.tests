// Long runs of random edits, which check the rules by what the pages show.
import json
import random
import ./backups
import ./blocks { MasterId, Piece, render }
import ./helpers { lost_patch, small_site, words_at }
import ./hiding
import ./lookalikes
import ./sessions/edits { Edit, Step, places }
import ./sessions/reviews
import ./website { Place, Site }

fn all_pages(site: Site) -> List<List<Piece>> {
  shelf = site.library.shelf()
  site.pages.map(page => render(page.blocks, shelf))
}

fn page_words(site: Site) -> List<Text> {
  site.pages.flat_map(page => words_at(site, :page(page.id)))
}

// Words stop being local once their block has been made into a master.
fn only_local(all: [Text], site: Site) -> List<Text> {
  masters = json.encode(Site { ..site, pages: [] })
  all
    .filter(words => words.starts_with("local") and not masters.contains(json.quote(words)))
    .sorted()
}

fn publish(edit site: Site, master: MasterId, edit tally: Tally) {
  before = copy site
  listed = reviews.publish(edit site, master) else return
  lost = listed.filter_map(orphan => lost_patch(orphan).words)
  expect only_local(page_words(site) + lost, before) == only_local(page_words(before), before)

  tally.orphans += listed.size
  if site.library.holders_of(master).any(outer => site.has_draft(outer)) {
    tally.under_a_draft += 1
  }
}

// Adopts one lookalike in `stride`, as Adopt or Adopt all does.
fn adopt_listed(edit site: Site, stride: Int) {
  found = lookalikes.find(site)
  chosen = found.chunks(stride).map(chunk => chunk[0])
  before = copy site
  lookalikes.adopt(edit site, chosen)
  expect all_pages(site) == all_pages(before)

  var adopted = List<(Int, MasterId?, List<Piece>)>()
  for at, page in site.pages {
    for block in page.blocks.filter(it => not before.pages[at].blocks.has(it)) {
      adopted.push((page.id, block.master(), hiding.shown(block.render(site.library.shelf()))))
    }
  }

  expect adopted == chosen.map(it => (it.page, some(it.found.master), it.found.pieces))
}

// Few masters have no copies, so those get half of the tries to delete one.
fn choose_place(site: Site, action: Edit, choice: Int) -> Place {
  if action == :delete_master and choice < 500 {
    unused = site.library.masters.first_where(master => not site.is_in_use(master.id))
    if unused is some(master) { return :master(master.id) }
  }

  places(site)[choice % places(site).size]
}

// What some sessions have done, to show that they aren't too tame to find anything.
data Tally { orphans: Int = 0, under_a_draft: Int = 0, in_drafts: Set<Edit> = Set() }

fn run_session(seed: u64, actions: [Edit], edit tally: Tally) {
  var site = small_site(), dice = random.new(seed)

  // Some sessions publish at once, and others let drafts pile up.
  patience = [2, 4, 12][dice.below(3)]
  for _ in 0..100 {
    action = actions.get(dice.below(actions.size + 6)) else Edit.reword
    place = choose_place(site, action, dice.below(1000))
    before = copy site
    edits.apply(edit site, place, Step { action, one: dice.below(1000), other: dice.below(1000) })
    if place is :master(_) {
      expect all_pages(site) == all_pages(before)
      was = before.blocks_at(place)
      if not was.is_empty() and site.blocks_at(place) != was { tally.in_drafts.add(action) }
    }

    if not site.drafts.is_empty() and dice.below(patience) == 0 {
      publish(edit site, site.drafts[dice.below(site.drafts.size)].master, edit tally)
    }

    if dice.below(40) == 0 { adopt_listed(edit site, 2) }
    expect backups.is_sound(site)
  }

  var waiting = site.drafts.map(draft => draft.master)
  dice.shuffle(edit waiting)
  for master in waiting { publish(edit site, master, edit tally) }

  adopt_listed(edit site, 1)
  expect backups.read(backups.write(site)) == site
}

fn run_batch(batch: Int, actions: [Edit]) -> Tally {
  var tally = Tally {}
  for run in 0..20 { run_session(u64(batch * 20 + run), actions, edit tally) }
  expect tally.under_a_draft > 0
  expect actions.filter(action => not tally.in_drafts.has(action)) == []
  tally
}

test "an override is lost only with its block, and the review says all that publishing does" {
  set_time_limit(120s)
  expect run_batch(each(0..30), Edit.all).orphans > 0
}

// This doesn't go by ids, so it notices a block that's kept under a new one. Detaching counts as
// removing, since the draft then misses what the detached master gains before it's published.
test "edits that remove no block orphan nothing, in whatever order they're published" {
  set_time_limit(120s)
  keeping = Edit.all.filter(
    action => action is not :delete | :unwrap | :hand_over | :detach | :delete_master
  )
  expect run_batch(each(0..10), keeping).orphans == 0
}
