// Long runs of random edits, which check the rules by what the pages show.
import json
import random
import ./backups
import ./blocks { Piece, render }
import ./helpers { small_site, words_at }
import ./lookalikes
import ./orphans
import ./publishing
import ./sessions/edits { Edit, Step, places }
import ./website { Place, Site }

fn all_pages(site: Site) -> List<List<Piece>> {
  shelf = site.library.shelf()
  site.pages.map(page => render(page.blocks, shelf))
}

fn page_words(site: Site) -> List<Text> {
  site.pages.flat_map(page => words_at(site, :page(page.id)))
}

// Words stop being local once their block has been made into a master.
fn only_local(all: [Text], site: Site) -> List<Text> {
  masters = json.encode(Site { ..site, pages: [] })
  all
    .filter(words => words.starts_with("local") and not masters.contains(json.quote(words)))
    .sorted()
}

// Returns how many orphans there were.
fn publish(edit site: Site, master: Int) -> Int {
  preview = publishing.preview(site, master) else return 0
  listed = orphans.find(preview)
  published = publishing.publish(site, master, listed)
  lost = listed.filter_map(orphan => orphan.patch.words)

  expect all_pages(published) == all_pages(preview)
  expect only_local(page_words(published) + lost, site) == only_local(page_words(site), site)
  site = published
  listed.size
}

// Few masters have no copies, so those get half of the tries to delete one.
fn choose_place(site: Site, action: Edit, choice: Int) -> Place {
  if action == :delete_master and choice < 500 {
    unused = site.library.masters.first_where(master => not site.is_in_use(master.id))
    if unused is some(master) { return :master(master.id) }
  }

  places(site)[choice % places(site).size]
}

// What some sessions have done, to show that they aren't too tame to find anything.
data Tally { orphans: Int = 0, in_drafts: Set<Edit> = Set() }

fn run_session(seed: u64, edit tally: Tally) {
  var site = small_site(), dice = random.new(seed)
  for _ in 0..100 {
    action = Edit.all.get(dice.below(Edit.all.size + 6)) else Edit.reword
    place = choose_place(site, action, dice.below(1000))
    before = copy site
    edits.apply(edit site, place, Step { action, one: dice.below(1000), other: dice.below(1000) })
    if place is :master(_)
        and site.blocks_at(place) != before.blocks_at(place)
        and not before.blocks_at(place).is_empty() {
      tally.in_drafts.add(action)
    }

    if place is :master(id) {
      expect all_pages(site) == all_pages(before)
      if places(site).has(place) and dice.below(2) == 0 { tally.orphans += publish(edit site, id) }
    }

    expect backups.is_sound(site)
  }

  finished = all_pages(site)
  lookalikes.adopt(edit site, lookalikes.find(site))
  expect all_pages(site) == finished and backups.read(backups.write(site)) == site
}

test "whatever is typed on a page stays there, unless it's listed as an orphan" {
  set_time_limit(120s)
  batch = each(0..30)
  var tally = Tally {}
  for run in 0..20 { run_session(u64(batch * 20 + run), edit tally) }
  expect tally.orphans > 0
  expect Edit.all.filter(action => not tally.in_drafts.has(action)) == []
}
