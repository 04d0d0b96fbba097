// Long runs of random edits, which check the rules by what the pages show.
import json
import random
import ./backups
import ./blocks { MasterId, Piece, render }
import ./helpers { lost_patch, small_site }
import ./left_alone
import ./lookalikes
import ./orphans { Orphan }
import ./outlines
import ./sessions/edits { Edit, Step, places }
import ./sessions/pastes { Kept }
import ./sessions/reviews
import ./visibility
import ./website { Place, Site }

fn all_pages(site: Site) -> List<List<Piece>> {
  shelf = site.library.shelf()
  site.pages.map(page => render(page.blocks, shelf))
}

fn page_words(site: Site) -> List<Text> {
  site.pages.flat_map(page => edits.pieces_at(site, :page(page.id))).map(it => it.content.words)
}

// Words stop being local once their block has been made into a master.
fn only_local(all: [Text], site: Site) -> List<Text> {
  masters = json.encode(Site { ..site, pages: [] })
  all
    .filter(words => words.starts_with("local") and not masters.contains(json.quote(words)))
    .sorted()
}

// The words that go from the pages with some orphans. What's inside an addition goes with it.
fn lost_words(listed: [Orphan], site: Site) -> List<Text> {
  var lost = List<Text>()
  for page in site.pages {
    here = listed.filter(orphan => orphan.place == :page(page.id))
    var gone = Set<Text>()
    for at, block in page.blocks {
      if here.any(orphan => orphan.lost is :addition(id, _) and id == block.id) {
        for inside in page.blocks[at..outlines.span_of(page.blocks, at).end] { gone.add(inside.id) }
      }
    }

    pieces =
      page.blocks.filter(it => gone.has(it.id)).flat_map(it => it.render(site.library.shelf()))
    lost.append(pieces.map(piece => piece.content.words))
    lost.append(here.filter(it => not gone.has(it.copy_id)).filter_map(it => lost_patch(it).words))
  }

  lost
}

fn publish(edit site: Site, master: MasterId, edit tally: Tally) {
  before = copy site
  listed = reviews.publish(edit site, master) else return
  lost = lost_words(listed, before)
  expect only_local(page_words(site) + lost, before) == only_local(page_words(before), before)

  tally.orphans += listed.size
  tally.stranded += listed.count(orphan => orphan.lost is :addition(_, _))
  if site.library.holders_of(master).any(outer => site.has_draft(outer)) {
    tally.under_a_draft += 1
  }
}

// Each piece that's been left alone, with its page.
type Spared = Set<(Int, Text)>

fn leave_one_alone(edit site: Site, edit spared: Spared) {
  first = lookalikes.find(site).first() else return
  left_alone.mark_on_page(edit site, first.page, first.found.span)
  for piece in first.found.pieces { spared.add((first.page, piece.id)) }
}

// Adopts one lookalike in `stride`, as Adopt or Adopt all does.
fn adopt_listed(edit site: Site, stride: Int, spared: Spared) {
  found = lookalikes.find(site)
  expect not found.any(it => it.found.pieces.any(piece => spared.has((it.page, piece.id))))
  var reconsidered = copy site
  left_alone.reconsider(edit reconsidered)
  expect lookalikes.count_left_alone(site)
    == lookalikes.find(reconsidered).count(it => not found.has(it))

  chosen = found.chunks(stride).map(chunk => chunk[0])
  before = copy site
  lookalikes.adopt(edit site, chosen)
  for at, page in before.pages {
    expect page.blocks.all(block => not block.is_left_alone or site.pages[at].blocks.has(block))
  }

  expect all_pages(site).map(it => visibility.shown(it))
    == all_pages(before).map(it => visibility.shown(it))
  for at, pieces in all_pages(site) {
    was = all_pages(before)[at]
    expect pieces == was
      or (pieces.any(it => it.content.is_hidden) and visibility.only_adds_hidden(was, pieces))
  }

  var adopted = List<(Int, MasterId?, List<Piece>)>()
  for at, page in site.pages {
    for block in page.blocks.filter(it => not before.pages[at].blocks.has(it)) {
      adopted.push((page.id, block.master(), visibility.shown(block.render(site.library.shelf()))))
    }
  }

  expect adopted == chosen.map(it => (it.page, some(it.found.master), it.found.pieces))
}

// Few masters have no copies, so those get half of the tries to delete one.
fn choose_place(site: Site, action: Edit, choice: Int) -> Place {
  if action == :delete_master and choice < 500 {
    unused = site.library.masters.first_where(master => not site.is_in_use(master.id))
    if unused is some(master) { return :master(master.id) }
  }

  places(site)[choice % places(site).size]
}

// What some sessions have done, to show that they aren't too tame to find anything.
data Tally {
  orphans: Int = 0,
  stranded: Int = 0,
  under_a_draft: Int = 0,
  left_alone: Int = 0,
  in_drafts: Set<Edit> = Set(),
}

fn run_session(seed: u64, actions: [Edit], edit tally: Tally) {
  var site = small_site(), dice = random.new(seed), kept: Kept? = none, spared = Spared()

  // Some sessions publish at once, and others let drafts pile up.
  patience = [2, 4, 12][dice.below(3)]
  for _ in 0..100 {
    action = actions.get(dice.below(actions.size + 6)) else Edit.reword
    place = choose_place(site, action, dice.below(1000))
    before = copy site
    step = Step { action, one: dice.below(1000), other: dice.below(1000) }
    edits.apply(edit site, edit kept, place, step)
    if place is :master(_) {
      expect all_pages(site) == all_pages(before)
      was = before.blocks_at(place)
      if not was.is_empty() and site.blocks_at(place) != was { tally.in_drafts.add(action) }
    }

    if not site.drafts.is_empty() and dice.below(patience) == 0 {
      publish(edit site, site.drafts[dice.below(site.drafts.size)].master, edit tally)
    }

    if dice.below(10) == 0 { leave_one_alone(edit site, edit spared) }
    if dice.below(40) == 0 { adopt_listed(edit site, 2, spared) }
    expect not site.library.masters.any(it => it.blocks.any(block => block.is_left_alone))
    expect backups.is_sound(site)
  }

  var waiting = site.drafts.map(draft => draft.master)
  dice.shuffle(edit waiting)
  for master in waiting { publish(edit site, master, edit tally) }

  adopt_listed(edit site, 1, spared)
  tally.left_alone += spared.size
  expect backups.read(backups.write(site)) == site
}

fn run_batch(batch: Int, actions: [Edit]) -> Tally {
  var tally = Tally {}
  for run in 0..20 { run_session(u64(batch * 20 + run), actions, edit tally) }
  expect tally.under_a_draft > 0 and tally.left_alone > 0
  expect actions.filter(action => not tally.in_drafts.has(action)) == []
  tally
}

test "an override is lost only with its block, and the review says all that publishing does" {
  set_time_limit(120s)
  tally = run_batch(each(0..30), Edit.all)
  expect tally.orphans > tally.stranded > 0
}

// This doesn't go by ids, so it notices a block that's kept under a new one. Detaching counts as
// removing, since the draft then misses what the detached master gains before it's published.
test "edits that remove no block orphan nothing, in whatever order they're published" {
  set_time_limit(120s)
  keeping = Edit.all.filter(
    action => action is not :delete | :cut | :unwrap | :reset_additions | :hand_over | :detach
      | :delete_master
  )
  expect run_batch(each(0..10), keeping).orphans == 0
}
