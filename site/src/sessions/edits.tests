// Each edit that the editor offers, made at random and checked by what's shown afterward.
import ../blocks { Block, Id, MasterId, Piece, Shelf, render }
import ../content { Content, Field, Kind, Paint, Patch }
import ../helpers { copy_of, own }
import ../impact
import ../library { Library, Master }
import ../lookalikes
import ../outline { Span }
import ../spots
import ../starters
import ../unfolding { Unfolded }
import ../website { Place, Site }

pub type Edit =
  | add
  | place_copy
  | imitate
  | duplicate
  | delete
  | move
  | drop
  | wrap
  | unwrap
  | reword
  | recolor
  | relink
  | reset
  | reset_all
  | set_kind
  | detach
  | make_master
  | adopt
  | hand_over
  | discard_draft
  | delete_master

// The numbers choose among whatever there is to choose from at the time.
pub data Step { action: Edit, one: Int, other: Int }

// Copies of copies grow quickly, so an outline that shows this many pieces gets no more.
const most_pieces = 30

// With so few, an override is often set back to what its master has.
const paints: List<Paint> = [:auto, :rgb(0, 0, 80), :rgb(250, 229, 166)]
const addresses: List<Text> = ["", "shop.html", "about.html"]

pub fn places(site: Site) -> List<Place> {
  site.pages.map(page => Place.page(page.id))
    + site.library.masters.map(master => Place.master(master.id))
}

pub fn pieces_at(site: Site, place: Place) -> List<Piece> {
  render(site.blocks_at(place), site.library.shelf())
}

fn contents(pieces: [Piece]) -> Map<Id, Content> { Map.of(pieces, it => (it.id, it.content)) }

pub fn apply(edit site: Site, place: Place, step: Step) {
  before = copy site
  match step.action {
    :discard_draft => discard_draft(edit site, place)
    :delete_master => delete_master(edit site, place)
    _ if site.blocks_at(place).is_empty() => add(edit site, place, starters.starter(:card), none)
    :add | :place_copy | :imitate | :duplicate | :delete | :move | :drop | :wrap | :unwrap =>
      arrange(edit site, place, step)
    :reword | :recolor | :relink | :reset | :reset_all | :set_kind => style(edit site, place, step)
    :detach | :make_master => regroup(edit site, place, step)
    :adopt => {
      if adoptable(site, place).is_empty() {
        arrange(edit site, place, Step { ..step, action: :imitate })
      }

      regroup(edit site, place, step)
    }
    :hand_over => hand_over(edit site, place, step)
  }

  // No edit reaches another page or draft, or any published master.
  (old_shelf, new_shelf) = (before.library.shelf(), site.library.shelf())
  expect old_shelf.all((id, pieces) => not new_shelf.has(id) or new_shelf[id] == pieces)
  for other in places(before).filter(it => it != place) {
    expect site.blocks_at(other) == before.blocks_at(other)
    expect site.name_of(other) == before.name_of(other)
  }
}

// Only what's deleted or unwrapped goes, and every other piece keeps its id and its content.
fn arrange(edit site: Site, place: Place, step: Step) {
  built: List<Block> = site.blocks_at(place)
  (one, other) = (step.one % built.size, step.other % built.size)
  (span, single) = (outline.span_between(built, one, other), outline.span_of(built, one))
  var kept = contents(pieces_at(site, place))

  match step.action {
    :add => add(edit site, place, starters.starter(Kind.all[step.other % Kind.all.size]), single)
    :duplicate => add(edit site, place, built[span.start..span.end], span)
    :place_copy => if not site.library.masters.is_empty() {
      master = site.library.masters[step.other % site.library.masters.size].id
      if site.can_hold(place, master) { add(edit site, place, [copy_of("", 0, master)], single) }
    }
    :imitate => if not site.library.masters.is_empty() {
      // Building a master's blocks by hand leaves a lookalike for a later step to adopt.
      model = site.library.masters[step.other % site.library.masters.size]
      if site.can_hold(place, model.id) { add(edit site, place, model.blocks, single) }
    }
    :delete => {
      site.set_blocks(place, outline.remove(built, single))
      deleted = contents(render(built[single.start..single.end], site.library.shelf()))
      kept.retain((id, _) => not deleted.has(id))
    }
    :move => site.set_blocks(
      place,
      outline.move(built, single, outline.gap_before(built, other)) else built,
    )
    :drop => {
      parents = built.filter(block => block.holds_blocks())
      parent = parents.get(step.other % (parents.size + 1))?.id
      site.set_blocks(place, Unfolded(built, site.library.shelf()).drop(built[one].id, parent, none) else built)
    }
    :wrap => {
      wrapper = own(site.new_id(), 0, :stack)
      site.set_blocks(place, outline.wrap(built, span, wrapper))
    }
    :unwrap => if single.end - single.start > 1 {
      site.set_blocks(place, outline.unwrap(built, one))
      kept.retain((id, _) => id != built[one].id)
    }
    else => panic("that doesn't arrange blocks")
  }

  after = contents(pieces_at(site, place))
  expect kept.all((id, content) => after.get(id) == content)
  if step.action is :delete | :move | :drop | :unwrap { expect after.size == kept.size }
}

fn add(edit site: Site, place: Place, part: starters.Part, selected: Span?) {
  if pieces_at(site, place).size + render(part, site.library.shelf()).size > most_pieces { return }
  fresh = site.renumber(part)
  gap = starters.landing(site.blocks_at(place), selected, :paragraph)
  site.set_blocks(place, outline.insert(site.blocks_at(place), gap, fresh))
}

// One field of one piece changes, or with Reset all, one copy shows its master again.
fn style(edit site: Site, place: Place, step: Step) {
  (shelf, before) = (site.library.shelf(), pieces_at(site, place))
  if before.is_empty() { return }
  var built: List<Block> = site.blocks_at(place), expected = copy before
  located = before.map(piece => spots.locate(built, piece.id, shelf) else panic("it was rendered"))
  overridden = located.find_last_where(it => not it.overridden(built).is_empty())
  at = if step.action is :reset | :reset_all and overridden is some(last) {
    last
  } else {
    step.one % before.size
  }

  spot = located[at]

  match step.action {
    :reset => {
      fields = spot.overridden(built)
      field = if fields.is_empty() { Field.words } else { fields[step.other % fields.size] }
      spot.reset(edit built, field)
      if spot.inner is some(inner) { follow(edit expected[at].content, inner.content, field) }
    }
    :reset_all => {
      spot.reset_all(edit built)
      if built[spot.at].master() is some(master) {
        first = render(built[..spot.at], shelf).size
        for i, inner in shelf[master] { expected[first + i].content = inner.content }
      }
    }
    :set_kind => {
      kinds = Kind.all.filter(it => it.role == before[at].content.kind.role)
      kind = kinds[step.other % kinds.size]
      spot.set_kind(edit built, kind)
      if spot.inner is none { expected[at].content.kind = kind }
    }
    else => {
      change = choose_change(edit site, place, step)
      spot.restyle(edit built, change)
      expected[at].content = change.apply(before[at].content)
    }
  }

  site.set_blocks(place, built)
  expect pieces_at(site, place) == expected
}

fn follow(edit shown: Content, master: Content, field: Field) {
  match field {
    :words => shown.words = master.words
    :ink => shown.ink = master.ink
    :fill => shown.fill = master.fill
    :link => shown.link = master.link
    :visibility => shown.is_hidden = master.is_hidden
  }
}

// Words that were typed on a page begin with "local", so that they can be told from a master's.
fn choose_change(edit site: Site, place: Place, step: Step) -> Patch {
  origin = if place is :page(_) { "local" } else { "shared" }
  match step.action {
    :recolor if step.other % 2 == 0 => Patch { ink: paints[step.other % paints.size] }
    :recolor => Patch { fill: paints[step.other % paints.size] }
    :relink => Patch { link: addresses[step.other % addresses.size] }
    else => Patch { words: "{origin} {site.new_id()}" }
  }
}

// These take effect, and change nothing that's shown.
fn regroup(edit site: Site, place: Place, step: Step) {
  built: List<Block> = site.blocks_at(place)
  (one, before) = (step.one % built.size, pieces_at(site, place))
  detached = if step.action == :detach { built[one].master() } else { none }

  match step.action {
    :detach => {
      site.detach(place, one)
      freed = if detached is some(id) {
        site.library.find(id)?.blocks else []
      } else {
        [built[one]]
      }

      expect_replaced(
        built,
        site.blocks_at(place),
        Span { start: one, end: one + 1 },
        masters_of(freed),
      )
    }
    :make_master => {
      span = outline.span_between(built, one, step.other % built.size)
      made = site.make_master(place, span, "New {site.last_id}")
      expect_replaced(built, site.blocks_at(place), span, [made])
    }
    else => {
      offered = adoptable(site, place)
      if offered.is_empty() { return }
      chosen = offered[step.other % offered.size]
      _ = site.adopt(place, chosen.span, chosen.master)
      expect_replaced(built, site.blocks_at(place), chosen.span, [chosen.master])
    }
  }

  expect pieces_at(site, place) == before

  // Nor does it matter to a block that's added later, to any master that's still linked.
  grown = grow_masters(site.library, except: detached)
  later = contents(render(site.blocks_at(place), grown))
  expect render(built, grown).all(piece => later.get(piece.id) == piece.content)
}

fn adoptable(site: Site, place: Place) -> List<lookalikes.Match> {
  lookalikes.matches_at(site, place, site.library.shelf())
}

fn masters_of(built: [Block]) -> List<MasterId?> { built.map(block => block.master()) }

fn expect_replaced(before: [Block], after: [Block], span: Span, masters: [MasterId?]) {
  expect after[..span.start] + after[span.start + masters.size..]
    == before[..span.start] + before[span.end..]
  expect masters_of(after[span.start..span.start + masters.size]) == masters
}

fn grow_masters(published: Library, except: MasterId? = none) -> Shelf {
  grown = published.masters.map(master => {
    if master.id == except { return master }
    Master { ..master, blocks: master.blocks + [own("late", 0, :caption, "{master.id}")] }
  })

  (Library.of(grown) else panic("a caption makes no loop")).shelf()
}

// The heir takes the lost piece's id, and saves as many overrides as the button promised.
fn hand_over(edit site: Site, place: Place, step: Step) {
  :master(id) = place else return
  if impact.rescues(site, id).is_empty() { replace_block(edit site, place, step) }
  offered = impact.rescues(site, id)
  if offered.is_empty() { return }

  rescue = offered[step.other % offered.size]
  heir = rescue.heirs[step.one % rescue.heirs.size]
  (before, at_risk) = (pieces_at(site, place), impact.of_draft(site, id)?.orphaned else [])
  linked = masters_of(site.blocks_at(place))
  site = impact.hand_over(site, id, rescue.lost.id, heir.id)
  expect masters_of(site.blocks_at(place)) == linked
  expect pieces_at(site, place) == before.map(piece => if piece == heir {
    Piece { ..piece, id: rescue.lost.id }
  } else {
    piece
  })

  still_at_risk = impact.of_draft(site, id)?.orphaned else []
  expect rescue.saved > 0 and still_at_risk.size == at_risk.size - rescue.saved
  expect still_at_risk.all(orphan => at_risk.has(orphan))

  // The other offers stand, less the block that's now taken.
  others = offered
    .filter(it => it != rescue)
    .map(it => impact.Rescue { ..it, heirs: it.heirs.filter(other => other != heir) })
  expect impact.rescues(site, id) == others.filter(it => not it.heirs.is_empty())
}

// Builds a block or a copy again, which is what leads to an offer to move its overrides. That's
// done by hand, by duplicating it, or by placing a copy of any master.
fn replace_block(edit site: Site, place: Place, step: Step) {
  built: List<Block> = site.blocks_at(place)
  (at, shelf) = (step.one % built.size, site.library.shelf())
  master = site.library.masters[step.other % site.library.masters.size].id
  can_place = site.can_hold(place, master)
    and not built[at].holds_blocks()
    and pieces_at(site, place).size + shelf[master].size <= most_pieces
  rebuilt: List<Block> = match step.other / 10 % 3 {
    0 => built[at].render(shelf).map(piece => own("", piece.depth, piece.content.kind))
    1 if can_place => [copy_of("", built[at].depth, master)]
    else => [built[at]]
  }

  fresh = site.renumber(rebuilt)
  site.set_blocks(place, outline.splice(built, Span { start: at, end: at + 1 }, fresh))
}

fn discard_draft(edit site: Site, place: Place) {
  :master(id) = place else return
  site.discard_draft(id)
  expect not site.has_draft(id) and pieces_at(site, place) == site.library.shelf()[id]
}

fn delete_master(edit site: Site, place: Place) {
  :master(id) = place else return
  everywhere = site.pages.flat_map(it => it.blocks)
    + site.library.masters.flat_map(it => it.blocks)
    + site.drafts.flat_map(it => it.blocks)
  before = copy site
  site.delete_master(id)
  if masters_of(everywhere).has(id) {
    expect site == before
  } else {
    expect not places(site).has(place)
  }
}
