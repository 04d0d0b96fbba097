// Each edit that the editor offers, made at random and checked by what's shown afterward.
import ../blocks { Block, Id, MasterId, Piece, render }
import ../content { Content, Kind }
import ../helpers { copy_of, own }
import ../impact
import ../nesting
import ../outlines { Direction, Span }
import ../rescues
import ../starters
import ../unfolding { Unfolded }
import ../visibility
import ../weaving { Row }
import ../website { Place, Site }
import ./hides
import ./model
import ./pastes { Kept }
import ./regroupings
import ./stylings

pub type Edit =
  | add
  | add_in_copy
  | place_copy
  | imitate
  | duplicate
  | cut
  | cut_and_paste
  | copy_and_paste
  | paste
  | delete
  | step
  | move
  | drop
  | wrap
  | unwrap
  | reword
  | recolor
  | relink
  | hide
  | toggle_hidden
  | reset
  | reset_all
  | reset_additions
  | set_kind
  | detach
  | make_master
  | adopt
  | hand_over
  | discard_draft
  | delete_master

// The numbers choose among whatever there is to choose from at the time.
pub data Step { action: Edit, one: Int, other: Int }

// Copies of copies grow quickly, so an outline that shows this many pieces gets no more.
pub const most_pieces = 30

pub fn places(site: Site) -> List<Place> {
  site.pages.map(page => Place.page(page.id))
    + site.library.masters.map(master => Place.master(master.id))
}

pub fn pieces_at(site: Site, place: Place) -> List<Piece> {
  render(site.blocks_at(place), site.library.shelf())
}

pub fn layers_at(site: Site, place: Place) -> Unfolded {
  Unfolded(site.blocks_at(place), site.library.shelf())
}

pub fn expect_as_modeled(site: Site, place: Place) {
  (pieces, nodes) = (pieces_at(site, place), model.nodes_of(site.blocks_at(place), site.library))
  expect nesting.nest(pieces) == nodes
  expect nesting.nest(visibility.shown(pieces)) == model.without_hidden(nodes)
}

pub fn contents(pieces: [Piece]) -> Map<Id, Content> { Map.of(pieces, it => (it.id, it.content)) }

pub fn apply(edit site: Site, edit kept: Kept?, place: Place, step: Step) {
  before = copy site
  site.set_blocks(place, layers_at(site, place).blocks)
  expect pieces_at(site, place) == pieces_at(before, place)

  match step.action {
    :discard_draft => discard_draft(edit site, place)
    :delete_master => delete_master(edit site, place)
    _ if site.blocks_at(place).is_empty() => add(edit site, place, starters.starter(:card), none)
    :add | :add_in_copy | :place_copy | :imitate | :duplicate | :delete | :step | :move | :drop
      | :wrap | :unwrap => arrange(edit site, place, step)
    :reword => stylings.reword(edit site, place, step)
    :recolor => stylings.recolor(edit site, place, step)
    :relink => stylings.relink(edit site, place, step)
    :hide => stylings.hide(edit site, place, step)
    :reset => stylings.reset(edit site, place, step)
    :reset_all => stylings.reset_all(edit site, place, step)
    :reset_additions => stylings.reset_additions(edit site, place, step)
    :set_kind => stylings.set_kind(edit site, place, step)
    :cut | :cut_and_paste | :copy_and_paste | :paste => {
      if step.action != :paste {
        kept = pastes.keep(edit site, place, step, is_cut: step.action != :copy_and_paste)
      }

      if step.action != :cut and kept is some(taken) { pastes.paste(edit site, place, taken, step) }
    }
    :toggle_hidden => {
      rows = layers_at(site, place).rows
      first = step.one % rows.size
      hides.toggle(edit site, place, rows[first], rows[min(first + step.other % 4, rows.size - 1)])
    }
    :detach => regroupings.detach(edit site, place, step)
    :make_master => regroupings.make_master(edit site, place, step)
    :adopt => {
      if regroupings.adoptable(site, place).is_empty() {
        arrange(edit site, place, Step { ..step, action: :imitate })
      }

      regroupings.adopt(edit site, place, step)
    }
    :hand_over => hand_over(edit site, place, step)
  }

  expect_as_modeled(site, place)

  // No edit reaches another page or draft, or any published master.
  (old_shelf, new_shelf) = (before.library.shelf(), site.library.shelf())
  expect old_shelf.all((id, pieces) => not new_shelf.has(id) or new_shelf[id] == pieces)
  for other in places(before).filter(it => it != place) {
    expect site.blocks_at(other) == before.blocks_at(other)
    expect site.name_of(other) == before.name_of(other)
  }
}

// Only what's deleted or unwrapped goes, and every other piece keeps its id and its content.
fn arrange(edit site: Site, place: Place, step: Step) {
  layers = layers_at(site, place)
  (outline, rows) = (layers.blocks, layers.rows)
  suited = rows.filter(row => match step.action {
    :add_in_copy => row.inner is not none
    :unwrap => row.inner is none and row.content?.kind.holds_blocks() == true
    else => true
  })

  if suited.is_empty() { return }
  (one, other) = (suited[step.one % suited.size], rows[step.other % rows.size])
  (span, single) = (select(layers, one.id, other.id), select(layers, one.id, one.id))
  moved = outline[single.start].id
  var kept = contents(pieces_at(site, place))

  match step.action {
    :add | :add_in_copy =>
      add(edit site, place, starters.starter(Kind.all[step.other % Kind.all.size]), one)
    :duplicate => insert(edit site, place, outline[span.start..span.end], layers.gap_after(span))
    :place_copy => if not site.library.masters.is_empty() {
      master = site.library.masters[step.other % site.library.masters.size].id
      if site.can_hold(place, master) { add(edit site, place, [copy_of("", 0, master)], one) }
    }
    :imitate => if not site.library.masters.is_empty() {
      // Building a master's blocks by hand leaves a lookalike for a later step to adopt.
      original = site.library.masters[step.other % site.library.masters.size]
      if site.can_hold(place, original.id) {
        insert(
          edit site,
          place,
          without_hidden(original.blocks),
          layers.landing(single, none, :paragraph),
        )
      }
    }
    :delete => {
      site.set_blocks(place, outlines.remove(outline, single))
      deleted = contents(render(outline[single.start..single.end], site.library.shelf()))
      kept.retain((id, _) => not deleted.has(id))
    }
    :step => {
      direction = Direction.all[step.other % 2]
      if layers.gap_beyond(single, direction) is some(gap) {
        site.set_blocks(place, outlines.move(outline, single, gap) else panic("it has a neighbor"))
        var expected = siblings(layers, moved)
        at = expected.find(moved) else panic("it's among its siblings")
        expected.swap(at, if direction == :up { at - 1 } else { at + 1 })
        expect siblings(layers_at(site, place), moved) == expected
      }
    }
    :move => if moved != other.id and layers.drop(moved, none, other.id) is some(dropped) {
      site.set_blocks(place, dropped)
      after = siblings(layers_at(site, place), moved)
      if after.find(other.id) is some(at) { expect after[at - 1] == moved }
    }
    :drop => {
      parents = rows.filter(row => row.content?.kind.holds_blocks() == true)
      parent = parents.get(step.other % (parents.size + 1))?.id
      if layers.drop(moved, parent, none) is some(dropped) {
        site.set_blocks(place, dropped)
        after = layers_at(site, place)
        expect parent_row(after, moved) == parent and siblings(after, moved).last() == moved
      }
    }
    :wrap => {
      wrapper = own(site.new_id(), 0, :stack)
      site.set_blocks(place, outlines.wrap(outline, span, wrapper))
    }
    :unwrap => if single.end - single.start > 1 and outline[single.start].holds_blocks() {
      site.set_blocks(place, outlines.unwrap(outline, single.start))
      kept.retain((id, _) => id != moved)
    }
    else => panic("that doesn't arrange blocks")
  }

  now = contents(pieces_at(site, place))
  expect kept.all((id, content) => now.get(id) == content)
  if step.action is :delete | :step | :move | :drop | :unwrap { expect now.size == kept.size }
  if step.action is not :step | :move | :drop {
    expect now.keys().filter(id => kept.has(id)) == kept.keys()
  }
}

pub fn select(layers: Unfolded, one: Id, other: Id) -> Span {
  layers.span_between(one, other) else panic("both are rows")
}

fn parent_row(layers: Unfolded, id: Id) -> Id? {
  at = try layers.rows.find_where(row => row.id == id)
  layers.rows[..at].last_where(row => row.level < layers.rows[at].level)?.id
}

fn siblings(layers: Unfolded, id: Id) -> List<Id> {
  parent = parent_row(layers, id)
  layers.rows.map(row => row.id).filter(other => parent_row(layers, other) == parent)
}

fn without_hidden(outline: [Block]) -> List<Block> {
  model.families(outline).flat_map(family => {
    if family[0].veils > 0 or (family[0].body is :own(content) and content.is_hidden) { return [] }
    family[..1] + without_hidden(family[1..])
  })
}

// It lands at the end of the selected layout block or else just after the selected block, unless
// that's outermost in a copy.
fn add(edit site: Site, place: Place, part: starters.Part, selected: Row?) {
  layers = layers_at(site, place)
  span = selected.map(row => select(layers, row.id, row.id))
  piece = if selected?.inner is none { none } else { selected?.id }
  id = insert(edit site, place, part, layers.landing(span, piece, :paragraph)) else return

  (row, after) = (selected else return, layers_at(site, place))
  if row.content?.kind.holds_blocks() == true {
    expect parent_row(after, id) == row.id
  } else if not layers.rows.any(it => it.id == parent_row(layers, row.id) and it.content is none) {
    beside = siblings(after, id)
    expect beside.find(id) == beside.find(row.id).map(at => at + 1)
  }
}

fn insert(edit site: Site, place: Place, part: starters.Part, gap: outlines.Gap) -> ignorable Id? {
  if pieces_at(site, place).size + render(part, site.library.shelf()).size > most_pieces {
    return none
  }

  fresh = site.renumber(part)
  site.set_blocks(place, outlines.insert(site.blocks_at(place), gap, fresh))
  fresh.first()?.id
}

pub fn masters_of(outline: [Block]) -> List<MasterId?> { outline.map(block => block.master()) }

// The heir takes the lost piece's id, and saves as many overrides as the button promised.
fn hand_over(edit site: Site, place: Place, step: Step) {
  :master(id) = place else return
  if rescues.find(site, id).is_empty() { replace_block(edit site, place, step) }
  offered = rescues.find(site, id)
  if offered.is_empty() { return }

  rescue = offered[step.other % offered.size]
  heir = rescue.heirs[step.one % rescue.heirs.size]
  (before, at_risk) = (pieces_at(site, place), impact.of_draft(site, id)?.orphaned else [])
  linked = masters_of(site.blocks_at(place))
  site = rescues.hand_over(site, id, rescue.lost.id, heir.id)
  expect masters_of(site.blocks_at(place)) == linked
  expect pieces_at(site, place) == before.map(piece => if piece == heir {
    Piece { ..piece, id: rescue.lost.id }
  } else {
    piece
  })

  still_at_risk = impact.of_draft(site, id)?.orphaned else []
  expect rescue.saved > 0 and still_at_risk.size == at_risk.size - rescue.saved
  expect still_at_risk.all(orphan => at_risk.has(orphan))

  // The other offers stand, less the block that's now taken.
  others = offered
    .filter(it => it != rescue)
    .map(it => rescues.Rescue { ..it, heirs: it.heirs.filter(other => other != heir) })
    .filter(it => not it.heirs.is_empty())
  standing = rescues.find(site, id)
  if at_risk.all(orphan => orphan.lost is :setting(_)) {
    expect standing == others
  } else {
    // An override on a copy inside an addition may need two moves, and then counts for the second.
    expect others.all(
      was => standing.any(
        now => now.lost == was.lost and now.heirs == was.heirs and now.saved >= was.saved
      )
    )
  }
}

// Builds a block or a copy again, which is what leads to an offer to move its overrides. That's
// done by hand, by duplicating it, or by placing a copy of any master.
fn replace_block(edit site: Site, place: Place, step: Step) {
  outline: List<Block> = site.blocks_at(place)
  (at, shelf) = (step.one % outline.size, site.library.shelf())
  master = site.library.masters[step.other % site.library.masters.size].id
  can_place = site.can_hold(place, master)
    and not outline[at].holds_blocks()
    and pieces_at(site, place).size + shelf[master].size <= most_pieces
  rebuilt: List<Block> = match step.other / 10 % 3 {
    0 => outline[at].render(shelf).map(piece => own("", piece.depth, piece.content.kind))
    1 if can_place => [copy_of("", outline[at].depth, master)]
    else => [outline[at]]
  }

  // A copy's additions go with it, unless it's replaced by a copy of the same master.
  keeps_inside = rebuilt is [only] and only.master() == outline[at].master()
  span = if keeps_inside { Span { start: at, end: at + 1 } } else { outlines.span_of(outline, at) }
  fresh = site.renumber(outlines.at_depth(rebuilt, outline[at].depth, seat: outline[at].seat))
  site.set_blocks(place, outlines.splice(outline, span, fresh))
}

fn discard_draft(edit site: Site, place: Place) {
  :master(id) = place else return
  site.discard_draft(id)
  expect not site.has_draft(id) and pieces_at(site, place) == site.library.shelf()[id]
}

fn delete_master(edit site: Site, place: Place) {
  :master(id) = place else return
  everywhere = site.pages.flat_map(it => it.blocks)
    + site.library.masters.flat_map(it => it.blocks)
    + site.drafts.flat_map(it => it.blocks)
  before = copy site
  site.delete_master(id)
  if masters_of(everywhere).has(id) {
    expect site == before
  } else {
    expect not places(site).has(place)
  }
}
