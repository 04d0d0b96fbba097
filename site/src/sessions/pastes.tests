// Cutting, copying and pasting at random. What's kept may wait through any other edits.
import ../backups
import ../blocks { Block, render }
import ../library { Master }
import ../outlines
import ../pasting { Clip }
import ../website { Place, Site }
import ./edits { Step, layers_at, most_pieces, pieces_at }

// `taken` has the blocks just as they were selected.
pub data Kept { clip: Clip, taken: List<Block> }

pub fn keep(edit site: Site, place: Place, step: Step, is_cut: Bool) -> Kept {
  layers = layers_at(site, place)
  first = step.one % layers.rows.size
  last = min(first + step.other % 3, layers.rows.size - 1)
  span =
    layers.span_between(layers.rows[first].id, layers.rows[last].id) else panic("both are rows")
  taken: List<Block> = layers.blocks[span.start..span.end]
  if is_cut { site.set_blocks(place, outlines.remove(layers.blocks, span)) }
  Kept { clip: Clip.of(site, taken, cut_from: if is_cut { place } else { none }), taken }
}

pub fn paste(edit site: Site, place: Place, kept: Kept, step: Step) {
  (shelf, before) = (site.library.shelf(), pieces_at(site, place))
  if kept.clip.refusal(site, place, shelf) is not none {
    expect is_unfit(site, place, kept)

    // A draft can have come to hold a loop, and then it can't take its own blocks back.
    if step.action == :cut_and_paste { site.discard_draft(master_of(place)) }
    return
  }

  expect not is_unfit(site, place, kept)
  wanted = render(outlines.at_depth(kept.taken, 0), shelf)
  if step.action != :cut_and_paste and before.size + wanted.size > most_pieces { return }

  layers = layers_at(site, place)
  row = layers.rows.get(step.other % (layers.rows.size + 1))
  span = if row is some(it) { layers.span_between(it.id, it.id) } else { none }
  piece = if row?.inner is none { none } else { row?.id }
  gap = layers.landing(span, piece, wanted.first()?.content.kind else :stack)
  fresh = kept.clip.blocks_for(edit site, place)
  site.set_blocks(place, outlines.insert(layers.blocks, gap, fresh))

  // All that was there is as it was, and the rest is what was taken, in one run.
  after = pieces_at(site, place)
  is_new = after.map(now => not before.any(was => was.id == now.id))
  start = is_new.find(true) else 0
  pasted = after[start..start + wanted.size]
  expect after[..start] + after[start + wanted.size..] == before
  expect pasted.map(it => (it.depth - pasted[0].depth, it.content))
    == wanted.map(it => (it.depth, it.content))
  expect fresh.map(block => block.master()) == kept.taken.map(block => block.master())
  if step.action == :cut_and_paste { expect pasted.map(it => it.id) == wanted.map(it => it.id) }

  // Selecting the first and the last selects just what was pasted.
  last = fresh.last_where(block => block.depth == 0) else panic("the first is outermost")
  now = layers_at(site, place)
  selected = now.span_between(fresh[0].id, last.id) else panic("both are rows")
  expect now.blocks[selected.start..selected.end].map(it => it.id).sorted()
    == fresh.map(it => it.id).sorted()
}

fn master_of(place: Place) -> Int {
  :master(id) = place else panic("a page can always take back what was just cut from it")
  id
}

// Whether the blocks, by themselves, would damage a page or make a master contain itself.
fn is_unfit(site: Site, place: Place, kept: Kept) -> Bool {
  var trial = copy site
  (page, alone) = (trial.add_page("Trial"), outlines.at_depth(kept.taken, 0))
  trial.set_blocks(:page(page), alone)
  if not backups.is_sound(trial) { return true }
  :master(id) = place else return false
  site.library.including(Master { id, name: "", blocks: alone }) is none
}
