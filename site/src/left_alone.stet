// The marks that keep blocks out of the list of lookalikes.
import ./blocks { Block, Shelf, sights }
import ./outlines { Span }
import ./website { PageId, Site }

// Whether the span has a block that's left alone, or is inside one.
pub fn touches(outline: [Block], span: Span) -> Bool {
  require span.start < span.end
  claim result or spares(outline, span)

  if outline[span.start..span.end].any(block => block.is_left_alone) { return true }
  var depth = outline[span.start].depth
  for at in reverse 0..span.start {
    invariant any inner in at..=span.start { outline[inner].depth == depth }

    if outline[at].depth >= depth { continue }
    if outline[at].is_left_alone { return true }
    depth = outline[at].depth
  }

  false
}

pub spec fn spares(outline: [Block], span: Span) -> Bool {
  every at, block in outline {
    not (block.is_left_alone
      and (span.start <= at < span.end or outlines.covers(outline, at, span.start)))
  }
}

pub fn mark_on_page(edit site: Site, id: PageId, span: Span) {
  claim website.differs_only_at(old site, site, :page(id))
  claim website.shows_the_same(old site, site, :page(id))

  var marked: List<Block> = site.blocks_at(:page(id))
  spec before = marked
  mark(edit marked, span)
  prove every shelf: Shelf { sights(marked, shelf) == sights(before, shelf) } by {
    blocks.alike_outlines_show_the_same(marked, shelf, before, shelf)
  }

  site.set_blocks(:page(id), marked)
}

pub fn mark(edit outline: List<Block>, span: Span) {
  claim outline.size == (old outline).size and every at, was in old outline {
    identical(outline[at], Block { ..was, is_left_alone: was.is_left_alone or span.has(at) })
  }

  for at in span.start..span.end { outline[at].is_left_alone = true }
}

// Nothing is left alone any more.
pub fn reconsider(edit site: Site) {
  claim every page in site.pages { page.blocks.all(block => not block.is_left_alone) }

  site.times_reconsidered += 1
  for edit page in site.pages {
    for edit block in page.blocks { block.is_left_alone = false }
  }
}
