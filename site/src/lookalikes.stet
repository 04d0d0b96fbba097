// The site's list of lookalikes, which are hand-built blocks that could become copies of a master.
import ./blocks { Id }
import ./left_alone
import ./matching { Match }
import ./website { PageId, Place, Site, differs_only_in_blocks, looks_the_same }

pub data Lookalike { page: PageId, first: Id, found: Match }

// The site's lookalikes. Those that are left alone are dropped before the larger ones win, so that
// they don't stand in the way of any others.
pub fn find(site: Site) -> List<Lookalike> {
  claim every listed in result {
    any page in site.pages {
      page.id == listed.page and left_alone.spares(page.blocks, listed.found.span)
    }
  }

  shelf = site.library.shelf()
  var all = List<Lookalike>()
  for page in site.pages {
    candidates = matching.candidates_in(page.blocks, site.library.masters, shelf)
    offered = candidates.filter(it => not left_alone.touches(page.blocks, it.span))
    for found in matching.choose(offered) {
      all.push(Lookalike { page: page.id, first: page.blocks[found.span.start].id, found })
    }
  }

  all
}

// How many lookalikes would join the list if nothing were left alone.
pub fn count_left_alone(site: Site) -> Int {
  shelf = site.library.shelf()
  site.pages.filter(page => page.blocks.any(block => block.is_left_alone)).sum(page => {
    matching.matches_in(page.blocks, site.library.masters, shelf)
      .count(it => left_alone.touches(page.blocks, it.span))
  })
}

// Adopts some of what `find` returned for this very site.
pub fn adopt(edit site: Site, chosen: [Lookalike]) {
  claim every place: Place { looks_the_same(old site, site, place) }
  claim differs_only_in_blocks(old site, site)
  claim every place: Place {
    is_chosen(chosen, place) or identical(site.blocks_at(place), (old site).blocks_at(place))
  }

  // Going backward keeps the positions of the earlier ones right.
  for lookalike in reverse chosen {
    _ = site.adopt(:page(lookalike.page), lookalike.found.span, lookalike.found.master)
  }
}

spec fn is_chosen(chosen: [Lookalike], place: Place) -> Bool {
  any lookalike in chosen { place == :page(lookalike.page) }
}
