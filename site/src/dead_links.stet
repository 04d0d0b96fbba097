// Links that would lead nowhere once the site is exported.
import ./blocks { Shelf, render, sights }
import ./visibility
import ./website { PageId, Site, WebPage }

pub fn is_dead(link: Str, site: Site) -> Bool {
  address = link.trim()
  if address == "" { return false }

  // An export turns any other link into about:invalid, so that it can't run a script.
  if safe_href(address) is none { return true }
  if has_scheme(address) { return false }

  path = address.cut('#').0.cut('?').0
  file = path.strip_prefix("./") else path.strip_prefix("/") else path
  file != "" and not site.has_file(file)
}

// The schemes that an export keeps have only letters.
fn has_scheme(address: Str) -> Bool {
  (start, some(_)) = address.cut(':') else return false
  start.bytes.all(byte => byte is 'a'..='z' | 'A'..='Z')
}

// Each dead address, and the pages that show it.
pub fn find(site: Site) -> Map<Text, Set<PageId>> {
  claim each_has_a_page(result)
  claim if site.library.shelf() returns shelf { is_exact(result, site.pages, site, shelf) }

  shelf = site.library.shelf()
  var found = Map<Text, Set<PageId>>()
  for page in site.pages { add_page(edit found, page.id, dead_on(page, site, shelf)) }

  found
}

fn dead_on(page: WebPage, site: Site, shelf: Shelf) -> List<Text> {
  claim every address: Text {
    result.has(address) == shows_dead(page, address, site, shelf)
  }

  visibility.shown(render(page.blocks, shelf))
    .filter(piece => piece.content.kind.can_link() and is_dead(piece.content.link, site))
    .map(piece => Text(piece.content.link.trim()))
}

fn add_page(edit found: Map<Text, Set<PageId>>, page: PageId, addresses: [Text]) {
  claim if each_has_a_page(old found) { each_has_a_page(found) }
  claim every address: Text {
    every id: PageId {
      lists(found, address, id)
        == (lists(old found, address, id) or (id == page and addresses.has(address)))
    }
  }

  for address in addresses { found.get_or_insert(address, Set()).add(page) }
}

spec fn is_exact(
  found: Map<Text, Set<PageId>>,
  pages: [WebPage],
  site: Site,
  shelf: Shelf,
) -> Bool {
  every address: Text {
    every id: PageId {
      lists(found, address, id)
        == any page in pages { page.id == id and shows_dead(page, address, site, shelf) }
    }
  }
}

spec fn each_has_a_page(found: Map<Text, Set<PageId>>) -> Bool {
  every _, pages in found { not pages.is_empty() }
}

spec fn lists(found: Map<Text, Set<PageId>>, address: Text, id: PageId) -> Bool {
  found.get(address) is some(pages) and pages.has(id)
}

spec fn shows_dead(page: WebPage, address: Text, site: Site, shelf: Shelf) -> Bool {
  any seen in visibility.visible(sights(page.blocks, shelf)) {
    seen.content.kind.can_link()
      and seen.content.link.trim() == address
      and is_dead(seen.content.link, site)
  }
}
