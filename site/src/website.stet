// Everything that a team is working on: its pages, its masters, and drafts of those masters.
import json { Json }
import ./blocks { Block, Id, Instance, MasterId, Shelf, pieces_of, render, sights }
import ./copies
import ./left_alone
import ./library { Library, Master, holds_none_of, is_shelf_of }
import ./nested_copies
import ./outlines { Span }
import ./visibility

pub type PageId = Int

// The file name is kept when a page is renamed, so that links to it go on working.
pub data WebPage {
  key id: PageId,
  title: Text,
  file: Text,
  blocks: List<Block> = [],
  // Only a site that an earlier version saved has these. They become marks on blocks as it's read.
  left_alone: List<Id> = [],
}

// Changes to a master that no copy shows yet.
pub data Draft { key master: MasterId, blocks: List<Block> }

pub data Site {
  name: Text = "My site",
  pages: List<WebPage> = [],
  library: Library = Library(),
  drafts: List<Draft> = [],
  last_id: Int = 0,
  // How often all that was left alone has been shown. Only pasting.stet reads it.
  times_reconsidered: Int = 0,
}

pub Site is Json

// An outline that can be edited. Edits to a master go to its draft.
pub type Place = page(PageId) | master(MasterId)

pub fn Site.next_number(edit self) -> Int {
  @last_id += 1
  @last_id
}

pub fn Site.new_id(edit self) -> Id { "{@next_number()}" }

// The same blocks under new ids, so that they can stand beside the originals.
pub fn Site.renumber(edit self, take fresh: List<Block>) -> List<Block> {
  for edit block in fresh {
    block.id = @new_id()
    if edit block.body is :instance(instance) { instance.aliases = Map() }
  }

  fresh
}

pub fn Site.page(self, id: PageId) -> edit WebPage? { @pages.first_where(page => page.id == id) }

pub fn Site.draft(self, id: MasterId) -> read Draft? {
  @drafts.first_where(draft => draft.master == id)
}

pub fn Site.has_draft(self, id: MasterId) -> Bool { @draft(id) is not none }

// It's none if the page or the master has been deleted.
pub fn Site.name_of(self, place: Place) -> Text? {
  match place {
    :page(id) => @page(id)?.title
    :master(id) => @library.find(id)?.name
  }
}

pub fn Site.blocks_at(self, place: Place) -> [Block] {
  match place {
    :page(id) => if @page(id) is some(page) { return page.blocks }
    :master(id) => {
      if @draft(id) is some(draft) { return draft.blocks }
      if @library.find(id) is some(master) { return master.blocks }
    }
  }

  []
}

pub fn Site.set_blocks(edit self, place: Place, take changed: List<Block>) {
  // Editing a master changes no copy of it until it's published.
  claim identical(@library, old @library)
  claim if place is :master(_) { identical(@pages, old @pages) }
  claim differs_only_at(old self, self, place)
  claim if (old self).has(place) {
    @blocks_at(place) == old changed
  } else {
    @blocks_at(place).is_empty()
  }

  claim if (old self).has(place) {
    every shelf: Shelf {
      sights(@blocks_at(place), shelf) == sights(old changed, shelf)
    }
  } by {
    prove every shelf: Shelf {
      sights(@blocks_at(place), shelf) == sights(old changed, shelf)
    } by {
      blocks.equal_outlines_show_the_same(@blocks_at(place), old changed, shelf)
    }
  }

  match place {
    :page(id) => if edit @page(id) is some(page) { page.blocks = changed }
    :master(id) => {
      if @library.find(id) is not some(master) or master.blocks == changed {
        @discard_draft(id)
      } else if edit @drafts.first_where(draft => draft.master == id) is some(draft) {
        draft.blocks = changed
      } else {
        @drafts.push(Draft { master: id, blocks: changed })
      }
    }
  }
}

pub fn Site.discard_draft(edit self, id: MasterId) { @drafts.retain(draft => draft.master != id) }

const home_file = "index.html"

pub fn Site.add_page(edit self, title: Str) -> PageId {
  claim @pages.size == old @pages.size + 1
  claim every page in old @pages { page.file != @pages[@pages.size - 1].file }

  // No page becomes the home page by accident.
  claim (@pages[@pages.size - 1].file == "index.html")
    == ((every page in old @pages { page.file != "index.html" })
      and (@pages.size == 1 or title.lower_ascii() == "home" or title.lower_ascii() == "index"))

  id = @next_number()
  may_be_home = @pages.is_empty() or title.lower_ascii() is "home" | "index"
  is_home = may_be_home and not @has_file(home_file)
  file: Text = if is_home { home_file } else { @free_file_name(slug(title)) }
  @pages.push(WebPage { id, title, file })
  id
}

pub fn Site.has_file(self, file: Str) -> Bool { @pages.any(page => page.file == file) }

// It's never the home page's, though a title such as "Index!" has that stem.
fn Site.free_file_name(self, stem: Str) -> Text {
  var file = "{stem}.html", number = 1
  while file == home_file or @has_file(file) {
    number += 1
    file = "{stem}-{number}.html"
  }

  file
}

// File systems refuse very long names.
const longest_slug = 100

pub fn slug(title: Str) -> Text {
  var spaced = ""
  for byte in title.first_bytes(longest_slug).lower_ascii().bytes {
    spaced.push(if byte is 'a'..='z' | '0'..='9' { byte } else { ' ' })
  }

  if spaced.is_blank() { "page" } else { spaced.words().list().join("-") }
}

pub fn Site.detach(edit self, place: Place, at: Size) {
  claim if place is :page(_) or (old self).has(place) { shows_the_same(old self, self, place) }
  claim differs_only_at(old self, self, place)

  id = @blocks_at(place)[at].master() else return
  master = @library.find(id) else return
  @set_blocks(place, copies.detach(@blocks_at(place), at, master, @library.shelf()))
}

// Detaches a copy, and keeps Adopt all from linking it again, or anything that was inside it.
pub fn Site.detach_and_leave_alone(edit self, place: Place, at: Size) {
  claim if place is :page(_) or (old self).has(place) { shows_the_same(old self, self, place) }

  claim every other: Place {
    other == place or identical(@blocks_at(other), (old self).blocks_at(other))
  }

  claim @pages.map(page => (page.title, page.file))
    == (old self).pages.map(page => (page.title, page.file))

  following = @blocks_at(place).size - outlines.span_of(@blocks_at(place), at).end
  @detach(place, at)

  :page(id) = place else return
  freed = Span { start: at, end: @blocks_at(place).size - following }
  left_alone.mark_on_page(edit self, id, freed)
}

// Whether a copy of a master can go here without ending up inside itself.
pub fn Site.can_hold(self, place: Place, master: MasterId) -> Bool {
  place is not :master(holder) or @library.route(master, holder) is none
}

// Turns a span into a copy of a master, and returns the copy's id.
pub fn Site.adopt(edit self, place: Place, span: Span, master: MasterId) -> Id? {
  claim if place is :page(_) or (old self).has(place) { looks_the_same(old self, self, place) }
  claim differs_only_at(old self, self, place)
  claim if result is not none and (old self).has(place) {
    @blocks_at(place).get(span.start)?.master() == master
  }

  if not @can_hold(place, master) { return none }
  id = @new_id()
  model = try @library.find(master)
  @set_blocks(place, try copies.adopt(@blocks_at(place), span, model, id, @library.shelf()))
  id
}

// Makes a master of a span, and leaves a copy of it in the span's place.
pub fn Site.make_master(edit self, place: Place, span: Span, name: Str, stamp: Int) -> MasterId {
  require span.start < span.end
  claim result == old @last_id + 1 and @has(:master(result))

  // Nothing that's shown changes, here or anywhere else, provided that the new id wasn't in use.
  claim if (old self).has(place)
      and not (old self).mentions(result)
      and (old @library).shelf() returns before
      and @library.shelf() returns after {
    every other: Place {
      other == :master(result)
        or sights(@blocks_at(other), after) == sights((old self).blocks_at(other), before)
    }
  }

  (id, copy_id) = (@next_number(), @new_id())
  outline: List<Block> = @blocks_at(place)
  chosen = outlines.at_depth(outline[span.start..span.end], 0)
    .map(block => Block { ..block, is_left_alone: false })
  master = Master { id, name, blocks: chosen, stamp }
  @library = @library.including(master) else panic("nothing holds a new master")
  shelf = @library.shelf()

  // Nothing holds the new master yet, so adding it has changed nothing that's shown.
  prove every before: Shelf {
    if not (old self).mentions(id) and is_shelf_of(before, old @library) {
      every other: Place {
        other == :master(id)
          or sights(@blocks_at(other), shelf) == sights((old self).blocks_at(other), before)
      }
    }
  } by {
    new_master_changes_nothing(old self, master, self, before, shelf)
  }

  @set_blocks(place, leave_copy(outline, span, master, copy_id, shelf))
  id
}

fn leave_copy(outline: [Block], span: Span, master: Master, id: Id, shelf: Shelf) -> List<Block> {
  claim sights(result, shelf) == sights(outline, shelf)

  // Copies of emptied masters show nothing, so they have no shape to adopt.
  run = outline[span.start..span.end]
  if pieces_of(shelf, master.id).is_empty() and render(run, shelf).is_empty() {
    aliases = nested_copies.inherit_ids(run, master.blocks, shelf)
    instance = Instance { master: master.id, aliases }
    unseen = Block { id, depth: outline[span.start].depth, body: :instance(instance) }
    return copies.stand_in(outline, span, unseen, shelf)
  }

  copies.replace(outline, span, master, id, shelf) else panic("a span has its own master's shape")
}

pub fn Site.rename(edit self, place: Place, name: Str) {
  match place {
    :page(id) => if edit @page(id) is some(page) { page.title = name }
    :master(id) => {
      master = @library.find(id) else return
      @library = @library.including(Master { ..master, name }) else panic("a name makes no loop")
    }
  }
}

// Whether any page, master or draft holds a copy of this master.
pub fn Site.is_in_use(self, id: MasterId) -> Bool {
  @pages.any(page => holds(page.blocks, id))
    or @library.masters.any(master => holds(master.blocks, id))
    or @drafts.any(draft => holds(draft.blocks, id))
}

fn holds(outline: [Block], id: MasterId) -> Bool { outline.any(block => block.master() == id) }

// Does nothing while the master is in use.
pub fn Site.delete_master(edit self, id: MasterId) {
  if @is_in_use(id) { return }
  @library = @library.without(id) else panic("no master holds it")
  @discard_draft(id)
}

// The pages that show a master, directly or inside another.
pub fn Site.pages_showing(self, id: MasterId) -> List<WebPage> {
  claim every listed in result {
    any page in @pages { identical(listed, page) }
  }

  claim if @library.holders_of(id) returns holders {
    every page in @pages {
      holds_none_of(page.blocks, holders) or any listed in result { identical(listed, page) }
    }
  }

  holders = @library.holders_of(id)
  @pages.filter(page => holders.any(holder => holds(page.blocks, holder)))
}

pub spec fn Site.has(self, place: Place) -> Bool {
  match place {
    :page(id) => any page in @pages { page.id == id }
    :master(id) => any master in @library.masters { master.id == id }
  }
}

spec fn Site.mentions(self, id: MasterId) -> Bool {
  @has(:master(id)) or any place: Place { not holds_none_of(@blocks_at(place), [id]) }
}

proof fn new_master_changes_nothing(
  before: Site,
  master: Master,
  after: Site,
  old_shelf: Shelf,
  new_shelf: Shelf,
) {
  require not before.mentions(master.id) and library.is_with(before.library, master, after.library)
  require identical(after.pages, before.pages) and identical(after.drafts, before.drafts)
  require is_shelf_of(old_shelf, before.library) and is_shelf_of(new_shelf, after.library)

  claim every place: Place {
    place == :master(master.id)
      or sights(after.blocks_at(place), new_shelf) == sights(before.blocks_at(place), old_shelf)
  }

  library.change_stays_within(before.library, master, after.library, old_shelf, new_shelf, [
    master.id,
  ])

  prove every place: Place {
    sights(before.blocks_at(place), old_shelf) == sights(before.blocks_at(place), new_shelf)
  } by {
    blocks.agreeing_shelves_show_the_same(before.blocks_at(place), old_shelf, new_shelf)
  }
}

// Every other page and draft has just the blocks that it had.
pub spec fn differs_only_at(before: Site, after: Site, place: Place) -> Bool {
  differs_only_in_blocks(before, after) and every other: Place {
    other == place or identical(after.blocks_at(other), before.blocks_at(other))
  }
}

// The published masters are as they were, and so are the pages' order, titles and file names.
pub spec fn differs_only_in_blocks(before: Site, after: Site) -> Bool {
  after.name == before.name
    and identical(after.library, before.library)
    and after.pages.size == before.pages.size
    and every at, page in before.pages {
      identical(after.pages[at], WebPage { ..page, blocks: after.pages[at].blocks })
    }
}

pub spec fn shows_the_same(before: Site, after: Site, place: Place) -> Bool {
  identical(after.library, before.library)
    and if before.library.shelf() returns shelf {
      sights(after.blocks_at(place), shelf) == sights(before.blocks_at(place), shelf)
    }
}

// Like `shows_the_same`, but there may be more hidden blocks.
pub spec fn looks_the_same(before: Site, after: Site, place: Place) -> Bool {
  identical(after.library, before.library)
    and if before.library.shelf() returns shelf {
      visibility.looks_the_same(
        sights(before.blocks_at(place), shelf),
        sights(after.blocks_at(place), shelf),
      )
    }
}
