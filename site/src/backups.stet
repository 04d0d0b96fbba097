// A whole site as a file, to keep or to hand to a teammate.
import json
import ./blocks { Block, Shelf, render }
import ./old_saves
import ./orphans
import ./outlines
import ./website { Site }

pub fn write(site: Site) -> Text { json.encode(site) }

const highest_last_id = 1_000_000_000_000_000

// It's none for any file that the editor couldn't have written, or whose ids are above the limit.
pub fn read(text: Str) -> Site? {
  // A site that opens has more ids left to give out than anyone could use.
  claim if result is some(opened) {
    opened.last_id + 1_000_000_000_000_000_000 <= Int.max_value()
  }

  site = try json.try_decode<Site>(text)

  // Every field has a default, so most JSON objects read as a site that has never had a page.
  if not 0 < site.last_id <= highest_last_id or not is_sound(site) { return none }
  old_saves.upgrade(site)
}

// The site that the browser has stored, which is this editor's own work.
pub fn read_stored(text: Str) -> Site? { old_saves.upgrade(try json.try_decode<Site>(text)) }

// What the editor takes for granted about a site, and keeps true.
pub fn is_sound(site: Site) -> Bool {
  // Rendering adds up depths, so they're checked first.
  if not site.library.masters.all(master => outlines.is_well_formed(master.blocks)) { return false }

  shelf = site.library.shelf()
  ids = site.pages.map(page => page.id) + site.library.masters.map(master => master.id)

  are_distinct(ids)
    and ids.all(id => id <= site.last_id)
    and are_distinct(site.pages.map(page => page.file))
    and are_distinct(site.drafts.map(draft => draft.master))
    and site.pages.all(page => is_plain_name(page.file) and fits(page.blocks, shelf, site.last_id))
    and site.library.masters.all(master => fits(master.blocks, shelf, site.last_id))
    and site.drafts.all(
      draft => shelf.has(draft.master) and fits(draft.blocks, shelf, site.last_id)
    )
    and orphans.find(site).is_empty()
}

// A name such as "../x.html" would lead out of the folder that an export is unpacked in.
fn is_plain_name(file: Str) -> Bool {
  stem = file.strip_suffix(".html") else return false
  stem.bytes.all(byte => byte is 'a'..='z' | '0'..='9' | '-')
}

fn fits(outline: [Block], shelf: Shelf, last_id: Int) -> Bool {
  if not outlines.is_well_formed(outline) { return false }
  instances = outline.filter(block => block.master() is not none)
  ids = instances.map(block => block.id) + render(outline, shelf).map(piece => piece.id)

  instances.all(block => block.master() is some(master) and shelf.has(master))
    and are_distinct(ids)
    and ids.all(id => id.to_int() is not some(number) or number <= last_id)
}

fn are_distinct<T: Key + Copy + Owned>(items: [T]) -> Bool { Set.of(items).size == items.size }
