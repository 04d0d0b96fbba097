// Comparing what a page shows before and after a master changes.
import ./blocks { Id, Piece }

pub type Change = added | removed | changed | moved

// What has happened to each piece that isn't just as it was.
pub fn compare(before: [Piece], after: [Piece]) -> Map<Id, Change> {
  was = Map.of(before, piece => (piece.id, piece.content))
  staying = Set.of(after.map(piece => piece.id).filter(id => was.has(id)))
  (old_ranks, new_ranks) = (ranks(before, staying), ranks(after, staying))

  var found = Map<Id, Change>()
  for piece in before {
    if not staying.has(piece.id) { found[piece.id] = :removed }
  }

  for piece in after {
    if not staying.has(piece.id) {
      found[piece.id] = :added
    } else if was[piece.id] != piece.content {
      found[piece.id] = :changed
    } else if old_ranks[piece.id] != new_ranks[piece.id] {
      found[piece.id] = :moved
    }
  }

  found
}

// Each staying piece's parent, and its rank there. A piece hasn't moved just because a neighbor
// came or went, so the others aren't counted.
fn ranks(pieces: [Piece], staying: Set<Id>) -> Map<Id, (Id, Int)> {
  var found = Map<Id, (Id, Int)>(), child_counts = Map<Id, Int>()
  for at, piece in pieces {
    if not staying.has(piece.id) { continue }
    parent: Id = pieces[..at].last_where(earlier => earlier.depth < piece.depth)?.id else ""
    child_counts.get_or_insert(parent, 0) += 1
    found[piece.id] = (parent, child_counts[parent])
  }

  found
}

// Such as "3 removed, 1 changed".
pub fn describe(found: Map<Id, Change>) -> Text {
  var counted = List<Text>()
  for change in Change.all {
    count = found.count((_, other) => other == change)
    if count > 0 { counted.push("{count} {change.name}") }
  }

  counted.join(", ")
}

// The pieces that have a link on this side, and don't have that link on the `other`.
pub fn unshared_links(pieces: [Piece], other: [Piece]) -> List<Piece> {
  links = Map.of(other, piece => (piece.id, piece.content.link))
  pieces.filter(piece => piece.content.link != "" and links.get(piece.id) != piece.content.link)
}

// Only the top-level sections in which something has happened, on this side or the `other`.
pub fn excerpt(pieces: [Piece], other: [Piece], found: Map<Id, Change>) -> List<Piece> {
  touched = (sections(pieces) + sections(other)).filter(
    section => section.any(piece => found.has(piece.id))
  )
  sections(pieces).filter(section => touched.any(it => it[0].id == section[0].id)).flatten()
}

fn sections(pieces: [Piece]) -> List<List<Piece>> {
  var all = List<List<Piece>>()
  for piece in pieces {
    if piece.depth == 0 or all.is_empty() { all.push([]) }
    all[all.size - 1].push(piece)
  }

  all
}
