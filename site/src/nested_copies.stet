// When blocks become a copy of a master, each copy among them lives on as one that the master
// holds.
import ./blocks { Block, Id, Shelf, render }
import ./visibility
import ./weaving

// How many pieces are shown before a block, and where each of its master's is shown.
data Footprint { start: Int = 0, shown: List<(Id, Int)> = [] }

fn footprints(outline: [Block], shelf: Shelf) -> List<Footprint> {
  shown = Set.of(visibility.shown_positions(render(outline, shelf)))
  var prints = List.filled(outline.size, Footprint {}), passed = 0, passed_shown = 0
  for row in weaving.rows(outline, shelf) {
    if row.inner is none { prints[row.owner].start = passed_shown }
    if row.content is none { continue }
    if shown.has(passed) {
      if row.inner is some(inner) { prints[row.owner].shown.push((inner, passed_shown)) }
      passed_shown += 1
    }

    passed += 1
  }

  prints
}

// The positions of two copies of one master, which show the same pieces in the same places.
data Pair { in_outline: Size, in_model: Size }

fn pair_copies(outline: [Block], model: [Block], shelf: Shelf) -> List<Pair> {
  if outline.all(block => block.master() is none) { return [] }
  (ours, theirs) = (footprints(outline, shelf), footprints(model, shelf))
  var pairs = List<Pair>()
  for in_outline, block in outline {
    master = block.master() else continue
    for in_model, other in model {
      // Several copies that show nothing can be in one place.
      if other.master() == master
          and theirs[in_model] == ours[in_outline]
          and not pairs.any(pair => pair.in_model == in_model) {
        pairs.push(Pair { in_outline, in_model })
        break
      }
    }
  }

  pairs
}

// Whether `model` has a counterpart for each copy in `outline`.
pub fn are_kept(outline: [Block], model: [Block], shelf: Shelf) -> Bool {
  pair_copies(outline, model, shelf).size == outline.count(block => block.master() is not none)
}

// Aliases for a copy of `model` that replaces `outline`. If a nested master gains a block later,
// they give it the id that it would have had in `outline`. That matters when `outline` is still
// published, since the new block can then be overridden while the draft waits.
pub fn inherit_ids(outline: [Block], model: [Block], shelf: Shelf) -> Map<Id, Id> {
  var aliases = Map<Id, Id>()
  for pair in pair_copies(outline, model, shelf) {
    (ours, theirs) = (outline[pair.in_outline], model[pair.in_model])
    (:instance(was), :instance(now)) = (ours.body, theirs.body) else panic("both are copies")
    aliases[theirs.id] = ours.id
    for inner in was.aliases.keys() + now.aliases.keys() {
      aliases[now.outer_id(theirs.id, inner)] = was.outer_id(ours.id, inner)
    }
  }

  aliases
}
