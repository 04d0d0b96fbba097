// When blocks become a copy of a master, each copy among them lives on as one that the master
// holds.
import ./blocks { Block, Id, Shelf, pieces_of }

// Where each block's pieces begin once it's rendered, and then where the last one's end.
pub fn piece_starts(built: [Block], shelf: Shelf) -> List<Int> {
  var starts: List<Int> = [0]
  for at, block in built {
    starts.push(starts[at] + if block.master() is some(id) { pieces_of(shelf, id).size } else { 1 })
  }

  starts
}

// The positions of two copies of one master, whose pieces are in the same place.
data Pair { in_built: Size, in_model: Size }

fn pair_copies(built: [Block], model: [Block], shelf: Shelf) -> List<Pair> {
  (ours, theirs) = (piece_starts(built, shelf), piece_starts(model, shelf))
  var pairs = List<Pair>()
  for in_built, block in built {
    master = block.master() else continue
    for in_model, other in model {
      // Copies of an emptied master show nothing, so several can be in one place.
      if other.master() == master
          and theirs[in_model] == ours[in_built]
          and not pairs.any(pair => pair.in_model == in_model) {
        pairs.push(Pair { in_built, in_model })
        break
      }
    }
  }

  pairs
}

// Whether `model` has a counterpart for each copy in `built`.
pub fn are_kept(built: [Block], model: [Block], shelf: Shelf) -> Bool {
  pair_copies(built, model, shelf).size == built.count(block => block.master() is not none)
}

// Aliases for a copy of `model` that replaces `built`. If a nested master gains a block later, they
// give it the id that it would have had in `built`. That matters when `built` is still published,
// since the new block can then be overridden while the draft waits.
pub fn inherit_ids(built: [Block], model: [Block], shelf: Shelf) -> Map<Id, Id> {
  var aliases = Map<Id, Id>()
  for pair in pair_copies(built, model, shelf) {
    (ours, theirs) = (built[pair.in_built], model[pair.in_model])
    (:instance(was), :instance(now)) = (ours.body, theirs.body) else panic("both are copies")
    aliases[theirs.id] = ours.id
    for inner in was.aliases.keys() + now.aliases.keys() {
      aliases[now.outer_id(theirs.id, inner)] = was.outer_id(ours.id, inner)
    }
  }

  aliases
}
