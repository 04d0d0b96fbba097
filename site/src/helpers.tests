// Short ways to write outlines in tests.
import ./blocks { Block, Instance }
import ./content { Content, Kind, Patch }

pub fn own(id: Str, depth: Int, kind: Kind, words: Str = "") -> Block {
  Block { id, depth, body: :own(Content { kind, words }) }
}

// A copy of a master, with the words of some of its pieces overridden.
pub fn copy_of(id: Str, depth: Int, master: Int, words: [(Str, Str)] = []) -> Block {
  var instance = Instance { master }
  for (target, text) in words { instance.set_patch(target, Patch { words: text }) }
  Block { id, depth, body: :instance(instance) }
}
