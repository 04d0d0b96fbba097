// Counting overrides, as the inspector and the overview of pages do.
import ./blocks { Block }
import ./outlines { span_of }

// Each overridden field counts as one, and so does hiding a whole copy. So does each addition, with
// all that's inside it.
pub fn count(outline: [Block]) -> Int {
  var total = 0, at = 0
  while outline.get(at) is some(block) {
    if block.body is :instance(instance) {
      total += instance.overrides.values().sum(patch => patch.fields().size)
      total += additions(outline, at).size + if block.veils > 0 { 1 } else { 0 }
      at = span_of(outline, at).end
    } else {
      at += 1
    }
  }

  total
}

// The additions of the copy at `at`, without the blocks that they hold.
pub fn additions(outline: [Block], at: Size) -> List<Block> {
  outline[at..span_of(outline, at).end].filter(block => block.depth == outline[at].depth + 1)
}
