// What a new block starts out as, and where it goes.
import ./blocks { Block }
import ./content { Content, Kind, Paint }
import ./outlines { Gap, Span }

// An outline whose blocks have no ids yet.
pub type Part = List<Block>

pub fn text(kind: Kind, words: Str, link: Str = "") -> Part { lone(Content { kind, words, link }) }

pub fn picture(emoji: Str, fill: Paint) -> Part {
  lone(Content { kind: :picture, words: emoji, fill })
}

pub fn group(kind: Kind, children: [Part], fill: Paint = :auto) -> Part {
  lone(Content { kind, fill }) + children.flat_map(child => outlines.at_depth(child, 1))
}

pub fn lone(shown: Content) -> Part { [Block { id: "", body: :own(shown) }] }

pub fn starter(kind: Kind) -> Part {
  match kind {
    :band => group(kind, [starter(:heading), starter(:paragraph)])
    :hero => group(kind, [starter(:title), starter(:paragraph)])
    :bar => group(kind, [starter(:subheading), starter(:button)])
    :columns => group(kind, [starter(:stack), starter(:stack)])
    :row => group(kind, [starter(:button), starter(:button)])
    :stack | :card => group(kind, [starter(:subheading), starter(:paragraph)])
    :picture => picture("🌄", :auto)
    :divider => lone(Content { kind })
    else => text(kind, "New {kind.label.lower_ascii()}")
  }
}

// A section goes after the selected one. Anything else goes inside the selected block, if that
// holds blocks and is of another kind, and otherwise after it.
pub fn landing(outline: [Block], selected: Span?, added: Kind) -> Gap {
  span = selected else return outlines.gap_at_end(outline)
  if added is :band | :hero | :bar {
    var end = span.end
    while end < outline.size and outline[end].depth > 0 { end += 1 }
    return Gap { at: end, depth: 0 }
  }

  is_single = outlines.span_of(outline, span.start) == span
  if is_single and outline[span.start].body is :own(holder) and holder.kind != added {
    if outlines.gap_inside(outline, span.start) is some(inside) { return inside }
  }

  outlines.gap_after(outline, span)
}
