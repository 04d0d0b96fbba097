// Pieces as a tree, which is how they're drawn and exported.
import ./blocks { Id, Piece }
import ./content { Content }

pub data Node { key id: Id, content: Content, children: List<Node> }

pub fn nest(pieces: [Piece]) -> List<Node> {
  var nodes = List<Node>(), start = 0
  while pieces.get(start) is some(first) {
    var end = start + 1
    while end < pieces.size and pieces[end].depth > first.depth { end += 1 }
    nodes.push(Node {
      id: first.id,
      content: first.content,
      children: nest(pieces[start + 1..end]),
    })

    start = end
  }

  nodes
}

pub fn outermost_ids(pieces: [Piece]) -> List<Id> {
  pieces.filter(piece => piece.depth == pieces[0].depth).map(piece => piece.id)
}

// Whether these pieces are meant to run across a page, as a footer does and a card doesn't.
pub fn spans_page(pieces: [Piece]) -> Bool {
  pieces.any(piece => piece.content.kind is :band | :hero | :bar | :columns)
}
