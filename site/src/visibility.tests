import ./content { Content }
import ./nesting { Node }

fn shown_ids(nodes: [Node]) -> List<Text> {
  nodes
    .filter(node => not node.content.is_hidden)
    .flat_map(node => [node.id] + shown_ids(node.children))
}

test "a hidden piece takes all that it holds, and nothing else" (drawn: List<(u8, u8)>) {
  var pieces = List<Piece>()
  for at, (depth, choice) in drawn {
    content = Content { kind: :stack, is_hidden: choice % 4 == 0 }
    pieces.push(Piece {
      id: "{at}",
      depth: Int(depth) % ((pieces.last()?.depth else -1) + 2),
      content,
    })
  }

  expect shown(pieces).map(piece => piece.id) == shown_ids(nesting.nest(pieces))
}
