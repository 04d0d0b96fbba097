// Draws pieces as a visitor would see them. blocks.css styles both these and the exported pages.
import ../blocks { Piece }
import ../nesting { Node }

pub view Drawing(pieces: [Piece]) {
  <div class="s-page" class.compact={not nesting.spans_page(pieces)}>
    for node in nesting.nest(pieces) { <Drawn node={node}/> }
  </div>
}

view Drawn(node: Node) {
  <div
    class="s-{node.content.kind.name}"
    style.color={node.content.text_color()}
    style.background-color={node.content.fill.color()}
  >
    {node.content.words}
    for child in node.children { <Drawn node={child}/> }
  </div>
}

pub view Thumbnail(pieces: [Piece]) {
  <div class="thumbnail" aria-hidden="true"><Drawing pieces={pieces}/></div>
}
