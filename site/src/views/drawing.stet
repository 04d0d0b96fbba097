// Draws pieces as a visitor would see them. blocks.css styles both these and the exported pages.
import ../blocks { Piece }
import ../content { Content }
import ../nesting { Node }

pub view Drawing(pieces: [Piece]) {
  <div class="s-page" class.compact={not nesting.spans_page(pieces)}>
    for node in nesting.nest(pieces) { <Drawn node={node}/> }
  </div>
}

view Drawn(node: Node) {
  <Painted shown={node.content}>
    for child in node.children { <Drawn node={child}/> }
  </Painted>
}

pub view Painted(shown: Content, children: view(), ...div) {
  <div
    class="s-{shown.kind.name}"
    style.color={shown.text_color()}
    style.background-color={shown.fill.color()}
    ...
  >
    if shown.words != "" { {shown.words} }
    children()
  </div>
}

pub view Thumbnail(pieces: [Piece]) {
  <div class="thumbnail" aria-hidden="true"><Drawing pieces={pieces}/></div>
}
