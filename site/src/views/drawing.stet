// Draws pieces as a visitor would see them. blocks.css styles both these and the exported pages.
import ../blocks { Id, Piece }
import ../changes { Change }
import ../content { Content }
import ../nesting { Node }
import ../visibility

// The pieces in `marks` get a colored frame.
pub view Drawing(pieces: [Piece], marks: Map<Id, Change> = Map()) {
  shown = visibility.shown(pieces)

  <div class="s-page" class.compact={not nesting.spans_page(shown)}>
    for node in nesting.nest(shown) { <Drawn node={node} marks={marks}/> }
  </div>
}

view Drawn(node: Node, marks: Map<Id, Change>) {
  <Painted shown={node.content} data-change={marks.get(node.id)?.name}>
    for child in node.children { <Drawn node={child} marks={marks}/> }
  </Painted>
}

pub view Painted(shown: Content, children: view(), ...div) {
  <div
    class="s-{shown.kind.name}"
    style.color={shown.text_color()}
    style.background-color={shown.fill.color()}
    ...
  >
    if shown.words != "" { {shown.words} }
    children()
  </div>
}

pub view Thumbnail(pieces: [Piece]) {
  <div class="thumbnail" aria-hidden="true"><Drawing pieces={pieces}/></div>
}
