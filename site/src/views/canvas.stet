// The open page or master at full size, with blocks that can be clicked. With a keyboard, the same
// blocks are picked in the layers.
import ../blocks { Id, render }
import ../nesting { Node }
import ../state/selection
import ../state/store
import ../visibility
import ./drawing { Painted }

var last_clicked: Id? = none

// The master's name for each piece that's outermost in a copy.
live copy_names = name_copies()

fn name_copies() -> Map<Id, Text> {
  var names = Map<Id, Text>()
  for block in selection.open_blocks {
    master = block.master() else continue
    for id in nesting.outermost_ids(block.render(store.shelf)) {
      names[id] = store.masters.name_of(master)
    }
  }

  names
}

// The outermost pieces of each addition.
live added = selection.open_blocks
  .filter(block => block.seat is not none)
  .flat_map(block => nesting.outermost_ids(block.render(store.shelf)))

pub view Canvas(is_narrow: Bool) {
  live pieces = visibility.shown(render(selection.open_blocks, store.shelf))
  live is_small_master = selection.place is some(:master(_)) and not nesting.spans_page(@pieces)

  // What's picked in the layers, or has just been added, may be out of sight.
  task follow_selection {
    restart on selection.framed
    if @last_clicked.take() == selection.anchor { return }
    await next_draw()
    Window.scroll_into_view("picked")
  }

  <div
    class="canvas"
    role="presentation"
    class.phone-sized={is_narrow}
    on.click={selection.clear()}
  >
    <div class="s-page" class.compact={@is_small_master}>
      for node in nesting.nest(@pieces) { <Pickable node={node}/> }
      if @pieces.is_empty() {
        <p class="blank">
          if render(selection.open_blocks, store.shelf).is_empty() {
            "There’s nothing here yet. Add a block to begin."
          } else {
            "Everything here is hidden. Show it again from the layers."
          }
        </p>
      }
    </div>
  </div>
}

view Pickable(node: Node) {
  <Painted
    shown={node.content}
    role="presentation"
    id={if selection.framed == [node.id] { "picked" }}
    class.pickable={true}
    class.picked={selection.framed.has(node.id)}
    class.added={@added.has(node.id)}
    class.vacant={node.content.kind.holds_blocks() and node.children.is_empty()}
    data-copy={@copy_names.get(node.id)}
    on.dblclick={Window.focus("words")}
    on.click={
      event.stop_propagation()
      @last_clicked = node.id
      selection.pick(node.id, extends: event.shift)
    }
  >
    for child in node.children { <Pickable node={child}/> }
  </Painted>
}
