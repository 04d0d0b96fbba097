// The open outline as a tree, including the pieces inside each copy.
import icons { Icon }
import extra/tree_view
import extra/tree_view/movable
import extra/viewers/trees
import ../blocks { Id, Piece }
import ../content { Kind }
import ../state/arranging
import ../state/selection
import ../state/store
import ../state/styling
import ../visibility
import ./icon_button { IconButton }
import ./kind_icon { KindIcon }

// `kind` is none for a copy's own row, and `owner` is the block that a row belongs to.
data Layer {
  id: Id,
  owner: Id,
  parent: Id? = none,
  depth: Int,
  label: Text,
  kind: Kind?,
  is_hidden: Bool,
  is_added: Bool,
}

live rows = list_layers()

// A locked row takes no others, so a master's layout blocks are only refused once they're dropped.
live locked = @rows
  .filter(layer => layer.id != layer.owner and layer.kind?.holds_blocks() == false)
  .map(layer => layer.id)

fn list_layers() -> List<Layer> {
  var listed = List<Layer>()
  for row in selection.layers.rows {
    block = selection.open_blocks[row.owner]
    pieces: List<Piece> = if row.piece() is some(piece) {
      [piece]
    } else {
      block.render(store.shelf)
    }

    add(edit listed, Layer {
      id: row.id,
      owner: block.id,
      depth: row.level,
      label: row.content?.summary()
        else store.masters.name_of(block.master() else panic("it's a copy")),
      kind: row.content?.kind,
      is_hidden: visibility.are_hidden(pieces),
      is_added: row.inner is none and block.seat is not none,
    })
  }

  listed
}

fn add(edit listed: List<Layer>, layer: Layer) {
  parent: Id? = listed.last_where(earlier => earlier.depth < layer.depth)?.id
  listed.push(Layer { ..layer, parent })
}

fn Layer.item(self) -> trees.Item {
  trees.Item {
    id: @id,
    label: @label,
    is_branch: @kind?.holds_blocks() else false,
    starts_open: @kind is not none,
  }
}

pub view Layers() {
  var is_extending = false
  live nested = trees.from_records(@rows, layer => layer.item(), layer => layer.parent)
  live tree = tree_view.tree(
    @nested,
    selected: selection.anchor,
    selects_branches: true,
    on.select: {
      selection.pick(value, extends: @is_extending)
      @is_extending = false
    },
  )

  // The tree doesn't say whether Shift was held, and its dragging swallows pointerdown.
  <section class="layers" on.mousedown={@is_extending = event.shift}>
    <h2>"Layers"</h2>
    <movable.Movable
      tree={@tree}
      label="Layers"
      locked={@locked}
      on.move={arranging.drop(value.id, value.parent, value.before)}
    >
      view text(row) { <LayerText id={row.id}/> }
      view buttons(row) { <ShowButton id={row.id}/> }
    </movable.Movable>
  </section>
}

view LayerText(id: Id) {
  layer = @rows.first_where(row => row.id == id) else return
  is_in_range = selection.count > 1 and selection.chosen.any(block => block.id == layer.owner)

  <span
    class="layer"
    class.of-copy={layer.kind is none}
    class.in-copy={layer.id != layer.owner}
    class.in-range={is_in_range}
    class.is-added={layer.is_added}
    class.is-hidden={layer.is_hidden}
  >
    if layer.kind is some(kind) { <KindIcon kind={kind}/> } else { <Icon name={icons.component}/> }
    <span>{layer.label}</span>
  </span>
  if layer.is_added { <small class="layer-mark">"Added"</small> }
  if layer.is_hidden { <small class="layer-mark">"Hidden"</small> }
}

view ShowButton(id: Id) {
  layer = @rows.first_where(row => row.id == id and row.is_hidden) else return

  <IconButton
    label="Show {layer.label}"
    icon={icons.eye}
    on.click={
      selection.pick(id)
      styling.set_hidden(false)
    }
  />
}
