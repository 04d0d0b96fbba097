// A slow, plain account of what an outline shows, written from the rules. It builds trees, and
// shares no code with the weaving of additions.
import ../blocks { Block, Id, Instance }
import ../library { Library }
import ../nesting { Node }

pub fn nodes_of(outline: [Block], masters: Library) -> List<Node> {
  var nodes = List<Node>()
  for family in families(outline) {
    (block, inside) = (family[0], family[1..])
    start = nodes.size
    match block.body {
      :own(content) =>
        nodes.push(Node { id: block.id, content, children: nodes_of(inside, masters) })
      :instance(instance) => {
        inner =
          nodes_of((masters.find(instance.master) else panic("it has a master")).blocks, masters)
        nodes.append(dress(inner, none, block.id, instance, families(inside), masters))
      }
    }

    if block.veils == 0 { continue }

    // An addition between a copy's outermost blocks has veils of its own.
    added = nodes_of(inside, masters).map(node => node.id)
    for at in start..nodes.size {
      if not added.has(nodes[at].id) { nodes[at].content.is_hidden = true }
    }
  }

  nodes
}

// Each outermost block, with all that it holds.
pub fn families(outline: [Block]) -> List<List<Block>> {
  var all = List<List<Block>>()
  for block in outline {
    if block.depth == outline[0].depth { all.push([]) }
    all[all.size - 1].push(block)
  }

  all
}

// The master's `children` of the layout block `holder`, as a copy shows them.
fn dress(
  children: [Node],
  holder: Id?,
  copy_id: Id,
  instance: Instance,
  additions: [List<Block>],
  masters: Library,
) -> List<Node> {
  here = additions.filter(added => added[0].seat?.holder == holder)
  first = here.filter(added => added[0].seat?.after is none)
  var nodes = first.flat_map(added => nodes_of(added, masters))
  for child in children {
    nodes.push(Node {
      id: instance.outer_id(copy_id, child.id),
      content: instance.patch(child.id).apply(child.content),
      children: dress(child.children, child.id, copy_id, instance, additions, masters),
    })

    following = here.filter(added => added[0].seat?.after == child.id)
    nodes.append(following.flat_map(added => nodes_of(added, masters)))
  }

  last =
    here.filter(added => added[0].seat?.after is some(id) and not children.any(it => it.id == id))
  nodes + last.flat_map(added => nodes_of(added, masters))
}

pub fn without_hidden(nodes: [Node]) -> List<Node> {
  nodes
    .filter(node => not node.content.is_hidden)
    .map(node => Node { ..node, children: without_hidden(node.children) })
}
