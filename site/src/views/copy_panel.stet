// The inspector's account of a copy: where it comes from, and what it overrides or adds.
import icons { Icon }
import ../blocks { pieces_of }
import ../content { Field }
import ../outlines { span_of }
import ../overrides
import ../spots { Spot }
import ../state/screens
import ../state/selection
import ../state/store
import ../state/styling
import ./kind_icon { KindIcon }

pub view CopyPanel(spot: Spot) {
  <section class="copy-panel">
    <h2><Icon name={icons.component}/>"Change it everywhere"</h2>
    <div class="row">
      for origin in spot.origins(selection.open_blocks, store.masters, store.shelf) {
        <a class="button small" href={screens.address(:editor(:master(origin)))}>
          "Edit {store.masters.name_of(origin)}"
        </a>
      }
    </div>
  </section>
  <section><Overrides at={spot.at}/></section>
}

// For a block that's added to the copy at `at`.
pub view AdditionPanel(at: Size) {
  master = selection.open_blocks.get(at)?.master() else return

  <section class="copy-panel">
    <h2><Icon name={icons.component}/>"Added to a copy of {store.masters.name_of(master)}"</h2>
  </section>
  <section><Overrides at={at}/></section>
}

view Overrides(at: Size) {
  block = selection.open_blocks.get(at) else return
  :instance(instance) = block.body else return
  count = overrides.count(selection.open_blocks[at..span_of(selection.open_blocks, at).end])

  if count == 0 {
    <p class="muted">"This copy has no overrides, so it follows its master exactly."</p>
    return
  }

  <div class="setting-name">
    <span>{count.with_noun("override", "overrides")}</span>
    <button class="link" on.click={styling.reset_all()}>"Reset all"</button>
  </div>
  <ul class="override-list">
    if block.veils > 0 {
      <li>
        <button class="plain" on.click={selection.pick(block.id)}>
          <Icon name={icons.component}/>
          <span>"The whole copy"</span>
          <small>{Field.visibility.label}</small>
        </button>
      </li>
    }
    for inner in pieces_of(store.shelf, instance.master) if instance.overrides.has(inner.id) {
      piece = block.render_inner(instance, inner)
      <li>
        <button class="plain" on.click={selection.pick(piece.id)}>
          <KindIcon kind={piece.content.kind}/>
          <span>{piece.content.summary()}</span>
          <small>{instance.patch(inner.id).fields().map(field => field.label).join(", ")}</small>
        </button>
      </li>
    }
    for added in overrides.additions(selection.open_blocks, at) {
      <li>
        <button class="plain" on.click={selection.pick(added.id)}>
          match added.body {
            :own(own) => { <KindIcon kind={own.kind}/><span>{own.summary()}</span> }
            :instance(inner) => {
              <Icon name={icons.component}/>
              <span>{store.masters.name_of(inner.master)}</span>
            }
          }
          <small>"Added"</small>
        </button>
      </li>
    }
  </ul>
}
