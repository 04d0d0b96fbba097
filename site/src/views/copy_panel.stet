// The inspector's account of a copy: where it comes from, and what it overrides.
import icons { Icon }
import ../blocks { Block, Instance, pieces_of }
import ../spots { Spot }
import ../state/screens
import ../state/selection
import ../state/store
import ../state/styling
import ./kind_icon { KindIcon }

pub view CopyPanel(spot: Spot, block: Block, instance: Instance) {
  <section class="copy-panel">
    <h2><Icon name={icons.component}/>"Change it everywhere"</h2>
    <div class="row">
      for origin in spot.origins(selection.open_blocks, store.masters, store.shelf) {
        <a class="button small" href={screens.address(:editor(:master(origin)))}>
          "Edit {store.masters.name_of(origin)}"
        </a>
      }
    </div>
  </section>
  <section><Overrides block={block} instance={instance}/></section>
}

view Overrides(block: Block, instance: Instance) {
  if instance.overrides.is_empty() {
    <p class="muted">"This copy has no overrides, so it follows its master exactly."</p>
    return
  }

  <div class="setting-name">
    <span>{block.override_count().with_noun("override", "overrides")}</span>
    <button class="link" on.click={styling.reset_all()}>"Reset all"</button>
  </div>
  <ul class="override-list">
    for inner in pieces_of(store.shelf, instance.master) if instance.overrides.has(inner.id) {
      shown = instance.show(block, inner)
      <li>
        <button class="plain" on.click={selection.pick(shown.id)}>
          <KindIcon kind={shown.content.kind}/>
          <span>{shown.content.summary()}</span>
          <small>{instance.patch(inner.id).fields().map(field => field.label).join(", ")}</small>
        </button>
      </li>
    }
  </ul>
}
