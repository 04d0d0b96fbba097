// The overrides that publishing would discard, and any ways to save them.
import fields
import icons { Icon }
import extra/data_table
import ../blocks { MasterId, pieces_of }
import ../content { Content }
import ../impact
import ../orphans { Orphan }
import ../state/drafting
import ../state/store

data Loss { number: Int, holder: Text, section: Text, block: Text, setting: Text, value: Text }
pub Loss is fields.Fields

fn list_losses(orphaned: [Orphan]) -> List<Loss> {
  var losses = List<Loss>()
  for orphan in orphaned {
    name = store.site.name_of(orphan.place) else ""
    target = pieces_of(store.shelf, orphan.master).first_where(piece => piece.id == orphan.target)
    for field in orphan.patch.fields() {
      losses.push(Loss {
        number: losses.size,
        holder: if orphan.place is :master(_) { "{name} (master)" } else { name },
        section: store.masters.name_of(orphan.master),
        block: if target is some(piece) { describe(piece.content) } else { "Unknown" },
        setting: field.label,
        value: orphan.patch.describe(field),
      })
    }
  }

  losses
}

fn describe(block: Content) -> Text {
  if block.words.is_blank() { block.kind.label } else { "{block.kind.label} “{block.words}”" }
}

pub view OrphanList(master: MasterId, orphaned: [Orphan]) {
  live losses = list_losses(orphaned)
  live columns = [
    data_table.column("holder", "Where"),
    data_table.column("section", "Copy of"),
    data_table.column("block", "Block that goes"),
    data_table.column("setting", "Override"),
    data_table.column("value", "Value that’s lost"),
  ]
  live table = data_table.table(@losses, loss => "{loss.number}", @columns, is_paged: false)

  <section class="orphans">
    <h3>
      <Icon name={icons.triangle_alert}/>
      {@losses.size.with_noun("override would lose its block", "overrides would lose their blocks")}
    </h3>
    <data_table.Table table={@table} label="Orphaned overrides" style.max-height="19rem"/>
    for at, rescue in impact.rescues(store.site, master) key at {
      <p class="rescue">
        "Does {describe(rescue.heir.content)} replace {describe(rescue.lost.content)}?"
        <button class="small" on.click={drafting.hand_over(rescue)}>
          "Move {rescue.saved.with_noun("override", "overrides")} to it"
        </button>
      </p>
    }
  </section>
}
