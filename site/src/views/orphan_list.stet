// The overrides that publishing would discard, and any ways to save them.
import fields
import icons { Icon }
import extra/data_table
import ../blocks { Id, MasterId, pieces_of, render }
import ../labels
import ../orphans { Orphan }
import ../rescues { Rescue }
import ../state/drafting
import ../state/store

data Loss { number: Int, holder: Text, section: Text, block: Text, setting: Text, value: Text }
pub Loss is fields.Fields

fn list_losses(orphaned: [Orphan]) -> List<Loss> {
  var losses = List<Loss>()
  for orphan in orphaned {
    name = store.site.name_of(orphan.place) else ""
    target = pieces_of(store.shelf, orphan.master).first_where(piece => piece.id == orphan.target)
    (setting, value): (Text, Text) = match orphan.lost {
      :setting(patch) => (patch.fields()[0].label, patch.describe(patch.fields()[0]))
      :addition(_, gists) => ("Addition", labels.describe_addition(gists, store.masters))
    }

    losses.push(Loss {
      number: losses.size,
      holder: if orphan.place is :master(_) { "{name} (master)" } else { name },
      section: store.masters.name_of(orphan.master),
      block: if target is some(piece) { labels.describe(piece.content) } else { "Unknown" },
      setting,
      value,
    })
  }

  losses
}

pub view OrphanList(master: MasterId, orphaned: [Orphan]) {
  live losses = list_losses(orphaned)
  live columns = [
    data_table.column("holder", "Where"),
    data_table.column("section", "Copy of"),
    data_table.column("block", "Block that goes"),
    data_table.column("setting", "Override"),
    data_table.column("value", "Value that’s lost"),
  ]
  live table = data_table.table(@losses, loss => "{loss.number}", @columns, is_paged: false)
  live old_labels = labels.tell_apart(pieces_of(store.shelf, master))
  live new_labels = labels.tell_apart(render(store.site.blocks_at(:master(master)), store.shelf))

  <section class="orphans">
    <h3>
      <Icon name={icons.triangle_alert}/>
      {@losses.size.with_noun("override would lose its block", "overrides would lose their blocks")}
    </h3>
    <data_table.Table table={@table} label="Orphaned overrides" style.max-height="19rem"/>
    for rescue in rescues.find(store.site, master) key rescue.lost.id {
      <RescueRow rescue={rescue} old_labels={@old_labels} new_labels={@new_labels}/>
    }
  </section>
}

view RescueRow(rescue: Rescue, old_labels: Map<Id, Text>, new_labels: Map<Id, Text>) {
  var chosen: Id? = none

  // Another row may since have taken the block that was chosen.
  live heir: Id = (rescue.heirs.first_where(it => it.id == @chosen) else rescue.heirs[0]).id

  <div class="rescue">
    <label>
      <span>"Replace {old_labels[rescue.lost.id]} with"</span>
      <select value={@heir} on.change={@chosen = value}>
        for choice in rescue.heirs {
          <option value={choice.id}>{new_labels[choice.id]}</option>
        }
      </select>
    </label>
    <button on.click={drafting.hand_over(rescue.lost.id, @heir)}>
      "Move {rescue.saved.with_noun("override", "overrides")} to it"
    </button>
  </div>
}
