// The inspector's buttons for the selection as a whole.
import icons { Icon }
import widgets/menus
import ../content { Kind }
import ../state/arranging
import ../state/dialogs
import ../state/selection
import ../state/sharing
import ../state/styling
import ./icon_button { IconButton }
import ./kind_icon { KindIcon }

pub view ArrangePanel() {
  <section class="arrange-panel">
    <h2>{selection.description}</h2>
    <div class="row">
      <IconButton
        label="Move earlier"
        icon={icons.arrow_up}
        disabled={not arranging.can_step(:up)}
        on.click={arranging.step(:up)}
      />
      <IconButton
        label="Move later"
        icon={icons.arrow_down}
        disabled={not arranging.can_step(:down)}
        on.click={arranging.step(:down)}
      />
      <IconButton label="Duplicate" icon={icons.copy_plus} on.click={arranging.duplicate()}/>
      <WrapMenu/>
      <IconButton
        label="Unwrap"
        icon={icons.ungroup}
        disabled={not arranging.can_unwrap}
        on.click={arranging.unwrap()}
      />
      <IconButton
        label={if selection.is_hidden { "Show" } else { "Hide" }}
        icon={if selection.is_hidden { icons.eye } else { icons.eye_off }}
        disabled={selection.framed.is_empty()}
        on.click={styling.toggle_hidden()}
      />
      <IconButton label="Delete" icon={icons.trash_2} on.click={arranging.delete()}/>
    </div>
    <div class="row">
      <button on.click={dialogs.open(:make_master)}>
        <Icon name={icons.component}/>"Make master"
      </button>
      if selection.is_one_copy {
        <button on.click={sharing.detach()}><Icon name={icons.unlink}/>"Detach"</button>
      }
    </div>
  </section>
}

view WrapMenu() {
  <menus.Menu class="icon ghost" aria-label="Wrap in" data-tip="Wrap in…">
    view label() { <Icon name={icons.group}/> }
    for kind in Kind.all if kind.holds_blocks() {
      <menus.MenuItem on.click={arranging.wrap(kind)}>
        <KindIcon kind={kind}/>{kind.label}
      </menus.MenuItem>
    }
  </menus.Menu>
}
