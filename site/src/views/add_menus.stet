// The menus that put something new in the open outline.
import icons { Icon }
import widgets/floating
import widgets/menus
import ../blocks { MasterId, pieces_of }
import ../content { Kind }
import ../library { Master }
import ../state/arranging
import ../state/store
import ../website { Place }
import ./drawing { Thumbnail }
import ./kind_icon { KindIcon }

pub view AddBlock() {
  <menus.Menu class="ghost">
    view label() { <Icon name={icons.plus}/>"Add block" }
    for kind in Kind.all {
      <menus.MenuItem on.click={arranging.add(kind)}>
        <KindIcon kind={kind}/>{kind.label}
      </menus.MenuItem>
    }
  </menus.Menu>
}

pub view PlaceCopy(place: Place) {
  <menus.Popover
    class="ghost"
    popup_label="Masters to place"
    popup_class="master-picker"
    placement={floating.Placement { align: :end }}
  >
    view label() { <Icon name={icons.component}/>"Place a copy" }
    if store.masters.masters.is_empty() {
      <p>"There are no masters yet. Select some blocks, and choose Make master."</p>
    }
    <div class="of-masters">
      for master in store.masters.by_name() { <MasterChoice master={master} place={place}/> }
    </div>
  </menus.Popover>
}

view MasterChoice(master: Master, place: Place) {
  live refusal = why_not(master.id, place)

  <button
    class="plain"
    aria-label="Place {master.name}"
    disabled={@refusal is not none}
    on.click={
      menus.close_popover()
      arranging.place_copy(master.id)
    }
  >
    <Thumbnail pieces={pieces_of(store.shelf, master.id)}/>
    <strong>{master.name}</strong>
    if @refusal is some(reason) { <small>{reason}</small> }
  </button>
}

fn why_not(master: MasterId, place: Place) -> Text? {
  :master(holder) = place else return none
  if master == holder { return "It can’t contain itself." }
  route = try store.masters.route(master, holder)
  "It would make a loop: {route.map(id => store.masters.name_of(id)).join(" › ")}"
}
