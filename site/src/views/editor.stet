// The screen for editing one page or one master.
import icons { Icon }
import extra/panes { Pane, Panes }
import widgets/menus
import widgets/tabs
import ../state/clipboard
import ../state/dialogs
import ../state/managing
import ../state/screens
import ../state/selection
import ../state/store
import ../website { Place }
import ./add_menus { AddBlock, PlaceCopy }
import ./canvas { Canvas }
import ./draft_bar { DraftBar }
import ./icon_button { IconButton }
import ./inspector { Inspector }
import ./layers { Layers }

const layout = [
  Pane { label: "Layers", size: 260, least: 180, collapses: true },
  Pane { label: "Canvas", least: 320 },
  Pane { label: "Inspector", size: 310, least: 270 },
]

pub view Editor(place: Place) {
  if store.site.name_of(place) is some(name) {
    <Workspace place={place} name={name}/>
  } else {
    <main class="overview">
      <p class="empty">
        "This isn’t in the site any more." <a href={screens.address(:pages)}>"See all pages"</a>
      </p>
    </main>
  }
}

const small_screen = "(max-width: 799px)"

view Workspace(place: Place, name: Str) {
  var is_small = Window.matches_media(small_screen)

  task follow_window {
    loop {
      await Window.wait_for(["resize"])
      @is_small = Window.matches_media(small_screen)
    }
  }

  <main class="editor">
    if @is_small {
      <Stage place={place} name={name}/>
      <Drawer/>
    } else {
      <Panes panes={layout}>
        view pane(index) {
          match index {
            0 => <Layers/>
            1 => <Stage place={place} name={name}/>
            else => <Inspector/>
          }
        }
      </Panes>
    }
  </main>
}

table Side  | label: Str {
  inspector | "Selection"
  layers    | "Layers"
}

// On a small screen, the side panes take turns below the canvas.
view Drawer() {
  var side = Side.inspector

  <div class="drawer">
    <tabs.Tabs
      id="drawer"
      aria-label="Panels"
      items={Side.all}
      selected={@side}
      on.select={@side = value}
    >
      view label(tab) { {tab.label} }
    </tabs.Tabs>
    <tabs.Panel id="drawer">
      if @side == :layers { <Layers/> } else { <Inspector/> }
    </tabs.Panel>
  </div>
}

view Stage(place: Place, name: Str) {
  var is_narrow = false

  <section class="stage" class.of-master={place is :master(_)}>
    <header>
      <h1>{name}</h1>
      match place {
        :page(id) => <span class="muted">{store.site.page(id)?.file else ""}</span>
        :master(_) => <span class="badge primary">"Master"</span>
      }
      <div class="tools clipboard"><ClipboardButtons/></div>
      <div class="tools">
        <AddBlock/>
        <PlaceCopy place={place}/>
        <IconButton
          label="Phone width"
          icon={icons.smartphone}
          aria-pressed={@is_narrow}
          on.click={@is_narrow = not @is_narrow}
        />
        <PlaceMenu place={place}/>
      </div>
    </header>
    <Canvas is_narrow={@is_narrow}/>
    if place is :master(id) { <DraftBar master={id}/> }
  </section>
}

view ClipboardButtons() {
  <IconButton
    label="Cut"
    icon={icons.scissors}
    disabled={selection.span is none}
    on.click={clipboard.cut()}
  />
  <IconButton
    label="Copy"
    icon={icons.copy_icon}
    disabled={selection.span is none}
    on.click={clipboard.copy_selection()}
  />
  <IconButton
    label="Paste"
    icon={icons.clipboard_paste}
    disabled={not clipboard.can_paste}
    on.click={clipboard.paste()}
  />
}

view PlaceMenu(place: Place) {
  <menus.Menu class="icon ghost" aria-label="More">
    view label() { <Icon name={icons.ellipsis}/> }
    <menus.MenuItem on.click={dialogs.open(:rename(place))}>"Rename"</menus.MenuItem>
    if place is :page(id) {
      <menus.MenuItem on.click={managing.duplicate_page(id)}>"Duplicate page"</menus.MenuItem>
    }
    <menus.MenuItem class="danger" on.click={managing.delete(place)}>
      if place is :page(_) { "Delete page" } else { "Delete master" }
    </menus.MenuItem>
  </menus.Menu>
}
