import icons { Icon }
import ../state/adopting
import ../state/dialogs
import ../state/screens { Screen }
import ../state/store
import ./icon_button { IconButton }

pub view TopBar() {
  <header class="top-bar">
    <span class="wordmark"><Icon name={icons.component}/>"Motif"</span>
    <nav>
      <NavLink screen={:pages} label="Pages" count={store.site.pages.size}/>
      <NavLink screen={:masters} label="Masters" count={store.masters.masters.size}/>
      <NavLink screen={:lookalikes} label="Lookalikes" count={adopting.found.size}/>
    </nav>
    <div class="tools">
      if not store.site.drafts.is_empty() {
        <a class="badge warning wide-only" href={screens.address(:masters)}>
          {store.site.drafts.size.with_noun("unpublished draft", "unpublished drafts")}
        </a>
      }
      <IconButton
        label="Search pages and commands"
        icon={icons.search}
        on.click={dialogs.open(:search)}
      />
      <IconButton
        label="Undo"
        icon={icons.undo_2}
        disabled={not store.can_undo}
        on.click={store.go_back()}
      />
      <IconButton
        label="Redo"
        icon={icons.redo_2}
        disabled={not store.can_redo}
        on.click={store.go_forward()}
      />
      <button disabled={store.site.pages.is_empty()} on.click={dialogs.open(:export_site)}>
        <Icon name={icons.download}/>"Export"
      </button>
    </div>
  </header>
}

view NavLink(screen: Screen, label: Str, count: Int) {
  live section: Screen = match screens.current {
    :editor(:page(_)) => :pages
    :editor(:master(_)) => :masters
    else => screens.current
  }

  <a
    href={screens.address(screen)}
    aria-label={label}
    aria-current={if @section == screen { "page" }}
  >
    {label}
    <span class="count">"{count}"</span>
  </a>
}
