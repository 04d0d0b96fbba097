// The overviews of all pages and of all masters.
import icons { Icon }
import ../blocks { Block, pieces_of, render }
import ../library { Master }
import ../overrides
import ../state/screens
import ../state/store
import ../website { WebPage }
import ./drawing { Thumbnail }
import ./site_tools { SiteTools }

pub view PageGallery() {
  <main class="overview">
    <header>
      <hgroup>
        <h1>{store.site.name}</h1>
        <p>
          "{store.site.pages.size.with_noun("page", "pages")} and "
          "{store.masters.masters.size.with_noun("shared section", "shared sections")}. "
          "Open a page to edit it, or a master to change it everywhere."
        </p>
      </hgroup>
      <SiteTools/>
    </header>
    if store.site.pages.is_empty() { <p class="empty">"There are no pages yet."</p> }
    <ul class="gallery">
      for page in store.site.pages { <PageTile page={page}/> }
    </ul>
  </main>
}

view PageTile(page: WebPage) {
  <li class="tile">
    <a href={screens.address(:editor(:page(page.id)))} aria-label="Open {page.title}">
      <Thumbnail pieces={render(page.blocks, store.shelf)}/>
      <strong>{page.title}</strong>
      <small>{count_copies(page.blocks)}</small>
    </a>
  </li>
}

fn count_copies(outline: [Block]) -> Text {
  copies = outline.count(block => block.master() is not none)
  overridden = overrides.count(outline)
  "{copies.with_noun("copy", "copies")} · {overridden.with_noun("override", "overrides")}"
}

pub view MasterGallery() {
  <main class="overview">
    <header>
      <hgroup>
        <h1>"Masters"</h1>
        <p>"Changes to a master stay in its draft until you’ve seen where they land."</p>
      </hgroup>
    </header>
    if store.masters.masters.is_empty() {
      <p class="empty">
        "There are no masters yet. Select blocks on a page, and choose Make master."
      </p>
    }
    <ul class="gallery of-masters">
      for master in store.masters.by_name() { <MasterTile master={master}/> }
    </ul>
  </main>
}

view MasterTile(master: Master) {
  live page_count = store.site.pages_showing(master.id).size
  live nested =
    store.masters.by_name().filter(inner => master.blocks.any(block => block.master() == inner.id))

  <li class="tile">
    <a href={screens.address(:editor(:master(master.id)))} aria-label="Open {master.name}">
      <Thumbnail pieces={pieces_of(store.shelf, master.id)}/>
      <strong>
        <Icon name={icons.component}/>
        {master.name}
        if store.site.has_draft(master.id) { <span class="badge warning">"Draft"</span> }
      </strong>
      <small>
        "On {@page_count.with_noun("page", "pages")}"
        if not @nested.is_empty() { " · holds {@nested.map(inner => inner.name).join(", ")}" }
      </small>
    </a>
  </li>
}
