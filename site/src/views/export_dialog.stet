// Shows each finished page, and downloads one page or all of them.
import icons { Icon }
import locale
import extra/code_view
import widgets/dialog
import ../blocks { render }
import ../exporting
import ../state/dialogs
import ../state/store
import ../website { WebPage, slug }
import ../zipping
import ./chooser { Choice, Chooser }
import ./dead_link_list { DeadLinkList }
import ./drawing { Drawing }

fn html_of(page: WebPage) -> Text { exporting.page_html(store.site, page) }

fn download_page(page: WebPage) {
  Files.download(Files.from_bytes(page.file, "text/html", html_of(page)))
}

fn download_all() {
  entries = store.site.pages.map(page => zipping.Entry { name: page.file, text: html_of(page) })
  name = "{slug(store.site.name)}.zip"
  now = Clock.now()
  offset = locale.utc_offset(now) else panic("a browser knows its own time zone")
  Files.download(Files.from_bytes(name, "application/zip", zipping.pack(entries, now + offset)))
}

pub view ExportDialog() {
  live pages = store.site.pages
  live unpublished = store.site.drafts.map(draft => store.masters.name_of(draft.master))

  <dialog.Dialog class="workbench" aria-label="Export the site" on.close={dialogs.close()}>
    <header>
      <h2>"Export {store.site.name}"</h2>
      <p class="muted">"Each page is one plain HTML file, which any host can serve."</p>
      if not @unpublished.is_empty() {
        <p class="warning">"Unpublished drafts are left out: {@unpublished.join(", ")}."</p>
      }
    </header>
    <div class="workbench-body">
      <DeadLinkList/>
      <Chooser
        title="Pages to export"
        choices={@pages.map(page => Choice { name: page.title, detail: page.file })}
      >
        view panel(at) {
          if @pages.get(at) is some(page) { <Proof page={page}/> }
        }
      </Chooser>
    </div>
    <footer>
      <div class="tools">
        <button on.click={dialogs.close()}>"Close"</button>
        <button class="primary" on.click={download_all()}>
          <Icon name={icons.download}/>"Download {@pages.size.with_noun("page", "pages")} as a ZIP"
        </button>
      </div>
    </footer>
  </dialog.Dialog>
}

view Proof(page: WebPage) {
  var shows_html = false

  <div class="legend">
    <button class="link" on.click={download_page(page)}>"Download this page"</button>
    <label><input type="checkbox" role="switch" checked={edit @shows_html}/>"Show the HTML"</label>
  </div>
  if @shows_html {
    <code_view.Code text={html_of(page)} title={page.file} wrap/>
  } else {
    <div class="proof"><Drawing pieces={render(page.blocks, store.shelf)}/></div>
  }
}
