// The links that would lead nowhere in an export, and the pages that show them.
import fields
import icons { Icon }
import extra/data_table
import ../dead_links
import ../state/store

data DeadLink { address: Text, pages: Text }
pub DeadLink is fields.Fields

fn list_dead_links() -> List<DeadLink> {
  dead_links.find(store.site).map((address, ids) => {
    titles = store.site.pages.filter(page => ids.has(page.id)).map(page => page.title)
    DeadLink { address, pages: "{titles.size.with_noun("page", "pages")}: {titles.join(", ")}" }
  })
}

pub view DeadLinkList() {
  live links = list_dead_links()
  live columns = [
    data_table.column("address", "Address", width: 260),
    data_table.column("pages", "Linked from", sortable: false),
  ]
  live table = data_table.table(@links, link => link.address, @columns, is_paged: false)

  if @links.is_empty() { return }
  <section class="dead-links">
    <h3>
      <Icon name={icons.triangle_alert}/>
      {@links.size.with_noun("address leads nowhere", "addresses lead nowhere")}
    </h3>
    <data_table.Table table={@table} label="Dead links" style.max-height="19rem"/>
  </section>
}
