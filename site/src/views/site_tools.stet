// The buttons above the overview of pages.
import icons { Icon }
import uploads
import widgets/menus
import ../state/dialogs
import ../state/whole_site

pub view SiteTools() {
  <div class="tools">
    <uploads.FileButton
      class="ghost"
      accept=".json"
      on.files={for file in value { whole_site.open_backup(file) }}
    >
      "Open backup"
    </uploads.FileButton>
    <button class="ghost" on.click={whole_site.download_backup()}>"Save backup"</button>
    <button class="primary" on.click={dialogs.open(:new_page)}>
      <Icon name={icons.plus}/>"New page"
    </button>
    <menus.Menu class="icon ghost" aria-label="More">
      view label() { <Icon name={icons.ellipsis}/> }
      <menus.MenuItem on.click={dialogs.open(:rename_site)}>"Rename the site"</menus.MenuItem>
      <menus.MenuItem on.click={whole_site.start_blank()}>"Start a blank site"</menus.MenuItem>
      <menus.MenuItem on.click={whole_site.restore_sample()}>"Restore the sample"</menus.MenuItem>
    </menus.Menu>
  </div>
}
