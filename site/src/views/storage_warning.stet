// Warns on every screen while the site that's showing isn't the one that this browser has saved.
import browser
import ../state/store
import ../state/whole_site

pub view StorageWarning() {
  // router.ask_before_leaving would also ask at each of the page's own links, which lose nothing.
  task ask_before_closing {
    run while store.is_unsaved
    window.on_beforeunload(leaving => leaving.prevent_default())
  }

  if store.is_unsaved {
    <p class="alert danger storage-warning" role="alert">
      "Your changes couldn’t be saved in this browser, and will be lost when this tab is closed."
      <button class="small" on.click={whole_site.download_backup()}>"Save a backup now"</button>
    </p>
  } else if store.is_unreadable {
    <p class="alert warning storage-warning" role="alert">
      "The site that was saved in this browser couldn’t be read, so this is the sample. "
      "If you change it, it takes that site’s place."
    </p>
  }
}
