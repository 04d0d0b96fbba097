// Asks which site to keep, when this tab has unsaved work and another tab has saved since.
import widgets/dialog
import ../state/store
import ../state/whole_site

pub view SiteChoice() {
  if store.rival is none { return }

  <dialog.AlertDialog
    class="site-choice"
    aria-label="Which site do you want to keep?"
    on.close={store.put_off_choice()}
  >
    // This can open in the middle of typing, when a space would press a focused button.
    <h2 tabindex="-1" autofocus>"Which site do you want to keep?"</h2>
    <p>
      "This tab has work that couldn’t be saved, and another tab has saved since. "
      "The site that you don’t choose is lost, unless you back it up. Your last change wasn’t made."
    </p>
    if store.rival_site is none {
      <p class="warning">"What the other tab saved can’t be read here."</p>
    }
    <div class="sides">
      <button on.click={store.keep_own_site()}>"Keep this tab's site"</button>
      <button class="link" on.click={whole_site.download_backup()}>
        "Back up this tab's site"
      </button>
      <button disabled={store.rival_site is none} on.click={store.take_rival_site()}>
        "Take the other tab's"
      </button>
      <button class="link" on.click={whole_site.download_rival_backup()}>
        "Back up the other tab's"
      </button>
    </div>
    <footer><button class="ghost" on.click={store.put_off_choice()}>"Decide later"</button></footer>
  </dialog.AlertDialog>
}
