// Renaming, backing up and replacing the whole site.
import widgets/dialog
import widgets/toasts
import ../backups
import ../sample/nursery
import ../website { Site, slug }
import ./keeping
import ./store

pub fn rename(name: Str) { store.save(Site { ..store.site, name }) }

pub fn download_backup() { download(slug(store.site.name), backups.write(store.site)) }

pub fn download_rival_backup() {
  store.refresh_rival()
  download("{slug(store.rival_site?.name else "site")}-other-tab", store.rival else return)
}

fn download(stem: Str, backup: Str) {
  Files.download(Files.from_bytes("{stem}.motif.json", "application/json", backup))
}

pub action open_backup(file: File) {
  queue if running

  if backups.read(await Files.read_text(file) else "") is some(opened) {
    await replace_with(opened, "the backup of {opened.name}")
  } else {
    toasts.show("That file isn’t a Motif backup, or it’s damaged.", kind: :error)
  }
}

pub action start_blank() {
  skip if running

  var blank = Site {}
  _ = blank.add_page("Home")
  await replace_with(blank, "a blank one")
}

pub action restore_sample() {
  skip if running

  await replace_with(nursery.site(), "the sample")
}

fn replace_with(next: Site, description: Str) {
  question = "Replace this site with {description}?"
  detail = "Undo can bring it back, but only until you reload or close this tab."
  if await dialog.confirm(question, detail: detail, accept: "Replace", is_destructive: true) {
    store.save(keeping.opened_over(store.site, next))
  }
}
