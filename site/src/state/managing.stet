// Adding, renaming and deleting whole pages and masters.
import widgets/toasts
import ../website { PageId, Place }
import ./screens
import ./store

pub fn add_page(title: Str) {
  var next = copy store.site
  id = next.add_page(title)
  if store.save(next) { screens.show(:editor(:page(id))) }
}

pub fn duplicate_page(id: PageId) {
  original = store.site.page(id) else return
  var next = copy store.site
  twin = next.add_page("{original.title} copy")
  next.set_blocks(:page(twin), original.blocks)
  if store.save(next) { screens.show(:editor(:page(twin))) }
}

pub fn rename(place: Place, name: Str) {
  var next = copy store.site
  next.rename(place, name)
  store.save(next)
}

pub fn delete(place: Place) {
  name = store.site.name_of(place) else return
  var next = copy store.site
  match place {
    :page(id) => next.pages.retain(page => page.id != id)
    :master(id) => next.delete_master(id)
  }

  if next.name_of(place) is not none {
    toasts.show("{name} still has copies. Detach or delete those first.", kind: :warning)
    return
  }

  if not store.save(next) { return }
  screens.show(if place is :page(_) { :pages } else { :masters })
  toasts.show("Deleted {name}. Undo brings it back.")
}
