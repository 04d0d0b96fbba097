// The site, which is saved in the browser after each change.
import storage
import ../sample/nursery

live saved = storage.slot("site", nursery.site())

pub live site = @saved.value
pub live masters = @site.library
pub live shelf = @masters.shelf()
