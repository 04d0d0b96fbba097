// Draws whichever dialog is open.
import widgets/shortcuts
import ../state/commands
import ../state/dialogs
import ../state/managing
import ../state/sharing
import ../state/store
import ../state/whole_site
import ./export_dialog { ExportDialog }
import ./name_dialog { NameDialog }
import ./review { Review }

live master_names: List<Text> = store.masters.masters.map(master => master.name)
live page_titles: List<Text> = store.site.pages.map(page => page.title)

pub view OpenDialog() {
  open = dialogs.current else return

  match open {
    :make_master => <NameDialog
      title="Make a master"
      accept="Create master"
      hint="The selection becomes its first copy, and looks just as it does now."
      taken={@master_names}
      on.accept={sharing.make_master(value)}
      on.close={dialogs.close()}
    />
    :export_site => <ExportDialog/>
    :search => <shortcuts.Palette
      commands={commands.searchable}
      on.run={commands.run(value)}
      on.close={if dialogs.current is some(:search) { dialogs.close() }}
    />
    :review(master) => <Review master={master}/>
    :rename_site => <NameDialog
      title="Rename the site"
      accept="Save"
      initial={store.site.name}
      on.accept={whole_site.rename(value)}
      on.close={dialogs.close()}
    />
    :new_page => <NameDialog
      title="Add a page"
      accept="Create page"
      taken={@page_titles}
      on.accept={managing.add_page(value)}
      on.close={dialogs.close()}
    />
    :rename(place) => <NameDialog
      title="Rename"
      accept="Save"
      initial={store.site.name_of(place) else ""}
      taken={if place is :page(_) { @page_titles } else { @master_names }}
      on.accept={managing.rename(place, value)}
      on.close={dialogs.close()}
    />
  }
}
