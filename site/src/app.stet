import widgets/dialog
import widgets/shortcuts
import widgets/toasts
import widgets/tooltips
import ./state/commands
import ./state/screens
import ./views/editor { Editor }
import ./views/galleries { MasterGallery, PageGallery }
import ./views/lookalike_list { LookalikeList }
import ./views/open_dialog { OpenDialog }
import ./views/site_choice { SiteChoice }
import ./views/storage_warning { StorageWarning }
import ./views/top_bar { TopBar }

view Page() {
  var listener = shortcuts.Listener()

  <div
    class="app"
    on.keydown={if @listener.press(event, commands.available) is some(id) { commands.run(id) }}
  >
    <div><TopBar/><StorageWarning/></div>
    match screens.current {
      :pages => <PageGallery/>
      :lookalikes => <LookalikeList/>
      :masters => <MasterGallery/>
      :editor(place) => <Editor key={place} place={place}/>
    }
    <OpenDialog/>
    <SiteChoice/>
    <dialog.ConfirmDialog/>
    <toasts.ToastList/>
    <tooltips.Tooltips/>
  </div>
}
