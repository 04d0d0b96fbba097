import widgets/toasts
import widgets/tooltips
import ./state/screens
import ./views/editor { Editor }
import ./views/galleries { MasterGallery, PageGallery }
import ./views/open_dialog { OpenDialog }
import ./views/top_bar { TopBar }

view Page() {
  <div class="app">
    <TopBar/>
    match screens.current {
      :masters => <MasterGallery/>
      :editor(place) => <Editor key={place} place={place}/>
      else => <PageGallery/>
    }
    <OpenDialog/>
    <toasts.ToastList/>
    <tooltips.Tooltips/>
  </div>
}
