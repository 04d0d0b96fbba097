import ./state/screens
import ./views/galleries { MasterGallery, PageGallery }
import ./views/top_bar { TopBar }

view Page() {
  <div class="app">
    <TopBar/>
    match screens.current {
      :masters => <MasterGallery/>
      else => <PageGallery/>
    }
  </div>
}
