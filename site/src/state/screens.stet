// Which screen is showing. It's kept in the address's query, so Back works on any host.
import router
import ../website { Place }

pub type Screen = pages | masters | lookalikes | editor(Place)

pub live current: Screen = if router.query("page")?.to_int() is some(id) {
  :editor(:page(id))
} else if router.query("master")?.to_int() is some(id) {
  :editor(:master(id))
} else {
  match router.query("show") else "" {
    "masters" => :masters
    "lookalikes" => :lookalikes
    else => :pages
  }
}

pub fn address(screen: Screen) -> Href {
  match screen {
    :pages => "?show=pages"
    :masters => "?show=masters"
    :lookalikes => "?show=lookalikes"
    :editor(:page(id)) => "?page={id}"
    :editor(:master(id)) => "?master={id}"
  }
}

pub fn show(screen: Screen) {
  if screen != @current { router.push(address(screen)) }
}
