// Things that people do in many of the page tests.
import test_tabs { BrowserTab, css, open_tab, role }

pub fn open_page(title: Str) -> BrowserTab {
  tab = open_tab("/")
  tab.click("Open {title}")
  tab
}

// Clicks a block on the canvas, by its kind and its words.
pub fn pick(tab: BrowserTab, kind: Str, words: Str) {
  tab.click(css(".canvas .s-{kind}", text: words))
}

pub fn shift_pick(tab: BrowserTab, kind: Str, words: Str) {
  tab.key_down("shift")
  pick(tab, kind, words)
  tab.key_up("shift")
}

pub fn go_to(tab: BrowserTab, overview: Str, name: Str) {
  tab.click(css("nav [aria-label='{overview}']"))
  tab.click("Open {name}")
}

// The words of all the blocks of one kind on the canvas.
pub fn shown(tab: BrowserTab, kind: Str) -> List<Text> { tab.texts(css(".canvas .s-{kind}")) }

pub fn open_master(name: Str) -> BrowserTab {
  tab = open_tab("/?show=masters")
  tab.click("Open {name}")
  tab
}

pub fn choose(tab: BrowserTab, menu: Str, item: Str) {
  tab.click(menu)
  tab.click(role(:menuitem, item))
}

pub fn copies(tab: BrowserTab) -> List<Text> { tab.texts(css(".layer.of-copy")) }

pub fn make_master(tab: BrowserTab, name: Str) {
  tab.click("Make master")
  tab.type("Name", name)
  tab.press("enter")
}

pub fn pick_layer(tab: BrowserTab, label: Str) { tab.click(css(".layer", text: label)) }

// Clicks the edge of a card, where none of its blocks are.
pub fn pick_card(tab: BrowserTab, selector: Str) {
  tab.point_at(css(selector), 6.0, 40.0)
  tab.pointer_down()
  tab.pointer_up()
}

// `choice` is the page's title and then its file name.
pub fn exported(tab: BrowserTab, choice: Str) -> Text {
  for button in ["Export", choice, "Download this page", "Close"] { tab.click(button) }
  tab.downloads().last()?.text() else panic("it was downloaded")
}
