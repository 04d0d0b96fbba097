// Things that people do in many of the page tests.
import test_tabs { BrowserTab, css, open_tab, role }
import ../backups
import ../website { Site }

pub fn open_page(title: Str) -> BrowserTab {
  tab = open_tab("/")
  tab.click("Open {title}")
  tab
}

// Opens a page of a site that's already saved, in place of the sample.
pub fn open_saved(site: Site, title: Str) -> BrowserTab {
  tab = open_tab("/")
  tab.store(:local, "site", backups.write(site))
  tab.click("Open {title}")
  tab
}

// Clicks a block on the canvas, by its kind and its words.
pub fn pick(tab: BrowserTab, kind: Str, words: Str) {
  tab.click(css(".canvas .s-{kind}", text: words))
}

pub fn shift_pick(tab: BrowserTab, kind: Str, words: Str) {
  tab.key_down("shift")
  pick(tab, kind, words)
  tab.key_up("shift")
}

pub fn go_to(tab: BrowserTab, overview: Str, name: Str) {
  tab.click(css("nav [aria-label='{overview}']"))
  tab.click("Open {name}")
}

// The words of all the blocks of one kind on the canvas.
pub fn shown(tab: BrowserTab, kind: Str) -> List<Text> { tab.texts(css(".canvas .s-{kind}")) }

pub fn open_master(name: Str) -> BrowserTab {
  tab = open_tab("/?show=masters")
  tab.click("Open {name}")
  tab
}

pub fn choose(tab: BrowserTab, menu: Str, item: Str) {
  tab.click(menu)
  tab.click(role(:menuitem, item))
}

pub fn copies(tab: BrowserTab) -> List<Text> { tab.texts(css(".layer.of-copy")) }

pub fn make_master(tab: BrowserTab, name: Str) {
  tab.click("Make master")
  tab.type("Name", name)
  tab.press("enter")
}

pub fn place_copy(tab: BrowserTab, master: Str) {
  for button in ["Place a copy", "Place {master}"] { tab.click(button) }
}

// Publishes the open master's draft, which mustn't orphan anything.
pub fn publish(tab: BrowserTab) {
  for button in ["Review and publish", "Publish"] { tab.click(button) }
}

// Runs the first command that the Ctrl+K list finds.
pub fn run_command(tab: BrowserTab, words: Str) {
  tab.press("control+k")
  tab.type(css("dialog input"), words)
  tab.press("enter")
}

pub fn last_message(tab: BrowserTab) -> Text { tab.texts(css(".toast"))[0].replace(" ×", "") }

pub fn pick_layer(tab: BrowserTab, label: Str) { tab.click(css(".layer", text: label)) }

pub fn shift_pick_layer(tab: BrowserTab, label: Str) {
  tab.key_down("shift")
  pick_layer(tab, label)
  tab.key_up("shift")
}

pub fn outermost_layers(tab: BrowserTab) -> List<Text> { tab.texts(css("[aria-level='1'] .layer")) }

// Clicks the edge of a card, where none of its blocks are.
pub fn pick_card(tab: BrowserTab, selector: Str) {
  tab.point_at(css(selector), 6.0, 40.0)
  tab.pointer_down()
  tab.pointer_up()
}

// The names on all the cards on the canvas.
pub fn card_names(tab: BrowserTab) -> List<Text> { shown(tab, "card > .s-subheading") }

// One column of the review's table of orphans, counting from 1.
pub fn orphan_column(tab: BrowserTab, number: Int) -> List<Text> {
  tab.texts(css(".orphans td:nth-child({number})")).filter(text => text != "")
}

// The address and the pages of each row in turn, as Export lists them.
pub fn dead_links(tab: BrowserTab) -> List<Text> {
  tab.click("Export")
  cells = tab.texts(css(".dead-links td")).filter(text => text != "")
  tab.click("Close")
  cells
}

pub fn last_download(tab: BrowserTab) -> List<u8> {
  tab.downloads().last()?.body else panic("it was downloaded")
}

// `choice` is the page's title and then its file name.
pub fn exported(tab: BrowserTab, choice: Str) -> Text {
  for button in ["Export", choice, "Download this page", "Close"] { tab.click(button) }
  last_download(tab).utf8() else panic("a page is text")
}

// All twenty pages of the sample.
pub fn exported_zip(tab: BrowserTab) -> List<u8> {
  for button in ["Export", "Download 20 pages as a ZIP", "Close"] { tab.click(button) }
  last_download(tab)
}

pub fn save_backup(tab: BrowserTab) -> List<u8> {
  for button in ["Pages", "Save backup"] { tab.click(button) }
  last_download(tab)
}

// It goes only as far as the question, or the message that the file is damaged.
pub fn offer_backup(tab: BrowserTab, backup: [u8]) {
  for button in ["Pages", "Open backup"] { tab.click(button) }
  tab.add_file("site.json", "application/json", backup)
  tab.type(css("input[type=file]"), "site.json")
}

pub fn open_backup(tab: BrowserTab, backup: [u8]) {
  offer_backup(tab, backup)
  tab.click("Replace")
}

// It's none until the first change is saved.
pub fn stored_site(tab: BrowserTab) -> Text? { tab.stored(:local, "site") }

// Another tab saves a change, and this one doesn't hear of it, as when it's frozen. It returns what
// that tab saved.
pub fn change_unheard(tab: BrowserTab) -> ignorable Text {
  theirs = (stored_site(tab) else panic("it has been saved")).replace("Keep it alive", "Theirs")
  tab.store(:local, "site", theirs, is_heard: false)
  theirs
}

// Opens Shop, hides the button on Lemon tree's card, and adds a caption after its price.
pub fn mark_sold_out() -> BrowserTab {
  tab = open_page("Shop")
  tab.click(css(".canvas .s-band:nth-child(4) .s-card:nth-child(3) .s-button"))
  tab.click("Hide")
  pick(tab, "caption", "From $45")
  choose(tab, "Add block", "Caption")
  tab.type("Words", "Sold out")
  tab
}
