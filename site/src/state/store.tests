import test_tabs { BrowserTab }
import ../views/steps { open_page, pick }

with test_tabs

fn stored_site(tab: BrowserTab) -> Text {
  tab.stored(:local, "site") else panic("it has been saved")
}

// Another tab saves a change, and this one doesn't hear of it, as when it's frozen.
fn change_unheard(tab: BrowserTab) {
  tab.store(:local, "site", stored_site(tab).replace("Keep it alive", "Theirs"), is_heard: false)
}

test "a tab that has missed another's change doesn't erase it" {
  tab = open_page("Jobs")
  pick(tab, "title", "Jobs")
  tab.type("Words", "Work")
  change_unheard(tab)
  tab.type("Words", "Openings")
  expect stored_site(tab).contains("Theirs")
}
