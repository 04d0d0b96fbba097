import test_tabs { BrowserTab, css, open_tab }
import ../backups
import ../helpers { small_site }
import ../views/steps {
  change_unheard, choose, go_to, make_master, open_page, pick, run_command, save_backup, shown,
  stored_site,
}

with test_tabs

fn has_stored(tab: BrowserTab, words: Str) -> Bool { stored_site(tab)?.contains(words) == true }

test "a tab that has missed another's change doesn't erase it" {
  tab = open_page("Jobs")
  pick(tab, "title", "Jobs")
  tab.type("Words", "Work")
  change_unheard(tab)
  tab.type("Words", "Openings")
  expect has_stored(tab, "Theirs")

  // It has caught up, so a second try works, and Undo can't go back past the other's change.
  tab.type("Words", "Vacancies")
  expect has_stored(tab, "Theirs") and has_stored(tab, "Vacancies")
  tab.click("Undo")
  expect has_stored(tab, "Theirs") and tab.is_disabled("Undo")
}

// Each has the button that makes the change, once `prepare` has led up to it.
table Change    | button: Str {
  restyle       | "Background: Navy"
  arrange       | "Duplicate"
  delete        | "Delete"
  hide_in_copy  | "Delete"
  cut           | "Cut"
  paste         | "Paste"
  undo          | "Undo"
  redo          | "Redo"
  adopt         | "Adopt as a copy"
  adopt_all     | "Adopt all 5"
  make_master   | "Create master"
  detach        | "Detach"
  publish       | "Publish"
  discard_draft | "Discard draft"
  add_page      | "Create page"
  copy_page     | "Duplicate page"
  delete_page   | "Delete page"
  replace_site  | "Replace"
}

fn prepare(change: Change, has_unsaved_work: Bool = false) -> BrowserTab {
  tab = open_page("Spring sale")
  pick(tab, "subheading", "Tulip bulbs")
  tab.type("Words", "Crocuses")
  if has_unsaved_work {
    tab.set_storage_full(true)

    // Undo goes back one of these, which still isn't what's saved.
    for color in ["Plum", "Sage"] { tab.click("Background: {color}") }
  }

  match change {
    :restyle | :arrange | :delete | :cut | :undo | :adopt => {}
    :paste => for button in ["Copy", "Dismiss"] { tab.click(button) }
    :hide_in_copy => pick(tab, "button", "Subscribe")
    :redo => tab.click("Undo")
    :adopt_all => tab.click("Lookalikes")
    :make_master => {
      tab.click("Make master")
      tab.type("Name", "Bulbs")
    }
    :detach => pick(tab, "button", "Subscribe")
    :publish | :discard_draft => {
      go_to(tab, "Masters", "Logo")
      pick(tab, "subheading", "🌿 Fern & Field")
      tab.type("Words", "F&F")
      if change == :publish { tab.click("Review and publish") }
    }
    :add_page => {
      tab.click("Pages")
      tab.click("New page")
      tab.type("Name", "Bulbs")
    }
    :copy_page | :delete_page => tab.click("More")
    :replace_site => {
      tab.click("Pages")
      choose(tab, "More", "Start a blank site")
    }
  }

  tab
}

test "no change is saved over work that this tab hasn't shown, or said to have been made" {
  set_time_limit(120s)
  change = Change.all[each(0..Change.all.size)]
  tab = prepare(change)
  (theirs, address) = (change_unheard(tab), tab.address())

  tab.click(change.button)
  expect stored_site(tab) == theirs and tab.address() == address
  expect tab.count(css(".toast")) == 1 and tab.has_text(css(".toast"), "Another tab has changed")
}

test "the browser asks before a reload loses work that couldn't be saved" {
  tab = open_page("Jobs")
  tab.set_storage_full(true)
  pick(tab, "title", "Jobs")
  tab.type("Words", "Openings")
  tab.reload()
  expect tab.browser_messages() == ["Leave site?"]
}

// The warnings about storage on each kind of screen.
fn warnings(tab: BrowserTab) -> List<Text> {
  var found = List<Text>()
  for link in ["Pages", "Open Home", "Masters", "Open Logo", "Lookalikes"] {
    tab.click(link)
    found.push(tab.texts(css(".app .alert")).join(""))
  }

  found
}

test "every screen warns, and leaving asks, for just as long as there's unsaved work" {
  set_time_limit(120s)
  tab = open_tab("/")
  fullness = [each(false, true), each(false, true)]
  for is_full in fullness {
    tab.set_storage_full(is_full)
    go_to(tab, "Pages", "Jobs")
    pick(tab, "title", "Jobs")
    choose(tab, "Add block", "Quote")
    expect warnings(tab).all(warning => warning.contains("couldn’t be saved") == is_full)
  }

  expect tab.browser_messages().is_empty()
  tab.reload()
  expect tab.browser_messages().has("Leave site?") == fullness[1]
}

test "reading the saved site again doesn't cost the work that couldn't be saved" {
  tab = open_page("Jobs")
  pick(tab, "title", "Jobs")
  tab.type("Words", "Work")
  tab.set_storage_full(true)
  tab.type("Words", "Openings")
  tab.click("Save a backup now")
  expect tab.downloads()[0].text().contains("Openings")

  tab.set_storage_full(false)
  tab.click("Duplicate")
  tab.reload()
  expect shown(tab, "title") == ["Openings", "Openings"]
}

// Jobs is saved as "Work", and this tab's "Mine" couldn't be saved. There's room again.
fn with_unsaved_work() -> BrowserTab {
  tab = open_page("Jobs")
  pick(tab, "title", "Jobs")
  tab.type("Words", "Work")
  tab.set_storage_full(true)
  tab.type("Words", "Mine")
  tab.set_storage_full(false)
  tab
}

fn retitle_in_another_tab() -> BrowserTab {
  other = open_page("Plant care")
  pick(other, "title", "Keep it alive")
  other.type("Words", "Theirs")
  other
}

fn is_asking(tab: BrowserTab) -> Bool { tab.is_visible("Keep this tab's site") }

// The titles of Jobs and of Plant care, as they show.
fn titles(tab: BrowserTab) -> List<Text> {
  go_to(tab, "Pages", "Jobs")
  on_jobs = shown(tab, "title")
  go_to(tab, "Pages", "Plant care")
  on_jobs + shown(tab, "title")
}

test "a tab with unsaved work asks before it saves over another tab's" {
  set_time_limit(120s)
  tab = with_unsaved_work()
  other = retitle_in_another_tab()
  tab.click("Duplicate")
  expect titles(other) == ["Work", "Theirs"] and is_asking(tab)

  if each(true, false) {
    tab.click("Take the other tab's")
    expect titles(tab) == ["Work", "Theirs"] and tab.is_disabled("Undo")
  } else {
    tab.click("Keep this tab's site")
    tab.reload()
    expect titles(tab) == ["Mine", "Keep it alive"]
  }

  expect tab.count(css(".storage-warning")) == 0 and tab.browser_messages().is_empty()
}

test "closing the question changes neither site, and each can be backed up" {
  set_time_limit(120s)
  tab = with_unsaved_work()
  other = retitle_in_another_tab()
  theirs = stored_site(tab) else panic("the other tab has saved")
  tab.type("Words", "a b c")
  expect is_asking(tab)
  tab.press("escape")
  expect not is_asking(tab) and shown(tab, "title") == ["Mine"] and tab.value("Words") == "Mine"
  expect stored_site(tab) == theirs

  tab.press("tab")
  tab.click("Undo")
  other.type("Words", "Newer")
  tab.click("Back up this tab's site")
  tab.click("Back up the other tab's")
  [own_file, their_file] = tab.downloads() else panic("there were two downloads")
  expect own_file.name == "fern-field.motif.json"
  expect their_file.name == "fern-field-other-tab.motif.json"
  expect own_file.text() == theirs.replace("Theirs", "Keep it alive").replace(`"Work"`, `"Mine"`)
  expect their_file.text() == theirs.replace("Theirs", "Newer")

  tab.click("Keep this tab's site")
  expect stored_site(tab) == own_file.text()
}

test "what another tab saved can't be taken if it can't be read, and still isn't replaced unasked" {
  set_time_limit(120s)
  tab = with_unsaved_work()
  tab.store(:local, "site", "from a later version")
  tab.click("Duplicate")
  expect tab.is_disabled("Take the other tab's") and stored_site(tab) == "from a later version"
  tab.click("Back up the other tab's")
  expect tab.downloads()[0].text() == "from a later version"
}

test "no kind of change is made, or said to have been, until the person has chosen a site" {
  set_time_limit(120s)
  change = Change.all[each(0..Change.all.size)]
  tab = prepare(change, has_unsaved_work: true)
  tab.set_storage_full(false)
  (theirs, address) = (change_unheard(tab), tab.address())

  tab.click(change.button)
  expect stored_site(tab) == theirs and tab.address() == address
  expect is_asking(tab) and tab.count(css(".toast")) == 0
}

test "the editor doesn't pass the sample off as a saved site that can't be read" {
  tab = open_page("Jobs")
  tab.store(:local, "site", "nonsense")
  tab.reload()
  expect tab.screen().contains("couldn’t be read")
}

test "every screen warns of a saved site that can't be read, and an edit sets its text aside" {
  set_time_limit(120s)
  good = backups.write(small_site())
  (cut_short, with_a_loop) = (good.first_bytes(100), good.replace(`"master":1`, `"master":2`))
  damaged = each(Text(cut_short), with_a_loop)
  tab = open_tab("/")
  tab.store(:local, "site", damaged)
  tab.reload()
  expect warnings(tab).all(warning => warning.contains("couldn’t be read"))

  tab.click("Adopt all 5")
  expect tab.stored(:local, "site.unread") == damaged
}

test "Undo on one page doesn't take back what was typed on its duplicate" {
  tab = open_page("Jobs")
  choose(tab, "More", "Duplicate page")
  pick(tab, "title", "Jobs")
  tab.type("Words", "Volunteers")
  tab.back()
  pick(tab, "title", "Jobs")
  tab.type("Words", "Work")
  tab.click("Undo")
  go_to(tab, "Pages", "Jobs copy")
  expect shown(tab, "title") == ["Volunteers"]
}

type WayOut = back | link | palette

test "typing in two places is two steps for Undo, however the first was left" {
  set_time_limit(120s)
  tab = open_page("Jobs")
  pick(tab, "title", "Jobs")

  // Both a duplicate and a new master have blocks with the same ids as the page's.
  if each(true, false) {
    choose(tab, "More", "Duplicate page")
  } else {
    make_master(tab, "Headline")
    tab.click("Edit Headline")
  }

  pick(tab, "title", "Jobs")
  tab.type("Words", "One")
  after_first = stored_site(tab) else panic("it has been saved")
  match WayOut.all[each(0..WayOut.all.size)] {
    :back => tab.back()
    :link => go_to(tab, "Pages", "Jobs")
    :palette => run_command(tab, "page: jobs")
  }

  pick(tab, "title", "Jobs")
  tab.type("Words", "Two")
  tab.click("Undo")
  expect stored_site(tab) == after_first
}

test "Undo takes back a burst of typing at once, on the page where it was typed" {
  tab = open_page("Jobs")
  pick(tab, "title", "Jobs")
  for words in ["W", "Wo", "Work"] { tab.type("Words", words) }
  go_to(tab, "Pages", "Home")
  tab.click("Undo")
  expect shown(tab, "title") == ["Jobs"] and tab.is_disabled("Undo")
  go_to(tab, "Pages", "Home")
  tab.click("Redo")
  expect shown(tab, "title") == ["Work"]
}

test "two tabs see each other's work, and Undo can't erase it" {
  first = open_page("Jobs")
  second = open_page("Jobs")
  pick(first, "title", "Jobs")
  first.type("Words", "Work")
  pick(second, "button", "Write to us")
  second.type("Words", "Apply")
  expect shown(first, "button").has("Apply") and shown(second, "title") == ["Work"]
  expect first.is_disabled("Undo")
}

test "work goes on when the browser's storage is full, and can be backed up" {
  tab = open_page("Jobs")
  tab.set_storage_full(true)
  pick(tab, "title", "Jobs")
  tab.type("Words", "Openings")
  pick(tab, "button", "Write to us")
  tab.type("Words", "Apply")
  expect shown(tab, "title") == ["Openings"] and shown(tab, "button").has("Apply")
  expect tab.screen().contains("saved")
  expect save_backup(tab).contains("Openings")
}
