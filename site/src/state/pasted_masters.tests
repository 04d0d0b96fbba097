// Which master a pasted copy belongs to, once masters have changed or another site has been opened.
import test_tabs { BrowserTab, css, open_tab }
import ../views/steps {
  card_names, choose, go_to, last_message, make_master, open_backup, open_page, pick, pick_card,
  publish, save_backup, shift_pick, shown, stored_site,
}

with test_tabs

// The master Habits has the heading on Plant care, and the columns below it.
fn make_master_of_section(tab: BrowserTab) {
  go_to(tab, "Pages", "Plant care")
  pick(tab, "heading", "Three habits")
  shift_pick(tab, "subheading", "Turn the pot")
  make_master(tab, "Habits")
}

// Its master gets the same id as Habits does.
fn teammates_backup() -> List<u8> {
  tab = open_tab("/", browser: "teammate")
  make_master_of_section(tab)
  save_backup(tab)
}

fn make_tip() -> BrowserTab {
  tab = open_page("Plant care")
  pick_card(tab, ".canvas .s-card:first-child")
  make_master(tab, "Tip")
  tab
}

fn copy_tip() -> BrowserTab {
  tab = make_tip()
  tab.click("Copy")
  tab
}

// Returns the master of the copy that arrives, or else the reason that nothing has changed.
fn paste_on_jobs(tab: BrowserTab) -> Text {
  go_to(tab, "Pages", "Jobs")
  pick(tab, "title", "Jobs")
  before = stored_site(tab)
  tab.click("Paste")
  if stored_site(tab) != before { return tab.texts(css(".arrange-panel h2"))[0] }
  last_message(tab)
}

fn refusal(name: Str) -> Text {
  "Nothing was pasted. It has a copy of {name}, which isn’t in the site any more."
}

test "in a teammate's site, a copy is pasted only if its master has the same name there" {
  set_time_limit(120s)
  (backup, tab) = (teammates_backup(), copy_tip())
  open_backup(tab, backup)
  expect paste_on_jobs(tab) == refusal("Tip")
  tab.click("Undo")
  expect paste_on_jobs(tab) == "Copy of Tip"
  expect card_names(tab) == ["Check before you water"]

  go_to(tab, "Pages", "Shop")
  pick(tab, "heading", "Big characters")
  tab.click("Copy")
  open_backup(tab, backup)
  expect paste_on_jobs(tab) == "Copy of Bestsellers" and tab.is_visible("19 overrides")
}

fn rename_master(tab: BrowserTab, was: Str, name: Str) {
  go_to(tab, "Masters", was)
  choose(tab, "More", "Rename")
  tab.type("Name", name)
  tab.press("enter")
}

test "within one site, a master that's rebuilt and renamed is still itself" {
  set_time_limit(120s)
  tab = open_page("Jobs")
  pick(tab, "button", "Write to us")
  tab.click("Cut")
  go_to(tab, "Masters", "Button")
  pick(tab, "button", "Take a look")
  make_master(tab, "Base button")
  publish(tab)
  rename_master(tab, "Button", "Shop button")

  expect paste_on_jobs(tab) == "Copy of Shop button"
  expect shown(tab, "title + .s-button") == ["Write to us"]
  pick(tab, "button", "Write to us")
  expect tab.value("Link") == "mailto:hello@example.com"
}

// What can happen between copying Tip and pasting it, and the master that it's then a copy of.
table Meanwhile              | master: Str? {
  renamed_in_another_tab     | "Hint"
  renamed_and_theirs_undone  | "Hint"
  ours_opened                | "Tip"
  theirs_given_the_name      | "Tip"
  renamed_and_ours_opened    | none
  theirs_redone              | none
  theirs_opened_in_other_tab | none
  started_again_from_sample  | none
}

fn let_happen(tab: BrowserTab, event: Meanwhile) {
  if event is :renamed_and_theirs_undone | :renamed_and_ours_opened {
    rename_master(tab, "Tip", "Hint")
  }

  match event {
    :renamed_in_another_tab => rename_master(open_tab("/"), "Tip", "Hint")
    :ours_opened | :renamed_and_ours_opened => {
      backup = save_backup(tab)
      choose(tab, "More", "Start a blank site")
      tab.click("Replace")
      open_backup(tab, backup)
    }
    :renamed_and_theirs_undone | :theirs_redone | :theirs_given_the_name => {
      open_backup(tab, teammates_backup())
      if event == :theirs_given_the_name { return rename_master(tab, "Habits", "Tip") }
      tab.click("Undo")
      if event == :theirs_redone { tab.click("Redo") }
    }
    :theirs_opened_in_other_tab => open_backup(open_tab("/"), teammates_backup())
    :started_again_from_sample => {
      tab.click("Pages")
      choose(tab, "More", "Restore the sample")
      tab.click("Replace")
      make_master_of_section(tab)
    }
  }
}

test "a master needs its old name just when another site is open, however that came about" {
  set_time_limit(120s)
  (tab, event) = (copy_tip(), Meanwhile.all[each(0..Meanwhile.all.size)])
  let_happen(tab, event)
  expect paste_on_jobs(tab)
    == if event.master is some(name) { "Copy of {name}" } else { refusal("Tip") }
}

test "a master that another tab has undone isn't mistaken for the next one that it makes" {
  set_time_limit(120s)
  (other, tab) = (make_tip(), open_page("Plant care"))
  pick_card(tab, ".canvas .s-card:first-child")
  tab.click("Copy")
  other.click("Undo")
  make_master_of_section(other)
  expect paste_on_jobs(tab) == refusal("Tip")
}
