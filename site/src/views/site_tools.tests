import test_tabs { BrowserTab, css, open_tab }
import ../backups
import ../sample/nursery
import ../website { Site }
import ./steps { choose, offer_backup, open_backup, pick, save_backup, shown }

with test_tabs

test "a backup brings back a site that was replaced" {
  tab = open_tab("/")
  choose(tab, "More", "Rename the site")
  tab.type("Name", "Moss Co")
  tab.click("Save")
  backup = save_backup(tab)
  choose(tab, "More", "Start a blank site")
  tab.click("Replace")
  expect tab.texts(css("nav .count")) == ["1", "0", "0"]

  open_backup(tab, backup)
  expect tab.texts(css("h1")) == ["Moss Co"] and tab.texts(css("nav .count")) == ["20", "9", "5"]
}

test "neither a wrong file nor a change of mind loses the site" {
  tab = open_tab("/")
  offer_backup(tab, `{"name":"other"}`)
  expect tab.is_visible("That file isn’t a Motif backup, or it’s damaged.")
  choose(tab, "More", "Start a blank site")
  tab.click("Cancel")
  expect tab.count(css(".tile")) == 20
}

fn offer_backup_with(last_id: Int) -> BrowserTab {
  tab = open_tab("/")
  offer_backup(tab, backups.write(Site { ..nursery.site(), name: "Edited", last_id }))
  tab
}

test "a backup whose last_id is above the limit is damaged" {
  tab = offer_backup_with(each(9223372036854775807, 1000000000000001))
  expect tab.is_visible("That file isn’t a Motif backup, or it’s damaged.")
  expect not tab.is_visible("Replace") and tab.texts(css("h1")) == ["Fern & Field"]
}

test "a backup whose last_id is at the limit opens, and what's added to it outlasts a reload" {
  set_time_limit(120s)
  tab = offer_backup_with(1000000000000000)
  tab.click("Replace")
  expect tab.texts(css("h1")) == ["Edited"]
  tab.click("Open Jobs")
  pick(tab, "title", "Jobs")
  tab.click("Duplicate")
  tab.reload()
  expect shown(tab, "title") == ["Jobs", "Jobs"]
}

test "the page says when what was saved can't be read" {
  tab = open_tab("/")
  tab.store(:local, "site", "nonsense")
  tab.reload()
  expect tab.has_text(css(".alert"), "couldn’t be read")
}
