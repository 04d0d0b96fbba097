import test_tabs { css, open_tab }
import ./steps { choose }

with test_tabs

test "a backup brings back a site that was replaced" {
  tab = open_tab("/")
  choose(tab, "More", "Rename the site")
  tab.type("Name", "Moss Co")
  tab.click("Save")
  tab.click("Save backup")
  choose(tab, "More", "Start a blank site")
  tab.click("Replace")
  expect tab.texts(css("nav .count")) == ["1", "0", "0"]

  tab.add_file("saved.json", "application/json", tab.downloads()[0].body)
  tab.type(css("input[type=file]"), "saved.json")
  tab.click("Replace")
  expect tab.texts(css("h1")) == ["Moss Co"] and tab.texts(css("nav .count")) == ["20", "9", "5"]
}

test "neither a wrong file nor a change of mind loses the site" {
  tab = open_tab("/")
  tab.add_file("package.json", "application/json", `{"name":"other"}`.bytes)
  tab.type(css("input[type=file]"), "package.json")
  expect tab.is_visible("That file isn’t a Motif backup, or it’s damaged.")
  choose(tab, "More", "Start a blank site")
  tab.click("Cancel")
  expect tab.count(css(".tile")) == 20
}

test "the page says when what was saved can't be read" {
  tab = open_tab("/")
  tab.store(:local, "site", "nonsense")
  tab.reload()
  expect tab.has_text(css(".alert"), "couldn’t be read")
}
