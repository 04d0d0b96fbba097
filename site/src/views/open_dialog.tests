import test_tabs { css, open_tab }
import ./steps { choose, copies, open_master, open_page, pick, shift_pick, shown }

with test_tabs

test "a selection becomes a master with a name of its own, and the page reads the same" {
  tab = open_page("Jobs")
  before = shown(tab, "page")
  pick(tab, "title", "Jobs")
  shift_pick(tab, "button", "Write to us")
  tab.click("Make master")
  expect tab.is_disabled("Create master")
  tab.type("Name", " footer ")
  expect tab.is_visible("That name is already in use.") and tab.is_disabled("Create master")
  tab.type("Name", "Pitch")
  tab.press("enter")
  expect copies(tab) == ["Header", "Pitch", "Offer banner", "Footer"]
  expect shown(tab, "page") == before
  expect tab.is_visible("Pitch is now a master. It has 6 lookalikes.")
}

test "a detached copy reads the same, and its cards are still copies" {
  tab = open_page("Shop")
  before = shown(tab, "page")
  pick(tab, "heading", "Big characters")
  tab.click("Detach")
  expect shown(tab, "page") == before
  expect copies(tab).count(name => name == "Plant card") == 3
}

test "going Back abandons a half-named master" {
  tab = open_page("Jobs")
  pick(tab, "title", "Jobs")
  tab.click("Make master")
  tab.type("Name", "Half")
  tab.back()
  expect not tab.is_visible("Create master") and tab.is_disabled("Undo")
}

test "a page can be added, renamed, duplicated and deleted" {
  tab = open_tab("/")
  tab.click("New page")
  tab.type("Name", "Seed swap")
  tab.click("Create page")
  choose(tab, "Add block", "Section")
  choose(tab, "More", "Rename")
  tab.type("Name", "Swap")
  tab.click("Save")
  expect tab.texts(css("h1")) == ["Swap"] and tab.is_visible("seed-swap.html")
  choose(tab, "More", "Duplicate page")
  expect tab.texts(css("h1")) == ["Swap copy"] and shown(tab, "heading") == ["New heading"]
  choose(tab, "More", "Delete page")
  expect tab.texts(css(".tile strong"))[20..] == ["Swap"]
}

test "a master that has copies isn't deleted" {
  tab = open_master("Logo")
  choose(tab, "More", "Delete master")
  expect tab.is_visible("Logo still has copies. Detach or delete those first.")
  expect tab.is_disabled("Undo")
}
