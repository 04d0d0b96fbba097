import test_tabs { css, open_tab }
import ./views/steps { copies, open_page, pick, pick_layer, run_command, shown }

with test_tabs

test "the overview counts each page's copies and overrides" {
  tab = open_tab("/")
  expect tab.count(css(".tile")) == 20
  expect tab.texts(css(".tile strong"))[..2] == ["Home", "Shop"]

  // Shop renames both of its Bestsellers, and changes six things on each card of the second.
  expect tab.texts(css(".tile small"))[..2] == ["5 copies · 0 overrides", "5 copies · 20 overrides"]
}

test "each master says where it shows, counting nested copies" {
  tab = open_tab("/")
  tab.click("Masters")
  expect tab.texts(css("[aria-label='Open Plant card'] small")) == ["On 8 pages · holds Button"]
  expect tab.texts(css("[aria-label='Open Footer'] small"))
    == ["On 19 pages · holds Logo, Newsletter"]
  tab.back()
  expect tab.texts(css("h1")) == ["Fern & Field"]
}

test "the keys act on the selection, but not while words are being typed" {
  tab = open_page("Jobs")
  tab.double_click(css(".canvas .s-title"))
  expect tab.is_focused("Words")
  tab.press("delete")
  expect shown(tab, "title").size == 1

  tab.click(css(".canvas .s-title"))
  tab.press("control+d")
  expect shown(tab, "title").size == 2
  tab.press("delete")
  expect shown(tab, "title").size == 1
  tab.press("control+z")
  expect shown(tab, "title").size == 2
}

test "a master can be made from the layers and the palette" {
  tab = open_tab("/")
  run_command(tab, "jobs")
  pick_layer(tab, "Offer banner")
  tab.press("control+e")
  run_command(tab, "make master")
  tab.type("Name", "Ending")
  tab.press("enter")
  expect copies(tab) == ["Header", "Button", "Ending"]
}

test "Backspace on one line of a copy hides it, and doesn't delete the whole copy" {
  tab = open_page("Jobs")
  pick(tab, "caption", "This month")
  tab.press("backspace")
  expect tab.has_text(css(".toast"), "That block belongs to a master, so it’s hidden here.")
  expect not shown(tab, "caption").has("This month")
  pick(tab, "button", "Write to us")
  tab.press("backspace")
  expect copies(tab) == ["Header", "Offer banner", "Footer"]
}

test "clicking and typing at random breaks nothing" {
  set_time_limit(120s)
  open_tab(each("/", "/?master=1", "/?show=lookalikes")).run_random_steps(60)
}
