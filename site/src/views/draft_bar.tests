import test_tabs { css }
import ./steps { open_master, pick, shown }

with test_tabs

test "a draft is previewed on each page, and changes none of them" {
  tab = open_master("Testimonial")
  expect tab.is_visible("It’s on 3 pages. Edits are previewed here until you publish them.")
  pick(tab, "quote", "The first plant I haven’t killed.")
  tab.type("Words", "Superb.")
  expect tab.is_visible("This draft would change 2 of 3 pages.")
  expect tab.texts(css(".strip .affected small")) == ["Home", "Plant care"]
  expect tab.texts(css(".strip .s-page > :first-child .s-quote"))
    == ["Superb.", "Superb.", "The best two hours of my month."]

  tab.click("Open Home")
  expect shown(tab, "quote") == ["The first plant I haven’t killed."]
  expect tab.is_visible("1 unpublished draft")
  tab.back()
  tab.reload()
  expect shown(tab, "quote") == ["Superb."]
  tab.click("Discard draft")
  expect shown(tab, "quote") == ["The first plant I haven’t killed."]
}
