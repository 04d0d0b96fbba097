import test_tabs { css, open_tab }

with test_tabs

test "the overview counts each page's copies and overrides" {
  tab = open_tab("/")
  expect tab.count(css(".tile")) == 20
  expect tab.texts(css(".tile strong"))[..2] == ["Home", "Shop"]

  // Shop renames both of its Bestsellers, and changes six things on each card of the second.
  expect tab.texts(css(".tile small"))[..2] == ["5 copies · 0 overrides", "5 copies · 20 overrides"]
}

test "each master says where it shows, counting nested copies" {
  tab = open_tab("/")
  tab.click("Masters")
  expect tab.texts(css("[aria-label='Open Plant card'] small")) == ["On 8 pages · holds Button"]
  expect tab.texts(css("[aria-label='Open Footer'] small"))
    == ["On 19 pages · holds Logo, Newsletter"]
  tab.back()
  expect tab.texts(css("h1")) == ["Fern & Field"]
}
