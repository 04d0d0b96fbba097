// Hiding a whole copy and showing it again, from end to end on the sample site.
import test_tabs { BrowserTab, css, role }
import ./steps {
  card_names, choose, exported, go_to, make_master, open_page, pick, pick_card, pick_layer, publish,
  shift_pick, shown, stored_site,
}

with test_tabs

const habits: List<Text> = ["Check before you water", "Turn the pot", "Go up one size"]

// The master Habits has three outermost blocks, which are the cards.
fn open_with_master_of_cards() -> BrowserTab {
  tab = open_page("Plant care")
  pick(tab, "subheading", habits[0])
  shift_pick(tab, "subheading", habits[2])
  make_master(tab, "Habits")
  tab
}

fn hide_second_card(tab: BrowserTab) {
  pick_card(tab, ".canvas .s-card:nth-child(2)")
  tab.click("Hide")
}

test "a copy that's hidden and shown again still hides the card that it did, even after a reload" {
  set_time_limit(120s)
  tab = open_with_master_of_cards()
  hide_second_card(tab)
  pick_layer(tab, "Habits")
  tab.click("Hide")
  expect card_names(tab) == []

  tab.reload()
  pick_layer(tab, "Habits")
  tab.click("Show")
  expect card_names(tab) == [habits[0], habits[2]] and tab.is_visible("1 override")
  html = exported(tab, "Plant care plant-care.html")
  expect html.contains(habits[0]) and not html.contains(habits[1])
}

test "a copy that's hidden and shown again still shows a card that its master hides" {
  set_time_limit(120s)
  tab = open_with_master_of_cards()
  go_to(tab, "Masters", "Habits")
  hide_second_card(tab)
  publish(tab)
  go_to(tab, "Pages", "Plant care")
  pick(tab, "subheading", habits[0])
  tab.click(css(".layer.is-hidden"))
  tab.click("Show")

  pick_layer(tab, "Habits")
  for button in ["Hide", "Show"] { tab.click(button) }
  expect card_names(tab) == habits and tab.is_visible("1 override")
}

test "several blocks that are hidden together come back as they were" {
  set_time_limit(120s)
  tab = open_with_master_of_cards()
  hide_second_card(tab)
  for words in ["Before", "After"] {
    pick_layer(tab, "Columns")
    choose(tab, "Add block", "Caption")
    tab.type("Words", words)
  }

  pick(tab, "caption", "Before")
  tab.click("Hide")
  before = stored_site(tab)
  pick_layer(tab, "Habits")
  shift_pick(tab, "caption", "After")
  tab.click("Hide")
  expect shown(tab, "band:nth-child(3) .s-columns > *") == []
  tab.click("Show")
  expect stored_site(tab) == before
  expect card_names(tab) == [habits[0], habits[2]]
    and shown(tab, "columns > .s-caption") == ["After"]
}

test "a hidden copy has one more override, and can be reset, detached or shown in part" {
  set_time_limit(120s)
  tab = open_with_master_of_cards()
  hide_second_card(tab)
  pick_layer(tab, "Habits")
  tab.click("Hide")
  expect tab.is_visible("2 overrides")
  expect tab.texts(css(".override-list span")) == ["The whole copy", "Card"]

  tab.click("Reset all")
  expect card_names(tab) == habits
  for button in ["Undo", "Detach"] { tab.click(button) }
  expect card_names(tab) == []
  tab.click("Show")
  expect card_names(tab) == [habits[0], habits[2]]

  for _ in 0..2 { tab.click("Undo") }
  tab.click(css(".override-list span", text: "Card"))
  expect tab.is_checked("Hidden")
  tab.click(role(:switch, "Hidden"))
  expect card_names(tab) == [habits[1]]
}
