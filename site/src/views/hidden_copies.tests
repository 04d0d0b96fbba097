// Hiding a whole copy and showing it again, from end to end on the sample site.
import test_tabs { BrowserTab, css }
import ./steps { exported, go_to, make_master, open_page, pick, pick_layer, shift_pick, shown }

with test_tabs

const habits: List<Text> = ["Check before you water", "Turn the pot", "Go up one size"]

fn make_habits() -> BrowserTab {
  tab = open_page("Plant care")
  pick(tab, "subheading", habits[0])
  shift_pick(tab, "subheading", habits[2])
  make_master(tab, "Habits")
  tab
}

fn cards(tab: BrowserTab) -> List<Text> { shown(tab, "card > .s-subheading") }

fn hide_second_card(tab: BrowserTab) {
  tab.point_at(css(".canvas .s-card:nth-child(2)"), 6.0, 40.0)
  tab.pointer_down()
  tab.pointer_up()
  tab.click("Hide")
}

test "a copy that's hidden and shown again still hides the card that it did, even after a reload" {
  set_time_limit(120s)
  tab = make_habits()
  hide_second_card(tab)
  pick_layer(tab, "Habits")
  tab.click("Hide")
  expect cards(tab) == []

  tab.reload()
  pick_layer(tab, "Habits")
  tab.click("Show")
  expect cards(tab) == [habits[0], habits[2]] and tab.is_visible("1 override")
  html = exported(tab, "Plant care plant-care.html")
  expect html.contains(habits[0]) and not html.contains(habits[1])
}

test "a copy that's hidden and shown again still shows a card that its master hides" {
  set_time_limit(120s)
  tab = make_habits()
  go_to(tab, "Masters", "Habits")
  hide_second_card(tab)
  for button in ["Review and publish", "Publish"] { tab.click(button) }
  go_to(tab, "Pages", "Plant care")
  pick(tab, "subheading", habits[0])
  tab.click(css(".layer.is-hidden"))
  tab.click("Show")

  pick_layer(tab, "Habits")
  for button in ["Hide", "Show"] { tab.click(button) }
  expect cards(tab) == habits and tab.is_visible("1 override")
}
