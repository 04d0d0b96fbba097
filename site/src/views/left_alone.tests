// Blocks that are left alone or detached, from end to end on the sample site.
import test_tabs { BrowserTab, css, open_tab }
import ../backups
import ../lookalikes
import ../sample/nursery
import ./steps { choose, copies, go_to, pick, pick_card, pick_layer, publish, shown }

with test_tabs

fn listed(tab: BrowserTab) -> List<Text> {
  tab.click("Lookalikes")
  tab.texts(css("article h2"))
}

fn leave_alone(tab: BrowserTab, heading: Str) {
  at = listed(tab).find(heading) else panic("{heading} isn't listed")
  tab.click(css("article:nth-child({at + 1}) button", text: "Leave alone"))
}

test "Adopt all doesn't link cards that were left alone, when their section becomes a lookalike" {
  set_time_limit(120s)
  tab = open_tab("/")
  for _ in 0..2 { leave_alone(tab, "Plant card on Spring sale") }
  go_to(tab, "Pages", "Spring sale")
  pick_card(tab, ".canvas .s-card:nth-child(2)")
  tab.click("Duplicate")
  expect listed(tab)
    == ["Offer banner on Spring sale", "Offer banner on Open day", "Footer on Press"]

  tab.click("Adopt all 3")
  go_to(tab, "Masters", "Plant card")
  pick(tab, "button", "Take a look")
  tab.type("Words", "Buy")
  publish(tab)
  go_to(tab, "Pages", "Spring sale")
  expect shown(tab, "card > .s-button") == List.filled(3, Text("Take a look"))
  for button in ["Lookalikes", "Show 1 left alone"] { tab.click(button) }
  expect listed(tab) == ["Bestsellers on Spring sale"]
}

test "a footer stays left alone when it's edited, its page is duplicated, or it's moved" {
  set_time_limit(120s)
  tab = open_tab("/")
  others = listed(tab).filter(heading => heading != "Footer on Press")
  leave_alone(tab, "Footer on Press")
  go_to(tab, "Pages", "Press")
  pick(tab, "caption", "© 2024 Fern & Field")
  tab.click("Duplicate")

  go_to(tab, "Pages", "Jobs")
  pick_layer(tab, "Footer")
  tab.click("Detach")
  choose(tab, "More", "Duplicate page")
  go_to(tab, "Pages", "Jobs")
  tab.click("Cut")
  go_to(tab, "Pages", "Contact")
  tab.click("Paste")
  expect copies(tab).count(name => name == "Newsletter") == 1
  expect listed(tab) == others
  tab.reload()
  expect listed(tab) == others
}

type Edit =
  | duplicate
  | duplicate_page
  | duplicate_first_inside
  | wrap
  | unwrap
  | paste_here
  | paste_elsewhere
  | move_elsewhere
  | move_part_elsewhere
  | add_lookalike_inside

// Makes an edit to the Offer banner on Open day, which is hand-built.
fn make(tab: BrowserTab, change: Edit) {
  match change {
    :duplicate_first_inside => pick(tab, "caption", "This month")
    :move_part_elsewhere | :add_lookalike_inside => pick(tab, "button", "See the details")
    else => tab.click(css("[aria-level='1'] .layer", text: "Bar"))
  }

  match change {
    :duplicate | :duplicate_first_inside => tab.click("Duplicate")
    :duplicate_page => choose(tab, "More", "Duplicate page")
    :wrap => choose(tab, "Wrap in", "Stack")
    :unwrap => tab.click("Unwrap")
    :paste_here => for button in ["Copy", "Paste"] { tab.click(button) }
    :paste_elsewhere | :move_elsewhere | :move_part_elsewhere => {
      tab.click(if change == :paste_elsewhere { "Copy" } else { "Cut" })
      go_to(tab, "Pages", "Contact")
      tab.click("Paste")
    }
    :add_lookalike_inside => {
      choose(tab, "Add block", "Button")
      tab.type("Words", "Take a look")
      tab.click("Background: Clay")
    }
  }
}

test "after any edit, nothing that's left alone or detached is listed until it's asked for" {
  set_time_limit(120s)
  tab = open_tab("/")
  others = listed(tab).filter(heading => heading != "Offer banner on Open day")
  is_detached = each(false, true)
  if not is_detached {
    leave_alone(tab, "Offer banner on Open day")
    go_to(tab, "Pages", "Open day")
  } else {
    go_to(tab, "Pages", "Open day")
    pick(tab, "caption", "This month")
    for button in ["Adopt as a copy", "Detach"] { tab.click(button) }
  }

  change = Edit.all[each(0..Edit.all.size)]
  make(tab, change)
  expect listed(tab) == others

  // The detached banner's button is a copy, so once the banner's shape is gone, nothing is kept
  // off.
  buttons = tab.texts(css("main > header .ghost"))
  if is_detached and change is :duplicate_first_inside | :unwrap | :move_part_elsewhere {
    expect buttons == []
    return
  }

  [button] = buttons else panic("nothing offers to show them")
  tab.click(button)
  expect button == "Show {listed(tab).size - others.size} left alone"
}

test "Show also ends it for blocks that are kept for Paste, unless Show is undone" {
  set_time_limit(120s)
  tab = open_tab("/")
  leave_alone(tab, "Footer on Press")
  go_to(tab, "Pages", "Press")
  pick_layer(tab, "Section")
  for button in ["Copy", "Lookalikes", "Show 1 left alone"] { tab.click(button) }
  is_undone = each(false, true)
  if is_undone { tab.click("Undo") }
  go_to(tab, "Pages", "Contact")
  tab.click("Paste")
  expect listed(tab).has("Footer on Contact") == not is_undone
}

test "what an earlier version left alone is covered whole, and can be adopted from the inspector" {
  set_time_limit(120s)
  var site = nursery.site()
  footer = lookalikes.find(site).last() else panic("Press has one")
  site.pages[19].left_alone.push(footer.first)
  tab = open_tab("/")
  tab.store(:local, "site", backups.write(site))
  tab.reload()
  go_to(tab, "Pages", "Press")
  pick_layer(tab, "Section")
  tab.click("Unwrap")
  expect not listed(tab).any(heading => heading.ends_with("on Press"))
  expect tab.is_visible("Show 2 left alone")

  tab.click("Undo")
  pick(tab, "caption", "© 2024 Fern & Field")
  tab.click("Adopt as a copy")
  expect copies(tab) == ["Header", "Footer"]
  expect listed(tab).size == 4 and tab.count(css("main > header .ghost")) == 0
}
