// How wide the blocks in Columns are. The exports have the same style sheet as the canvas.
import test_tabs { BrowserTab, css }
import ../content { Kind }
import ../starters { Part, group, starter }
import ../website { Site }
import ./steps { open_saved }

with test_tabs

fn open_with(outline: Part) -> BrowserTab {
  var site = Site {}
  page = site.add_page("Home")
  numbered = site.renumber(outline)
  site.set_blocks(:page(page), numbered)
  open_saved(site, "Home")
}

fn columns(count: Int, kind: Kind) -> Part { group(:columns, List.filled(count, starter(kind))) }

test "blocks in Columns fill the first row, and those that wrap are just as wide" {
  set_time_limit(120s)
  kind = each(Kind.card, Kind.button, Kind.paragraph, Kind.picture)
  tab = open_with([1, 2, 3, 4, 5, 6, 7].flat_map(count => columns(count, kind)))

  for (window, room) in [(390, 1), (1100, 2), (1440, 3), (1600, 4), (1920, 5)] {
    tab.resize(window, 900)
    for count in 2..=7 {
      row = ".canvas .s-columns:nth-child({count})"
      (whole, boxes) = (tab.bounding_box(css(row)), tab.bounding_boxes(css("{row} > *")))
      across = min(count, room)
      expect boxes.count(box => box.y == boxes[0].y) == across
      share = (whole.width - 28.0 * F64(across - 1)) / F64(across)
      expect boxes.all(box => (box.width - share).abs() < 0.1)
    }
  }
}

test "Columns in a Row or a Bar are still side by side" {
  tab = open_with(group(each(Kind.row, Kind.bar), [columns(2, :card)]))
  tab.resize(1440, 900)
  [left, right] = tab.bounding_boxes(css(".canvas .s-card")) else panic("there are two")
  expect left.y == right.y
}
