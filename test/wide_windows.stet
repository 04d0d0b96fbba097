// Lays out exported pages in Chromium, in windows that are wider than the editor's canvas gets.
import exec
import io
import json { Json }
import ../site/src/blocks { Block }
import ../site/src/content { Content, Kind }
import ../site/src/exporting
import ../site/src/outlines
import ../site/src/sample/nursery
import ../site/src/starters { Part, group, starter }
import ../site/src/website { Site, WebPage }

const windows: List<Int> = [1200, 1201, 1440, 1920, 2560, 3840]

// `x` is measured from the middle of the window.
data Box is Json { kind: Text, is_outermost: Bool, x: F64, y: F64, width: F64, height: F64 }
data Mismatch { what: Text }

const measurer = """
  frame.onload = () => \{
    boxes.textContent = JSON.stringify(windows.map(window => \{
      frame.width = window
      frame.getBoundingClientRect()
      return [...frame.contentDocument.querySelectorAll("main [class]")].map(block => \{
        const \{ x, y, width, height } = block.getBoundingClientRect()
        const kind = block.classList[0].slice(2), is_outermost = block.matches("main > *")
        return \{ kind, is_outermost, x: x - window / 2, y, width, height }
      })
    }))
  }
  frame.srcdoc = page
  """

// The boxes of the page's blocks, in each of the windows.
fn lay_out(site: Site, page: WebPage) -> List<List<Box>> {
  html = json.quote(exporting.page_html(site, page)).replace("</", `<\/`)
  harness = """
    <meta charset="utf-8"><pre id="boxes"></pre><iframe id="frame" scrolling="no"></iframe>
    <script>const page = {html}, windows = {json.encode(windows)}
    {measurer}</script>
    """

  dumped = io.with_temp_folder(folder => {
    io.save("{folder}/harness.html", harness)
    exec.output(
      "chromium --headless --no-sandbox --user-data-dir=profile --dump-dom harness.html",
      options: exec.Start { folder },
      timeout: 60s,
    )
  })

  json.decode<List<List<Box>>>(dumped.cut_text(`<pre id="boxes">`).1?.cut('<').0 else "")
}

// A page of the sample, with the section that's `at` among its outermost blocks wrapped or not.
fn check_sample(title: Str, at: Size, wrapper: Kind?, kind: Kind, count: Int, width: F64) {
  site = nursery.site()
  var page = copy site.pages.first_where(it => it.title == title) else panic("it has that page")
  if wrapper is some(around) {
    section = page.blocks.filter(block => block.depth == 0)[at]
    start = outlines.position(page.blocks, section.id) else panic("it's on the page")
    block = Block { id: "wrapper", body: :own(Content { kind: around }) }
    page.blocks = outlines.wrap(page.blocks, outlines.span_of(page.blocks, start), block)
  }

  for number, boxes in lay_out(site, page) {
    all = boxes.filter(box => box.kind == kind.name)
    last = all[all.size - count..]
    if last.any(box => box.y != last[0].y or (box.width - width).abs() > 2.0) {
      fail Mismatch { what: "{title} at {windows[number]} has {json.encode(last)}" }
    }
  }
}

// Every kind of block, by itself and in every nesting of layout blocks up to `depth`.
fn nestings(depth: Int) -> List<Part> {
  alone = Kind.all.map(kind => starter(kind))
  if depth == 0 { return alone }
  inner = nestings(depth - 1)
  alone
    + Kind.all
      .filter(kind => kind.holds_blocks())
      .flat_map(kind => inner.map(part => group(kind, [part, starter(:card)])))
}

// In any wider window, each block is where it is at 1200, and as large. An outermost section
// fills the window.
fn check_unchanged(outline: Part) {
  var site = Site {}
  page = WebPage { id: 0, title: "Nested", file: "index.html", blocks: site.renumber(outline) }
  layouts = lay_out(site, page)
  for number, window in windows {
    if layouts[number].size != outline.size { fail Mismatch { what: "Some blocks are missing" } }
    for at, box in layouts[number] {
      was = layouts[0][at]
      grows = was.is_outermost and was.kind is "band" | "hero" | "bar"
      wanted = if grows { Box { ..was, x: F64(window) / -2.0, width: F64(window) } } else { was }
      gaps = [
        box.x - wanted.x,
        box.y - wanted.y,
        box.width - wanted.width,
        box.height - wanted.height,
      ]
      if gaps.any(gap => gap.abs() > 0.1) {
        fail Mismatch { what: "At {window}, {json.encode(box)} should be {json.encode(wanted)}" }
      }
    }
  }
}

fn check_all() {
  check_unchanged(nestings(2).flatten())
  check_sample("Plant care", 2, :stack, :card, 3, 301.0)
  check_sample("Plant care", 2, :band, :card, 3, 301.0)
  check_sample("Plant care", 2, none, :card, 3, 341.0)
  check_sample("Jobs", 3, :stack, :columns, 1, 960.0)
}

fn main() -> u8 {
  check_all() catch e {
    match e {
      Mismatch(found) => Console.print(found.what)
      else => Console.print("Chromium couldn't lay out the page: {e}")
    }

    return 1
  }

  0
}
