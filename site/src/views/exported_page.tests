// A downloaded page is read back by an HTML tokenizer, and compared with the editor's canvas.
import html
import test_tabs { css }
import html/css_syntax
import html/specificity
import ../content { Content, Kind, Paint, Patch }
import ../exporting
import ../helpers { any_stamp, restyle }
import ../outlines { Span }
import ../starters { Part, lone }
import ../website { Place, Site }
import ./steps { exported, open_page, open_saved, pick }

// Neither color, each alone, and both. A background alone gets light or dark text to suit it.
const inks_and_fills: List<(Paint, Paint)> = [
  (:auto, :auto),
  (:rgb(0, 10, 200), :auto),
  (:auto, :rgb(0, 0, 80)),
  (:auto, :rgb(250, 229, 166)),
  (:rgb(0, 0, 80), :rgb(0, 10, 200)),
]

const addresses: List<Text> = [
  "",
  "shop.html",
  "https://example.com/?a=1&b=\"2\"",
  " mailto:a@example.com ",
  "#top",
]

fn variations(kind: Kind) -> Part {
  var outline = Part()
  for at, (ink, fill) in inks_and_fills {
    words = if kind.has_words() { "<{kind.label}> &amp; “{at}” 🌿" } else { "" }
    link = if kind.can_link() { addresses[at] } else { "" }
    outline += lone(Content { kind, words, ink, fill, link })
    if kind.holds_blocks() { outline += outlines.at_depth(starters.starter(:stack), 1) }
  }

  outline
}

// One page with every variation of every kind. They're all in a nested copy, which overrides one.
fn sampler() -> Site {
  var site = Site {}
  page = Place.page(site.add_page("Sampler"))
  outline = site.renumber(Kind.all.flat_map(kind => variations(kind)))
  site.set_blocks(page, outline)
  _ = site.make_master(page, Span { start: 0, end: outline.size }, "Inner", any_stamp)
  _ = site.make_master(page, Span { start: 0, end: 1 }, "Outer", any_stamp)

  quote = outline.first_where(block => block.body is :own(shown) and shown.kind == :quote)
    else panic("it has every kind")
  change = Patch { words: "Mine", ink: :rgb(1, 2, 3), fill: :rgb(4, 5, 6), link: "mine.html" }
  restyle(edit site, page, quote.id, change)
  site
}

// `path` is a selector for the block's position, and `style` has its colors as a browser writes
// them.
data Exported { path: Text, tag: Text, class: Text, style: Text, words: Text = "", link: Text = "" }

fn read_blocks(file: Str) -> List<Exported> {
  rules = read_rules(file)
  body = file.cut_text(`<main class="s-page">`).1?.cut_text("</main>").0 else ""
  var found = List<Exported>(), open = List<(Text, Size?)>(), counts: List<Int> = [0]
  for token in html.tokens(body) {
    holder = open.filter_map(it => it.1).last()
    match token {
      :start(tag) if tag.get("class") is some(classes) => {
        counts[counts.size - 1] += 1
        found.push(Exported {
          path: counts.map(count => " > :nth-child({count})").join(""),
          tag: tag.name,
          class: classes.cut(' ').0,
          style: classes.words().list()[1..].map(class => read_color(rules, class)).join(" "),
          link: tag.get("href") else "",
        })

        if html.is_void(tag.name) { continue }
        open.push((tag.name, found.size - 1))
        counts.push(0)
      }
      :start(tag) => {
        expect tag.name == "a"
        found[holder else panic("a link is in a block")].link = tag.get("href") else ""
        open.push((tag.name, none))
      }
      :end(name) => {
        (opened, block) = open.pop() else panic("</{name}> closes nothing")
        expect opened == name
        if block is not none { _ = counts.pop() }
      }
      :text(words) if not words.is_blank() =>
        found[holder else panic("words are in a block")].words += words
      else => {}
    }
  }

  expect open.is_empty()
  found
}

// The selectors and declarations of the file's style sheet, in order.
fn read_rules(file: Str) -> List<(Text, Text)> {
  sheet = css_syntax.strip_comments(file.cut_text("<style>").1?.cut_text("</style>").0 else "")
  var rules = List<(Text, Text)>()
  for rule in sheet.split('}') {
    (selector, some(declarations)) = rule.cut('{') else continue
    rules.push((selector.trim(), declarations.trim()))
  }

  rules
}

fn read_color(rules: [(Text, Text)], class: Str) -> Text {
  (_, declaration) = rules.last_where(rule => rule.0 == ".{class}") else return "no rule"
  (property, some(value)) = declaration.cut_text(": ") else return "no value"
  :rgb(red, green, blue) = Paint.read(value.cut(';').0) else return "no color"
  "{property}: rgb({red}, {green}, {blue});"
}

test "an exported page has the canvas's blocks, nesting, words, colors and links" with test_tabs {
  set_time_limit(120s)
  tab = open_saved(sampler(), "Sampler")
  found = read_blocks(exported(tab, "Sampler index.html"))

  expect Set.of(found.map(block => block.class)).size == Kind.all.size
  expect tab.count(css(".canvas .s-page *")) == found.size
  for block in found {
    drawn = css(".canvas .s-page{block.path}.{block.class}")
    expect (tab.attribute(drawn, "style") else "") == block.style
    if not found.any(other => other.path.starts_with("{block.path} >")) {
      expect tab.texts(drawn) == [block.words]
    } else {
      expect block.words == ""
    }

    // The canvas doesn't follow links, so the editor shows them in the inspector.
    if block.words != "" { tab.click(drawn) }
    has_link = block.words != "" and tab.count(css("input[aria-label=Link]")) == 1
    expect block.link == if has_link { tab.value("Link").trim() } else { "" }
  }
}

test "a link is exported as it was typed and leads somewhere, or else the inspector warns of it"
    with test_tabs {
  set_time_limit(120s)
  tab = open_page("Jobs")
  pick(tab, "title", "Jobs")
  start = each("", "/", "//", "https://", "mailto:", "tel:", "ftp://", "javascript:")
  for rest in ["a.test", "me@a.test", "a.test:80", "a\\b"] {
    link = "{start}{rest}"
    tab.type("Link", link)
    tab.press("tab")
    is_warned = tab.has_text(css(".fields"), "will lead nowhere")

    file = exported(tab, "Jobs jobs.html")
    title = read_blocks(file).first_where(block => block.class == "s-title")

    // With no scheme, these are exported as typed, but name no page.
    is_missing_file = start is "" | "/" and title?.link == link
    expect (title?.link == link) == (is_missing_file or not is_warned)
    expect is_warned or not is_missing_file
  }
}

table tag_for(kind: Kind) -> Str {
  :band or :hero         => "section"
  :bar or :columns or :row or :stack or :card or :button or :picture => "div"
  :title                 => "h1"
  :heading               => "h2"
  :subheading            => "h3"
  :paragraph or :caption => "p"
  :quote                 => "blockquote"
  :divider               => "hr"
}

fn sampler_file() -> Text { exporting.page_html(sampler(), sampler().pages[0]) }

test "each kind of block is exported as the element that means it" {
  for block in read_blocks(sampler_file()) {
    kind = Kind.from_name(block.class[2..]) else panic("{block.class} isn't a kind")
    expect block.tag == if kind == :button and block.link != "" { "a" } else { tag_for(kind) }
  }
}

// On the canvas a chosen color is an inline style, which always wins. In an export it's a class.
test "no rule of the style sheet outranks a chosen color" {
  rules = read_rules(sampler_file())
    .filter(rule => rule.1.contains("color") or rule.1.contains("background"))
  first_chosen =
    rules.find_where(rule => not rule.0.starts_with(".s-")) else panic("some are chosen")
  expect rules[first_chosen..].all(
    rule => rule.0.starts_with(".ink-") or rule.0.starts_with(".fill-")
  )
  for (selector, declarations) in rules {
    expect specificity.of(selector) == specificity.of(".one") and not declarations.contains("!")
  }
}
