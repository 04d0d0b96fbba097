// Finished pages as plain HTML files, each with its styles inside it and no trace of the masters.
import colors { Color }
import markup
import ./blocks { Piece, render }
import ./content { Content }
import ./nesting { Node }
import ./visibility
import ./website { Site, WebPage }

const block_styles: Str = embed "../styles/blocks.css"

pub fn page_html(site: Site, page: WebPage) -> Text {
  pieces = visibility.shown(render(page.blocks, site.library.shelf()))
  title: Html = "<title>{page.title} · {site.name}</title>"
  """
    <!doctype html>
    <html>
    <head>
    <meta charset="utf-8">
    <meta name="viewport" content="width=device-width, initial-scale=1">
    {title.text()}
    <style>
    body \{ margin: 0; }
    {block_styles}
    {color_rules(pieces)}
    </style>
    </head>
    <body>
    <main class="s-page">{elements(nesting.nest(pieces), 1).text()}
    </main>
    </body>
    </html>

    """
}

// Each color has a class, which is named after its code.
fn color_rules(pieces: [Piece]) -> Text {
  var rules = Set<Text>()
  for piece in pieces {
    if piece.content.text_color() is some(ink) { rules.add(".ink-{code(ink)} \{ color: {ink}; }") }
    if piece.content.fill.color() is some(fill) {
      rules.add(".fill-{code(fill)} \{ background-color: {fill}; }")
    }
  }

  rules.keys().join("\n")
}

fn code(color: Color) -> Text { Int(color.rgba >> 8).hex(6) }

fn classes_of(shown: Content) -> Text {
  var classes = "s-{shown.kind.name}"
  if shown.text_color() is some(ink) { classes.add(" ink-{code(ink)}") }
  if shown.fill.color() is some(fill) { classes.add(" fill-{code(fill)}") }
  classes
}

fn elements(nodes: [Node], depth: Int) -> Html {
  var lines = List<Html>()
  for node in nodes { lines.push("\n{"  ".repeat(depth)}{element(node, depth)}") }
  "{lines}"
}

fn element(node: Node, depth: Int) -> Html {
  (words, link, classes) = (node.content.words, node.content.link.trim(), classes_of(node.content))
  linked: Html = if link == "" { "{words}" } else { "<a href=\"{link}\">{words}</a>" }
  inside: Html = "{elements(node.children, depth + 1)}\n{"  ".repeat(depth)}"

  match node.content.kind {
    :band | :hero => "<section class=\"{classes}\">{inside}</section>"
    :bar | :columns | :row | :stack | :card => "<div class=\"{classes}\">{inside}</div>"
    :title => "<h1 class=\"{classes}\">{linked}</h1>"
    :heading => "<h2 class=\"{classes}\">{linked}</h2>"
    :subheading => "<h3 class=\"{classes}\">{linked}</h3>"
    :paragraph | :caption => "<p class=\"{classes}\">{linked}</p>"
    :quote => "<blockquote class=\"{classes}\">{linked}</blockquote>"
    :button if link != "" => "<a class=\"{classes}\" href=\"{link}\">{words}</a>"
    :button | :picture => "<div class=\"{classes}\">{words}</div>"
    :divider => "<hr class=\"{classes}\">"
  }
}
