// The sections of the sample site, as someone would build them by hand.
import ../content { Content, Paint }
import ../starters { Part, group, lone, picture, text }

pub const forest = Paint.rgb(31, 61, 47)
pub const clay = Paint.rgb(184, 80, 46)
pub const white = Paint.rgb(255, 255, 255)
pub const cream = Paint.rgb(248, 243, 232)
pub const sage = Paint.rgb(220, 233, 212)
pub const butter = Paint.rgb(250, 229, 166)
pub const blush = Paint.rgb(248, 220, 208)
pub const sky = Paint.rgb(214, 230, 240)

pub fn button(words: Str, link: Str) -> Part {
  lone(Content { kind: :button, words, link, ink: white, fill: clay })
}

pub fn logo() -> Part { text(:subheading, "🌿 Fern & Field", link: "index.html") }

pub fn header() -> Part {
  links = group(:row, [
    text(:paragraph, "Care", link: "plant-care.html"),
    text(:paragraph, "Workshops", link: "workshops.html"),
    text(:paragraph, "Visit", link: "visit-us.html"),
    button("Shop", "shop.html"),
  ])

  group(:bar, [logo(), links])
}

pub fn newsletter() -> Part {
  group(:stack, [
    text(:subheading, "Letters from the greenhouse"),
    text(:paragraph, "One short note a month on what to water, pot and prune."),
    button("Subscribe", "mailto:letters@example.com"),
  ])
}

pub fn footer(year: Int = 2027) -> Part {
  address = text(:paragraph, "14 Glasshouse Lane. Open Tuesday to Sunday, 9 to 5.")
  about = group(:stack, [logo(), address, text(:caption, "© {year} Fern & Field")])
  group(:band, [group(:columns, [about, newsletter()])], fill: forest)
}

pub fn banner(offer: Str = "Free delivery on orders over $40", fill: Paint = butter) -> Part {
  words = group(:stack, [text(:caption, "This month"), text(:subheading, offer)])
  group(:bar, [words, button("See the details", "delivery.html")], fill: fill)
}

pub data Plant { name: Text, emoji: Text, tint: Paint, price: Int, blurb: Text }

pub fn plant_card(plant: Plant, link: Str) -> Part {
  group(:card, [
    picture(plant.emoji, plant.tint),
    text(:subheading, plant.name),
    text(:paragraph, plant.blurb),
    text(:caption, "From ${plant.price}"),
    button("Take a look", link),
  ])
}

pub fn testimonial(words: Str, author: Str) -> Part {
  group(
    :hero,
    [text(:caption, "★★★★★"), text(:quote, words), text(:paragraph, author)],
    fill: cream,
  )
}

pub fn intro(title: Str, lead: Str, fill: Paint) -> Part {
  group(:hero, [text(:title, title), text(:paragraph, lead)], fill: fill)
}

pub fn shelf_of(heading: Str, cards: [Part]) -> Part {
  group(:band, [text(:heading, heading), group(:columns, cards)])
}

// No master has this shape, so making one of any tip turns up the others as lookalikes.
pub fn tip(emoji: Str, label: Str, title: Str, words: Str) -> Part {
  group(:card, [
    picture(emoji, cream),
    text(:caption, label),
    text(:subheading, title),
    text(:paragraph, words),
  ])
}

pub fn feature(emoji: Str, fill: Paint, details: [Part]) -> Part {
  group(:band, [group(:columns, [picture(emoji, fill), group(:stack, details)])])
}
