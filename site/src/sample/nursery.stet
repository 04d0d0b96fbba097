// The sample site: twenty pages for a plant shop, with nested masters and a few lookalikes.
import ../copies
import ../library { Master }
import ../matching
import ../starters { Part, text }
import ../website { Site, slug }
import ./parts {
  Plant, banner, blush, butter, button, cream, feature, footer, intro, sage, shelf_of, sky,
  testimonial, tip,
}

const plants: List<Plant> = [
  Plant {
    name: "Boston fern",
    emoji: "🌿",
    tint: sage,
    price: 18,
    blurb: "Happiest in a steamy bathroom.",
  },
  Plant {
    name: "Desert cactus",
    emoji: "🌵",
    tint: butter,
    price: 12,
    blurb: "Thrives on sunshine and neglect.",
  },
  Plant {
    name: "Moth orchid",
    emoji: "🌸",
    tint: blush,
    price: 26,
    blurb: "Flowers for months at a time.",
  },
  Plant {
    name: "Parlor palm",
    emoji: "🌴",
    tint: sky,
    price: 32,
    blurb: "Cheers up the dimmest corner.",
  },
  Plant {
    name: "Rubber plant",
    emoji: "🪴",
    tint: blush,
    price: 18,
    blurb: "Glossy, tall and hard to upset.",
  },
  Plant {
    name: "Lemon tree",
    emoji: "🍋",
    tint: sage,
    price: 45,
    blurb: "Blossom in May, fruit by winter.",
  },
]

const tulips = Plant {
  name: "Tulip bulbs",
  emoji: "🌷",
  tint: blush,
  price: 6,
  blurb: "A dozen, in mixed colors.",
}

const sunflowers = Plant {
  name: "Sunflower kit",
  emoji: "🌻",
  tint: sky,
  price: 8,
  blurb: "Seeds, pot and a tape measure.",
}

pub fn site() -> Site {
  var made = Site { name: "Fern & Field" }
  add_masters(edit made)
  add_shop_pages(edit made)
  add_guides(edit made)
  add_notices(edit made)
  add_handmade_pages(edit made)
  made
}

fn add_masters(edit made: Site) {
  add_master(edit made, "Button", button("Take a look", "shop.html"))
  add_master(edit made, "Logo", parts.logo())
  add_master(edit made, "Header", parts.header())
  add_master(edit made, "Newsletter", parts.newsletter())
  add_master(edit made, "Footer", footer())
  add_master(edit made, "Offer banner", banner())
  add_master(edit made, "Plant card", card(plants[0]))
  add_master(edit made, "Bestsellers", bestsellers())
  add_master(edit made, "Testimonial", praise())
}

fn card(plant: Plant) -> Part { parts.plant_card(plant, "{slug(plant.name)}.html") }

fn bestsellers(heading: Str = "Our bestsellers") -> Part {
  shelf_of(heading, plants[..3].map(card))
}

fn praise() -> Part {
  testimonial("The first plant I haven’t killed.", "Priya, a customer since 2021")
}

fn add_shop_pages(edit made: Site) {
  welcome = intro(
    "Plants that want to live with you",
    "Grown slowly under glass, and matched to the light you really have.",
    sage,
  )
  add_page(edit made, "Home", [welcome, bestsellers(), banner(), praise()])
  add_page(edit made, "Shop", [
    banner(),
    bestsellers("Easy to love"),
    shelf_of("Big characters", plants[3..].map(card)),
  ])
  for plant in plants {
    details = feature(plant.emoji, plant.tint, [
      text(:caption, "In stock"),
      text(:title, plant.name),
      text(:paragraph, "{plant.blurb} It comes in a clay pot, with a card on how to care for it."),
      button("Order for ${plant.price}", "mailto:orders@example.com"),
    ])

    add_page(edit made, plant.name, [details, banner(), bestsellers("You may also like")])
  }
}

fn add_guides(edit made: Site) {
  basics = shelf_of("Three habits", [
    tip("💧", "Weekly", "Check before you water", "If the top inch is damp, walk away."),
    tip("🌞", "Monthly", "Turn the pot", "A quarter turn keeps it growing straight."),
    tip("🧤", "Yearly", "Go up one size", "Repot in spring, when roots show."),
  ])

  add_page(edit made, "Plant care", [
    intro("Keep it alive", "Most plants ask for less than you think.", sky),
    basics,
    praise(),
  ])

  classes = shelf_of("Coming up", [
    tip("🌱", "Saturdays", "Taking cuttings", "Go home with five new plants."),
    tip("💐", "Sundays", "Tying a bouquet", "Pick your own from the cutting beds."),
  ])

  review = testimonial("The best two hours of my month.", "Tom, who now has forty cuttings")
  add_page(edit made, "Workshops", [
    intro("Get your hands dirty", "Small classes in the potting shed.", blush),
    classes,
    review,
  ])
}

fn add_notices(edit made: Site) {
  for (title, emoji, words) in [
    (
      "Our story",
      "🏡",
      "We began with one cold frame and a wheelbarrow. We still have the wheelbarrow.",
    ),
    (
      "Visit us",
      "🚲",
      "Follow the towpath to the old glasshouses. There’s coffee, and dogs are welcome.",
    ),
    ("Delivery", "📦", "Plants travel upright in paper, and reach you within three days."),
    ("Gift cards", "🎁", "For the friend whose windowsill still has a gap. They never expire."),
    ("For offices", "🏢", "We choose, deliver and water, so that nobody has to pretend they will."),
    ("Jobs", "🥾", "We’re looking for a grower who likes early mornings."),
    ("Contact", "💌", "Send us a photo of a sad leaf, and we’ll tell you what it wants."),
  ] {
    details = [
      text(:title, title),
      text(:paragraph, words),
      button("Write to us", "mailto:hello@example.com"),
    ]
    add_page(edit made, title, [feature(emoji, cream, details), banner()])
  }
}

// These were put together in a hurry, by someone who didn't know that the masters existed.
fn add_handmade_pages(edit made: Site) {
  top = linked(edit made, parts.header())
  bottom = linked(edit made, footer())

  bargains = [tulips, sunflowers].map(plant => parts.plant_card(plant, "shop.html"))
  sale = banner("A third off all bulbs", fill: blush) + shelf_of("Spring sale", bargains)
  add_as_built(edit made, "Spring sale", top + sale + bottom)

  open_day = intro("Open day", "Every glasshouse is unlocked on the first Saturday in June.", sky)
  add_as_built(edit made, "Open day", top + open_day + banner() + bottom)

  press = intro("In the press", "Kind words from people with deadlines.", butter)
  add_as_built(edit made, "Press", top + press + footer(year: 2024))
}

fn add_master(edit made: Site, name: Str, outline: Part) {
  master = Master { id: made.next_number(), name, blocks: linked(edit made, outline) }
  made.library = made.library.including(master) else panic("nothing holds a new master")
}

fn add_page(edit made: Site, title: Str, sections: [Part]) {
  whole = linked(edit made, parts.header() + sections.flatten() + footer())
  add_as_built(edit made, title, whole)
}

fn add_as_built(edit made: Site, title: Str, outline: Part) {
  id = made.add_page(title)
  numbered = made.renumber(outline)
  made.set_blocks(:page(id), numbered)
}

// Makes a copy of whatever looks like one of the masters so far.
fn linked(edit made: Site, take outline: Part) -> Part {
  shelf = made.library.shelf()
  for found in reverse matching.matches_in(outline, made.library.masters, shelf) {
    master = made.library.find(found.master) else panic("a match has a master")
    outline = copies.adopt(outline, found.span, master, "", shelf) else panic("a match fits")
  }

  made.renumber(outline)
}
