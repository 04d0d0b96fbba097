import ./helpers { own }

const page: List<Block> = [
  own("band", 0, :band), own("card", 1, :card), own("name", 2, :heading), own("end", 0, :bar),
]

const card = Span { start: 1, end: 3 }

expect landing(page, none, :button) == Gap { at: 4, depth: 0 }
expect landing(page, card, :button) == Gap { at: 3, depth: 2 }
expect landing(page, card, :card) == Gap { at: 3, depth: 1 }
expect landing(page, card, :hero) == Gap { at: 3, depth: 0 }
