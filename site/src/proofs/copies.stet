part of copies

proof fn splice_keeps_sights(outline: [Block], span: Span, replacement: [Block], shelf: Shelf) {
  require span.end <= outline.size
  require sights(replacement, shelf) == sights(outline[span.start..span.end], shelf)

  claim sights(outline[..span.start] + replacement + outline[span.end..], shelf)
    == sights(outline, shelf)

  (before, middle, after) =
    (outline[..span.start], outline[span.start..span.end], outline[span.end..])
  prove identical(outline, before + middle + after)
  sights_of_three(before, middle, after, shelf)
  sights_of_three(before, replacement, after, shelf)
}

proof fn sights_of_three(a: [Block], b: [Block], c: [Block], shelf: Shelf) {
  claim sights(a + b + c, shelf) == sights(a, shelf) + sights(b, shelf) + sights(c, shelf)

  flat_map_join(a, b, block => block_sights(block, shelf))
  flat_map_join(a + b, c, block => block_sights(block, shelf))
}
