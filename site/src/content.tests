const red = Paint.rgb(200, 0, 0)
const hello = Content { kind: :heading, words: "Hello", ink: red }

test "only the fields that differ become overrides" {
  patch = Patch.between(hello, Content { ..hello, words: "Goodbye", fill: red })
  expect patch == Patch { words: "Goodbye", fill: red }
  expect patch.fields() == [:words, :fill]
}

test "no words and no color are overrides like any other" {
  blank = Content { kind: :heading }
  expect Patch.between(hello, blank).fields() == [:words, :ink]
  expect Patch { words: "", ink: Paint.auto }.apply(hello) == blank
}

test "resetting one field leaves the others" (patch: Patch, field: Field) {
  expect patch.without(field).fields() == patch.fields().filter(other => other != field)
}

test "text is readable on a background, unless its color was chosen" {
  expect Content { kind: :band }.text_color() is none
  expect Content { kind: :band, fill: :rgb(0, 0, 80) }.text_color() == colors.parse("#fff")
  expect Content { kind: :band, fill: :rgb(255, 240, 0) }.text_color() == colors.parse("#1d2621")
  expect Content { kind: :band, fill: red, ink: red }.text_color() == red.color()
}
