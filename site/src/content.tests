const red = Paint.rgb(200, 0, 0)
const hello = Content { kind: :heading, words: "Hello", ink: red }

test "only the fields that differ become overrides" {
  patch = Patch.between(hello, Content { ..hello, words: "Goodbye", fill: red })
  expect patch == Patch { words: "Goodbye", fill: red }
  expect patch.fields() == [:words, :fill]
}

test "no words and no color are overrides like any other" {
  blank = Content { kind: :heading }
  expect Patch.between(hello, blank).fields() == [:words, :ink]
  expect Patch { words: "", ink: Paint.auto }.apply(hello) == blank
}

test "resetting one field leaves the others" (patch: Patch, field: Field) {
  expect patch.without(field).fields() == patch.fields().filter(other => other != field)
}
