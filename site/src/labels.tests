import ./content { Kind }

fn labels_of(contents: [(Kind, Text)]) -> List<Text> {
  var pieces = List<Piece>()
  for at, (kind, words) in contents {
    pieces.push(Piece { id: "{at}", depth: 0, content: Content { kind, words } })
  }

  labels = tell_apart(pieces)
  pieces.map(piece => labels[piece.id])
}

test "only blocks that read alike are numbered" {
  expect labels_of([(:button, "Buy it"), (:row, ""), (:quote, "Buy it"), (:button, "Buy\nit ")])
    == ["1st Button “Buy it”", "Row", "Quote “Buy it”", "2nd Button “Buy\nit ”"]
  expect [1, 2, 3, 4, 11, 12, 13, 21, 112].map(ordinal).join(" ")
    == "1st 2nd 3rd 4th 11th 12th 13th 21st 112th"
}

test "no two labels read alike" (choices: List<(Bool, u8)>) {
  phrases: List<Text> = ["", " ", "a b", "a  b", "a\nb", "1st", "é", "e\u{301}"]
  labels = labels_of(
    choices.map(
      ((is_title, at)) => (if is_title { Kind.title } else { :quote }, phrases[at % phrases.size])
    )
  )

  shown = labels.map(label => label.words().list().join(" ").replace("e\u{301}", "é"))
  expect Set.of(shown).size == choices.size
}
