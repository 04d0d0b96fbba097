// What to call blocks when someone has to choose among them.
import unicode
import ./blocks { Body, Id, Piece }
import ./content { Content }
import ./library { Library }

pub fn describe(block: Content) -> Text {
  if block.words.is_blank() { block.kind.label } else { "{block.kind.label} “{block.words}”" }
}

// An addition by its kind and its words, or the words of the blocks that it holds.
pub fn describe_addition(bodies: [Body], masters: Library) -> Text {
  name = match bodies.first() else panic("an addition has a block") {
    :own(content) => describe(content)
    :instance(instance) => "Copy of {masters.name_of(instance.master)}"
  }

  var inside = List<Text>()
  for body in bodies[1..] {
    match body {
      :own(content) => if not content.words.is_blank() { inside.push("“{content.words}”") }
      :instance(instance) => inside.push("a copy of {masters.name_of(instance.master)}")
    }
  }

  if inside.is_empty() { name } else { "{name} with {inside.join(", ")}" }
}

// Pieces that read alike are numbered in reading order, as in "2nd Button “Buy”".
pub fn tell_apart(pieces: [Piece]) -> Map<Id, Text> {
  var alike = Map<Text, List<Piece>>()
  for piece in pieces { alike.get_or_insert(reading(piece.content), []).push(piece) }

  var labels = Map<Id, Text>()
  for _, group in alike {
    for at, piece in group {
      label = describe(piece.content)
      labels[piece.id] = if group.size == 1 { label } else { "{ordinal(at + 1)} {label}" }
    }
  }

  labels
}

// A browser shows any run of spaces and line breaks as one space.
fn reading(block: Content) -> Text {
  words = unicode.name_key(block.words).words().list().join(" ")
  describe(Content { kind: block.kind, words })
}

fn ordinal(number: Int) -> Text {
  suffix = match number % 10 {
    _ if 11 <= number % 100 <= 13 => "th"
    1 => "st"
    2 => "nd"
    3 => "rd"
    else => "th"
  }

  "{number}{suffix}"
}
