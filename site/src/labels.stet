// What to call blocks when someone has to choose among them.
import unicode
import ./blocks { Gist, Id, Piece }
import ./content { Content }
import ./library { Library }

pub fn describe(block: Content) -> Text {
  if block.words.is_blank() { block.kind.label } else { "{block.kind.label} “{block.words}”" }
}

// An addition by its kind and its words, or the words of the blocks that it holds.
pub fn describe_addition(gists: [Gist], masters: Library) -> Text {
  name = match gists.first() else panic("an addition has a block") {
    :own(content) => describe(content)
    :instance(master) => "Copy of {masters.name_of(master)}"
  }

  var inside = List<Text>()
  for gist in gists[1..] {
    match gist {
      :own(content) => if not content.words.is_blank() { inside.push("“{content.words}”") }
      :instance(master) => inside.push("a copy of {masters.name_of(master)}")
    }
  }

  if inside.is_empty() { name } else { "{name} with {inside.join(", ")}" }
}

// Pieces that read alike are numbered in reading order, as in "2nd Button “Buy”".
pub fn tell_apart(pieces: [Piece]) -> Map<Id, Text> {
  var alike = Map<Text, List<Piece>>()
  for piece in pieces { alike.get_or_insert(reading(piece.content), []).push(piece) }

  var labels = Map<Id, Text>()
  for _, group in alike {
    for at, piece in group {
      label = describe(piece.content)
      labels[piece.id] = if group.size == 1 { label } else { "{ordinal(at + 1)} {label}" }
    }
  }

  labels
}

// A browser shows any run of spaces and line breaks as one space.
fn reading(block: Content) -> Text {
  words = unicode.name_key(block.words).words().list().join(" ")
  describe(Content { kind: block.kind, words })
}

fn ordinal(number: Int) -> Text {
  suffix = match number % 10 {
    _ if 11 <= number % 100 <= 13 => "th"
    1 => "st"
    2 => "nd"
    3 => "rd"
    else => "th"
  }

  "{number}{suffix}"
}
