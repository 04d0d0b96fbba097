import json
import ./helpers { copy_of, own }

fn holding(id: Int, inner: [Int]) -> Master {
  var outline: List<Block> = [own("text", 0, :paragraph, "master {id}")]
  for at, used in inner { outline.push(copy_of("copy {at}", 0, used)) }
  Master { id, name: "M{id}", blocks: outline }
}

// Master 3 holds 2, which holds 1.
fn nested() -> Library {
  Library.of([holding(3, [2]), holding(1, []), holding(2, [1])]) else panic("there's no loop")
}

test "nested masters are rendered from the inside out" {
  expect pieces_of(nested().shelf(), 3).map(piece => piece.content.words)
    == ["master 3", "master 2", "master 1"]
}

test "a master can't hold itself, or one that holds it" {
  expect nested().including(holding(1, [each(1, 2, 3)])) is none
  expect nested().including(holding(3, [1, 2, 1])) is not none
}

test "a route explains how one master contains another" {
  expect nested().route(3, 1) is some([3, 2, 1])
  expect nested().route(1, 1) is some([1])
  expect nested().route(1, 3) is none
}

test "a master that another holds can't be removed" {
  expect nested().without(2) is none
  expect nested().without(3)?.masters.size == 2
}

test "a saved library with a loop in it can't be read" {
  saved = json.encode(nested())
  expect json.try_decode<Library>(saved) == nested()
  expect json.try_decode<Library>(saved.replace(`"master":1`, `"master":3`)) is none
}

type Few = Int where 0 <= it < 5

test "a copy is refused just when it would close a loop" (placings: List<(Few, Few)>) {
  var library = Library.of(List.filled_by(5, id => holding(id, []))) else panic("there's no loop")
  var reaches = Set.of(List.filled_by(5, id => (Int(id), Int(id))))
  for (outer, inner) in placings {
    var master = copy (library.find(outer) else panic("no master is removed"))
    master.blocks.push(copy_of("copy {master.blocks.size}", 0, inner))
    is_loop = reaches.has((inner, outer))
    expect (library.route(inner, outer) is not none) == is_loop
    expect (library.including(master) is none) == is_loop
    library = library.including(master) else continue
    for above in 0..5 {
      for below in 0..5 {
        if reaches.has((above, outer)) and reaches.has((inner, below)) {
          reaches.add((above, below))
        }
      }
    }
  }
}
