import ./helpers { letters_from }

// Returns which passages are repeated. Each text comes with its sender.
fn repeated_in(written: [(Str, Str)], wanted: [Passage]) -> Set<Passage> {
  (letters, lines) = letters_from(written)
  repeated(wanted, letters, copies.by_text(letters, lines), lines)
}

fn is_top_repeated(first: (Str, Str), second: (Str, Str)) -> Bool {
  top = Passage { letter: 0, start: 0, end: 2 }
  repeated_in([first, second], [top]).has(top)
}

test "a passage is found among other lines, however it's wrapped" {
  other = each("", "Two\n") + each("Take care", "*TAKE*\nca\nre") + each("", "\nThree")
  expect is_top_repeated(("ann", "Take\ncare\nOne"), ("ann", other))
}

test "part of a line, a copy, or another sender's text is no repetition" {
  text = "Take\ncare\nTake care"
  expect not is_top_repeated(("ann", text), ("ann", each("Take care now", "Do take care", text)))
  (first, second) = each(("ann", "bob"), ("", ""))
  expect not is_top_repeated((first, text), (second, "Take care"))
}

test "two texts with the same hash aren't a repetition" {
  // Thue-Morse words and their mirrors collide under any such hash.
  var one = "a", other = "b"
  for _ in 0..11 { (one, other) = (one + other, other + one) }
  expect running_digests([0], [Line(one)]) == running_digests([0], [Line(other)])
  expect not is_top_repeated(("ann", "x\n{one}"), ("ann", "x\n{other}"))
}

table Piece | text: Str | key: Str {
  a         | "a"       | "a"
  b         | "B"       | "b"
  both      | "a b"     | "ab"
  stars     | "**"      | ""
}

fn plain_key(pieces: [Piece]) -> Text { pieces.map(piece => piece.key).join("") }

test "the search finds just what comparing every two passages does" (
  drawn: List<(Bool, Piece, Piece?, Piece?, Piece?)>,
) {
  texts = drawn.map(((_, first, x, y, z)) => [some(first), x, y, z].filter_map(piece => piece))
  var every_passage = List<Passage>()
  for letter, text in texts {
    for end in 1..text.size + 1 {
      for start in 0..end { every_passage.push(Passage { letter, start, end }) }
    }
  }

  joined = texts.map(text => text.map(piece => piece.text).join("\n"))
  written = List.filled_by(drawn.size, at => {
    (if drawn[at].0 { "ann" } else { "bob" }, joined[at][..])
  })

  found = repeated_in(written, every_passage)
  keys = every_passage.map(each => plain_key(texts[each.letter][each.start..each.end]))
  for at, one in every_passage {
    expect found.has(one) == any other in 0..keys.size {
      letter = every_passage[other].letter
      keys[other] == keys[at]
        and drawn[letter].0 == drawn[one.letter].0
        and plain_key(texts[letter]) != plain_key(texts[one.letter])
    }
  }
}
