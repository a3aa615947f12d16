// A message's text, as the search for signatures and notices sees it.
import ./labels { fold }
import ./lines { Line }
import ./times { Minute }

// A sender is filed with each of its paragraphs, so it goes by a number. An address can be huge.
pub type SenderId = Size

// One message. `sender` is the same for all of a sender's messages, and `lines` are the indexes of
// the lines of its text, none of which is blank. `minutes` has the ways to read when it was
// written.
pub data Letter { sender: SenderId?, name: Text, lines: List<Size>, minutes: List<Minute> = [] }

// A key ignores case, bold marks and wrapping, which change as a message is forwarded.
pub fn key_of(indexes: [Size], lines: [Line]) -> Text {
  indexes.map(at => fold(lines[at].text).replace(" ", "").replace("*", "")).join("")
}

// Some of one letter's lines in a row. `start` and `end` are positions among that letter's lines.
pub data Passage { letter: Size, start: Size, end: Size }

pub fn Passage.lines_in(self, letters: [Letter]) -> [Size] { letters[@letter].lines[@start..@end] }

pub spec fn Passage.is_in(self, letters: [Letter]) -> Bool {
  @letter < letters.size and @start <= @end <= letters[@letter].lines.size
}

// Says whether one paragraph ends, and another begins, before this position in a letter's lines.
spec fn is_break(own: [Size], at: Int) -> Bool {
  not (0 < at < own.size) or own[at] != own[at - 1] + 1
}

// Says whether the passages are in order, with no line in common, among the first `size` lines.
pub spec fn are_apart(passages: [Passage], size: Int) -> Bool {
  every j, passage in passages {
    passage.start < passage.end <= size and every i in 0..j { passages[i].end <= passage.start }
  }
}

// Says whether a passage is one whole paragraph of `own`.
pub spec fn Passage.is_paragraph_of(self, own: [Size]) -> Bool {
  @start < @end <= own.size
    and is_break(own, @start)
    and is_break(own, @end)
    and every at in @start + 1..@end { not is_break(own, at) }
}

// Cuts a letter wherever the email has other lines in between, such as a blank one or a quote.
pub fn paragraphs_of(letter: Size, letters: [Letter]) -> List<Passage> {
  proved require letter < letters.size
  claim every passage: Passage {
    result.has(passage)
      == (passage.letter == letter and passage.is_paragraph_of(letters[letter].lines))
  }

  claim are_apart(result, letters[letter].lines.size)

  own = letters[letter].lines
  var paragraphs = List<Passage>(), start: Size = 0
  for end in 1..own.size + 1 {
    invariant start < end and is_break(own, start)
    invariant every at in start + 1..end { not is_break(own, at) }
    invariant every passage: Passage {
      paragraphs.has(passage)
        == (passage.letter == letter and passage.start < start and passage.is_paragraph_of(own))
    }

    if end < own.size and own[end] == own[end - 1] + 1 { continue }
    paragraphs.push(Passage { letter, start, end })
    start = end
  }

  paragraphs
}

// Says whether `own[start..end]` is some of a letter's lines below its first, and has this key.
pub spec fn is_passage(own: [Size], start: Int, end: Int, lines: [Line], key: Text) -> Bool {
  1 <= start < end <= own.size and key_of(own[start..end], lines) == key
}

pub spec fn Letter.has_passage(self, lines: [Line], key: Text) -> Bool {
  any line in @lines { @has_line_in(line, lines, key) }
}

pub spec fn Letter.has_line_in(self, line: Size, lines: [Line], key: Text) -> Bool {
  claim if result { @lines.size > 1 and @lines[1..].has(line) }

  any start in 0..@lines.size {
    any end in 0..=@lines.size {
      is_passage(@lines, start, end, lines, key) and @lines[start..end].has(line)
    }
  }
}

pub proof fn in_passage(letter: Letter, start: Int, end: Int, at: Int, lines: [Line], key: Text) {
  require start <= at < end and is_passage(letter.lines, start, end, lines, key)
  claim letter.has_line_in(letter.lines[at], lines, key)
}

// Says whether a line is in a passage of the letter `at` that the letter `other` has too, and they
// have the same known sender.
pub spec fn is_shared(letters: [Letter], lines: [Line], at: Int, other: Int, line: Size) -> Bool {
  claim if result {
    0 <= at < letters.size and letters[at].lines.size > 1 and letters[at].lines[1..].has(line)
  }

  0 <= at < letters.size
    and 0 <= other < letters.size
    and letters[at].sender is not none
    and letters[other].sender == letters[at].sender
    and any key: Text {
      letters[at].has_line_in(line, lines, key) and letters[other].has_passage(lines, key)
    }
}

test "a letter is cut wherever its lines aren't neighbors" {
  letters = [Letter { sender: none, name: "", lines: [2, 3, 5, 9, 10] }]
  expect paragraphs_of(0, letters).map(each => (each.start, each.end)) == [(0, 2), (2, 3), (3, 5)]
}
