// Removes the notices that the desk names: paragraphs that begin with a `footer` phrase.
//
// Like any footer, a notice goes only if its sender repeats it, and never empties a message.
import ./labels { Labels }
import ./lines { Line }
import ./passages { Passage }
import ./signatures { Letter }

// Returns for each letter the lines to remove. `signed` has those that go without the phrases.
pub fn with_notices(
  take signed: List<List<Size>>,
  letters: [Letter],
  lines: [Line],
  labels: Labels,
) -> List<List<Size>> {
  if labels.footers.is_empty() { return signed }

  notices = List.filled_by(letters.size, at => notices_in(at, letters, lines, labels))
  repeated = passages.repeated(notices.join([]), letters, lines)
  List.filled_by(letters.size, at => lost_by(letters[at].lines, signed[at], notices[at], repeated))
}

fn notices_in(letter: Size, letters: [Letter], lines: [Line], labels: Labels) -> List<Passage> {
  own = letters[letter].lines
  var notices = List<Passage>(), start: Size = 0
  for end in 1..own.size + 1 {
    if end < own.size and own[end] == own[end - 1] + 1 { continue }
    if begins_with_phrase(own[start..end], lines, labels) {
      notices.push(Passage { letter, start, end })
    }

    start = end
  }

  notices
}

fn begins_with_phrase(paragraph: [Size], lines: [Line], labels: Labels) -> Bool {
  labels.begins_with_footer(paragraph.map(at => lines[at].text).join(" "))
}

// Returns which of one letter's lines go.
fn lost_by(own: [Size], signed: [Size], notices: [Passage], repeated: Set<Passage>) -> List<Size> {
  signature = Set.of(signed)
  var goes = own.map(line => signature.has(line))
  for notice in notices {
    // Below a sign-off, lines go one by one, which mustn't leave part of a notice behind.
    is_all_signature = own[notice.start..notice.end].all(line => signature.has(line))
    goes[notice.start..notice.end].fill(is_all_signature or repeated.has(notice))
  }

  if not goes.has(false) and notices.first() is some(first) {
    goes[first.start..first.end].fill(false)
  }

  var lost = List<Size>()
  for at, line in own {
    if goes[at] { lost.push(line) }
  }

  lost
}
