// Removes the notices that the desk names: paragraphs that begin with a `footer` phrase.
//
// Like any footer, a notice goes only if its sender repeats it, and never empties a message.
import ./copies { have_same_text }
import ./labels { Labels }
import ./ledger { is_rising }
import ./letters { Letter, Passage, are_apart, is_shared, paragraphs_of }
import ./lines { Line }
import ./passages
import ./repeats { Survey }

// Says whether a passage is one whole paragraph of `own`, and begins with a phrase.
pub spec fn is_notice(passage: Passage, own: [Size], lines: [Line], labels: Labels) -> Bool {
  passage.is_paragraph_of(own)
    and begins_with_phrase(own[passage.start..passage.end], lines, labels)
}

// Says whether each line of a notice is shared with a letter that has another text.
spec fn is_in_endings(notice: Passage, letters: [Letter], lines: [Line]) -> Bool {
  notice.is_in(letters) and every line in letters[notice.letter].lines[notice.start..notice.end] {
    is_in_other_text(letters, lines, notice.letter, line)
  }
}

spec fn is_in_other_text(letters: [Letter], lines: [Line], at: Int, line: Size) -> Bool {
  any other in 0..letters.size {
    is_shared(letters, lines, at, other, line)
      and not have_same_text(letters[other], letters[at], lines)
  }
}

// Says whether a line is in a notice of the letter `at`, which its sender repeats.
pub spec fn is_repeated(
  letters: [Letter],
  lines: [Line],
  labels: Labels,
  at: Int,
  line: Size,
) -> Bool {
  0 <= at < letters.size and any notice: Passage {
    notice.letter == at
      and is_notice(notice, letters[at].lines, lines, labels)
      and (passages.is_repeated(notice, letters, lines) or is_in_endings(notice, letters, lines))
      and any position in notice.start..notice.end { letters[at].lines[position] == line }
  }
}

// Says whether all of a notice's lines are among `listed`, or none is.
pub spec fn is_whole(notice: Passage, own: [Size], listed: [Size]) -> Bool {
  notice.end <= own.size and every at in notice.start..notice.end {
    listed.has(own[at]) == listed.has(own[notice.start])
  }
}

// Returns for each letter the lines to remove. `signed` has those that go without the phrases.
pub fn with_notices(
  take signed: List<List<Size>>,
  survey: Survey,
  letters: [Letter],
  lines: [Line],
  labels: Labels,
) -> List<List<Size>> {
  proved require survey.is_of(letters, lines) and signed.size == letters.size
  proved require every at, letter in letters {
    is_rising(letter.lines)
      and every line in signed[at] { letter.lines.size > 1 and letter.lines[1..].has(line) }
  }

  claim result.size == letters.size

  // Nothing more goes but repeated notices, and a letter that loses a line keeps another.
  claim every at, lost in result {
    every line in lost {
      letters[at].lines.has(line)
        and ((old signed)[at].has(line) or is_repeated(letters, lines, labels, at, line))
        and any other in letters[at].lines { not lost.has(other) }
    }
  }

  // A notice goes whole or not at all.
  claim every notice: Passage {
    if notice.letter < letters.size
        and is_notice(notice, letters[notice.letter].lines, lines, labels) {
      is_whole(notice, letters[notice.letter].lines, result[notice.letter])
    }
  }

  // A line that's in no notice stays or goes as it would have.
  claim every at, letter in letters {
    every position, line in letter.lines {
      result[at].has(line) == (old signed)[at].has(line) or any notice: Passage {
        is_notice(notice, letter.lines, lines, labels) and notice.start <= position < notice.end
      }
    }
  }

  if labels.footers.is_empty() { return signed }

  notices = List.filled_by(letters.size, at => notices_in(at, letters, lines, labels))
  repeated = recurring(notices.join([]), survey, letters, lines, labels)
  prove every notice in repeated {
    if notice.letter < letters.size
        and is_notice(notice, letters[notice.letter].lines, lines, labels) {
      every position in notice.start..notice.end {
        is_repeated(letters, lines, labels, notice.letter, letters[notice.letter].lines[position])
      }
    }
  }

  prove every at, found in notices {
    every notice in found {
      notice.letter == at and is_notice(notice, letters[at].lines, lines, labels)
    }
  }

  prove every at, found in notices {
    every notice in found {
      every position in notice.start..notice.end {
        if repeated.has(notice) {
          is_repeated(letters, lines, labels, at, letters[at].lines[position])
        }
      }
    }
  }

  List.filled_by(letters.size, at => lost_by(letters[at].lines, signed[at], notices[at], repeated))
}

// Returns the notices that their senders repeat in a letter with another text: either whole and
// anywhere in it, or line by line in its ending.
fn recurring(
  notices: [Passage],
  survey: Survey,
  letters: [Letter],
  lines: [Line],
  labels: Labels,
) -> Set<Passage> {
  proved require survey.is_of(letters, lines)
  claim every notice in result {
    passages.is_repeated(notice, letters, lines) or is_in_endings(notice, letters, lines)
  }

  var found = passages.repeated(notices, letters, survey.same_text, lines)
  others = notices.filter(notice => not found.has(notice))
  if not others.is_empty() {
    found.extend(in_endings(others, survey, letters, lines, labels))
  }

  found
}

fn in_endings(
  notices: [Passage],
  survey: Survey,
  letters: [Letter],
  lines: [Line],
  labels: Labels,
) -> List<Passage> {
  proved require survey.is_of(letters, lines)
  claim every notice in result { is_in_endings(notice, letters, lines) }

  repeated = repeats.find(survey, survey.same_text, letters, lines, labels)
  prove every at, found in repeated {
    every line in found { is_in_other_text(letters, lines, at, line) }
  }

  sets = repeated.map(found => Set.of(found))
  notices.filter(notice => notice.lines_in(letters).all(line => sets[notice.letter].has(line)))
}

fn notices_in(letter: Size, letters: [Letter], lines: [Line], labels: Labels) -> List<Passage> {
  proved require letter < letters.size
  claim every notice: Passage {
    result.has(notice)
      == (notice.letter == letter and is_notice(notice, letters[letter].lines, lines, labels))
  }

  claim are_apart(result, letters[letter].lines.size)

  paragraphs_of(letter, letters)
    .filter(paragraph => begins_with_phrase(paragraph.lines_in(letters), lines, labels))
}

fn begins_with_phrase(paragraph: [Size], lines: [Line], labels: Labels) -> Bool {
  labels.begins_with_footer(paragraph.map(at => lines[at].text).join(" "))
}

// Returns which of one letter's lines go.
fn lost_by(own: [Size], signed: [Size], notices: [Passage], repeated: Set<Passage>) -> List<Size> {
  proved require is_rising(own) and are_apart(notices, own.size)
  claim every line in result { own.has(line) }
  claim every notice in notices { is_whole(notice, own, result) }
  claim every at, line in own {
    result.has(line) == signed.has(line) or any notice in notices {
      notice.start <= at < notice.end and (signed.has(line) or repeated.has(notice))
    }
  }

  claim if own.size > 0 and not signed.has(own[0]) {
    any line in own { not result.has(line) }
  }

  signature = Set.of(signed)
  var goes = own.map(line => signature.has(line))
  for done, notice in notices {
    invariant every each in notices[..done] {
      every at in each.start..each.end { goes[at] == goes[each.start] }
    }

    invariant every at, line in own {
      goes[at] == signed.has(line) or any each in notices[..done] {
        each.start <= at < each.end and (signed.has(line) or repeated.has(each))
      }
    }

    // Below a sign-off, lines go one by one, which mustn't leave part of a notice behind.
    goes[notice.start..notice.end].fill(repeated.has(notice))
  }

  if not goes.has(false) and notices.first() is some(first) {
    goes[first.start..first.end].fill(false)
  }

  chosen(own, goes)
}

// Returns the lines for which `goes` is true.
fn chosen(own: [Size], goes: [Bool]) -> List<Size> {
  proved require is_rising(own) and goes.size == own.size
  claim every line in result { own.has(line) }
  claim every at, line in own { result.has(line) == goes[at] }

  var lost = List<Size>()
  for at, line in own {
    if goes[at] { lost.push(line) }
  }

  lost
}
