// A signature or a legal footer is an ending that its sender repeats in a different message, apart
// from the details that change.
import ./copies { have_same_minute, have_same_text }
import ./details
import ./labels { Labels }
import ./letters { Letter, is_shared }
import ./lines { Line }
import ./repeats { Survey }

// Says whether a line of the letter `at` is shared with a letter that has another text and another
// minute, and is no detail that changes.
pub spec fn is_repeated(letters: [Letter], lines: [Line], at: Int, line: Size) -> Bool {
  claim if result {
    0 <= at < letters.size and letters[at].lines.size > 1 and letters[at].lines[1..].has(line)
  }

  is_in_other_message(letters, lines, at, line)
    and not details.is_changed(letters, lines, letters[at].sender, line)
}

spec fn is_in_other_message(letters: [Letter], lines: [Line], at: Int, line: Size) -> Bool {
  any other in 0..letters.size {
    is_shared(letters, lines, at, other, line)
      and not have_same_text(letters[other], letters[at], lines)
      and not have_same_minute(letters[other], letters[at])
  }
}

// Returns for each letter the lines of its signature.
pub fn find(survey: Survey, letters: [Letter], lines: [Line], labels: Labels) -> List<List<Size>> {
  proved require survey.is_of(letters, lines)
  claim result.size == letters.size
  claim every at, found in result {
    every line in found { is_repeated(letters, lines, at, line) }
  }

  same_message = survey.same_text.or_by_minute(letters)
  repeated = repeats.find(survey, same_message, letters, lines, labels)
  details.unchanged(repeated, letters, lines)
}
