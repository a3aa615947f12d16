// Decides what's removed from the messages' text: signatures, and the notices that the desk names.
import ./labels { Labels }
import ./ledger
import ./letters { Letter, Passage }
import ./lines { Line }
import ./notices
import ./repeats { Survey }
import ./signatures

// Says whether a line of the letter `at` is repeated as a signature's or a notice's has to be.
pub spec fn is_footer(
  letters: [Letter],
  lines: [Line],
  labels: Labels,
  at: Int,
  line: Size,
) -> Bool {
  signatures.is_repeated(letters, lines, at, line)
    or notices.is_repeated(letters, lines, labels, at, line)
}

// Returns for each letter the lines that go as its signature or as notices.
pub fn find(
  letters: [Letter],
  oldest_first: [Size],
  lines: [Line],
  labels: Labels,
) -> List<List<Size>> {
  proved require every letter in letters { ledger.is_rising(letter.lines) }
  claim result.size == letters.size
  claim every at, lost in result {
    every line in lost {
      letters[at].lines.has(line)
        and is_footer(letters, lines, labels, at, line)
        and any other in letters[at].lines { not lost.has(other) }
    }
  }

  claim every notice: Passage {
    if notice.letter < letters.size
        and notices.is_notice(notice, letters[notice.letter].lines, lines, labels) {
      notices.is_whole(notice, letters[notice.letter].lines, result[notice.letter])
    }
  }

  survey = Survey(letters, oldest_first, lines, labels)
  signed = signatures.find(survey, letters, lines, labels)
  notices.with_notices(signed, survey, letters, lines, labels)
}
