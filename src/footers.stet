// Decides what's removed from the messages' text: signatures, and the notices that the desk names.
import ./ids { ids_of }
import ./labels { Labels }
import ./ledger { Ledger, Place, Removal }
import ./letters { Letter, Passage }
import ./lines { Line }
import ./notices
import ./repeats { Survey }
import ./senders { Sender }
import ./signatures
import ./stamps { Stamp }

// Says whether a line of the letter `at` is repeated as a signature's or a notice's has to be.
pub spec fn is_footer(
  letters: [Letter],
  lines: [Line],
  labels: Labels,
  at: Int,
  line: Size,
) -> Bool {
  signatures.is_repeated(letters, lines, at, line)
    or notices.is_repeated(letters, lines, labels, at, line)
}

// Says whether each known sender has its own number, which is on all of its letters.
pub spec fn are_from(letters: [Letter], from: [Sender]) -> Bool {
  letters.size == from.size and every at, letter in letters {
    (letter.sender is none) == (from[at].key is none) and every other in 0..letters.size {
      (letter.sender == letters[other].sender) == (from[at].key == from[other].key)
    }
  }
}

// Says whether each letter has, in order, just the lines that are placed as its message's text.
pub spec fn are_placed(letters: [Letter], places: [Place]) -> Bool {
  every at, letter in letters {
    ledger.is_rising(letter.lines) and every line: Size {
      letter.lines.has(line) == (line < places.size and places[line] is :text(its) and its == at)
    }
  }
}

pub fn letters_of(places: [Place], stamps: [Stamp]) -> List<Letter> {
  claim are_from(result, stamps.map(stamp => stamp.sender)) and are_placed(result, places)
  claim every at, letter in result { letter.minutes == stamps[at].minutes }

  kept = ledger.gather(places, stamps.size).messages
  sender_ids = ids_of(stamps.map(stamp => stamp.sender.key))
  List.filled_by(stamps.size, at => Letter {
    sender: stamps[at].sender.key.map(_ => sender_ids[at]),
    name: stamps[at].sender.name,
    lines: kept[at].text,
    minutes: stamps[at].minutes,
  })
}

// Says whether a line is listed as removed from the message `at`, as a signature or a notice.
pub spec fn is_removed_from(removed: [Removal], at: Int, line: Size) -> Bool {
  any removal in removed {
    removal.line == line and removal.reason is :signature(its) and its == at
  }
}

// Lists each line under its place, once the footers have been taken out of the letters.
pub fn remove(
  letters: [Letter],
  places: [Place],
  oldest_first: [Size],
  lines: [Line],
  labels: Labels,
) -> Ledger {
  proved require are_placed(letters, places)
  proved require every place in places { place is not :removed(:signature(_)) }
  claim result.messages.size == letters.size
  claim every line in 0..places.size {
    ledger.times_listed(result.messages, result.removed, line) == 1
  }

  // Each of a letter's lines stays in its message or is removed from it, and no other line does.
  claim every at, letter in letters {
    every line: Size {
      letter.lines.has(line)
        == (result.messages[at].text.has(line) or is_removed_from(result.removed, at, line))
    }
  }

  claim every removal in result.removed {
    if removal.reason is :signature(at) {
      at < letters.size
        and is_footer(letters, lines, labels, at, removal.line)
        and not result.messages[at].text.is_empty()
    }
  }

  claim every notice: Passage {
    if notice.letter < letters.size
        and notices.is_notice(notice, letters[notice.letter].lines, lines, labels) {
      notices.is_whole(notice, letters[notice.letter].lines, result.messages[notice.letter].text)
    }
  }

  footers = find(letters, oldest_first, lines, labels)
  accounts = ledger.gather(without_signatures(places, footers), letters.size)
  prove every removal in accounts.removed {
    if removal.reason is :signature(at) { at < footers.size and footers[at].has(removal.line) }
  }

  prove every at, lost in footers {
    if not lost.is_empty() {
      any line in letters[at].lines { accounts.messages[at].text.has(line) }
    }
  }

  accounts
}

// Returns for each letter the lines that go as its signature or as notices.
fn find(
  letters: [Letter],
  oldest_first: [Size],
  lines: [Line],
  labels: Labels,
) -> List<List<Size>> {
  proved require every letter in letters { ledger.is_rising(letter.lines) }
  claim result.size == letters.size
  claim every at, lost in result {
    every line in lost {
      letters[at].lines.has(line)
        and is_footer(letters, lines, labels, at, line)
        and any other in letters[at].lines { not lost.has(other) }
    }
  }

  claim every notice: Passage {
    if notice.letter < letters.size
        and notices.is_notice(notice, letters[notice.letter].lines, lines, labels) {
      notices.is_whole(notice, letters[notice.letter].lines, result[notice.letter])
    }
  }

  survey = Survey(letters, oldest_first, lines, labels)
  signed = signatures.find(survey, letters, lines, labels)
  notices.with_notices(signed, survey, letters, lines, labels)
}

fn without_signatures(take places: List<Place>, footers: [List<Size>]) -> List<Place> {
  proved require every at, lost in footers {
    every line in lost { places.get(line) == :text(at) }
  }

  claim result.size == (old places).size
  claim every line, place in result { may_become((old places)[line], place, footers, line) }
  claim are_removed(footers, result)

  for message, found in footers {
    for removed in found { places[removed] = :removed(:signature(message)) }
  }

  places
}

spec fn are_removed(footers: [List<Size>], places: [Place]) -> Bool {
  every lost in footers {
    every line in lost { places.get(line) is some(:removed(_)) }
  }
}

spec fn may_become(was: Place, now: Place, footers: [List<Size>], line: Size) -> Bool {
  now == was
    or (now is :removed(:signature(at))
      and was == :text(at)
      and at < footers.size
      and footers[at].has(line))
}
