// Finds the signatures and legal footers that a sender repeats at the end of their messages.
//
// Only repetition gets a line removed. The other tests here all hold it back, because people also
// repeat what matters most, such as the time of a flight.
import ./endings { Ending, endings_of }
import ./ids { linked_ids }
import ./labels { Labels }
import ./letters { Letter, SenderId, key_of }
import ./lines { Line }
import ./times { Minute }

// What makes two letters from one sender copies of one message.
pub type Copies = same_text | same_text_or_minute

spec fn are_copies(one: Letter, other: Letter, lines: [Line], copies: Copies) -> Bool {
  key_of(one.lines, lines) == key_of(other.lines, lines)
    or (copies == :same_text_or_minute and any minute in one.minutes { other.minutes.has(minute) })
}

// Says whether a line is in a passage of the letter `at` that the same known sender also has in
// a letter which is no copy of it.
pub spec fn is_repeated(
  letters: [Letter],
  lines: [Line],
  copies: Copies,
  at: Int,
  line: Size,
) -> Bool {
  claim if result {
    0 <= at < letters.size and letters[at].lines.size > 1 and letters[at].lines[1..].has(line)
  }

  0 <= at < letters.size and letters[at].sender is not none and any key: Text {
    letters[at].has_line_in(line, lines, key) and any other in letters {
      other.sender == letters[at].sender
        and not are_copies(other, letters[at], lines, copies)
        and other.has_passage(lines, key)
    }
  }
}

// Returns for each letter the lines to remove. `order` has the letters' indexes, oldest first.
pub fn find(
  letters: [Letter],
  order: [Size],
  lines: [Line],
  labels: Labels,
  copies: Copies = :same_text_or_minute,
) -> List<List<Size>> {
  claim result.size == letters.size
  claim every at, found in result {
    every line in found { is_repeated(letters, lines, copies, at, line) }
  }

  endings = endings_of(letters, lines, labels)
  originals = originals_of(letters, lines, copies)
  repeated = repeats_in(endings, originals)
  only_copied = repeated.difference(shared_by_originals(endings, originals))
  removable = endings.map(ending => removable_from(ending, repeated, only_copied, lines, labels))
  prove every at, found in removable {
    every line in found { is_repeated(letters, lines, copies, at, line) }
  }

  spared = last_instructions(endings, removable, order, lines)
  removable.map(found => found.filter(line => not spared.has(line)))
}

// What two copies of a message may have in common.
type Likeness = text(Text) | minute(Minute)

// Gives all the copies of one message the same number. A copy of a copy is one too.
fn originals_of(letters: [Letter], lines: [Line], copies: Copies) -> List<Size> {
  claim result.size == letters.size
  claim every i, one in letters {
    every j, other in letters {
      if one.sender == other.sender and are_copies(one, other, lines, copies) {
        result[i] == result[j]
      }
    }
  }

  linked_ids(letters.map(letter => {
    text = (letter.sender, Likeness.text(key_of(letter.lines, lines)))
    if copies == :same_text { return [text] }
    letter.minutes.map(minute => (letter.sender, Likeness.minute(minute))) + [text]
  }))
}

// The pairs of a sender and a key that are in the endings of two different messages.
type Repeats = Set<(SenderId, Text)>

spec fn is_in_two(endings: [Ending], originals: [Size], sender: SenderId, key: Text) -> Bool {
  originals.size == endings.size and any i, one in endings {
    any j, other in endings {
      one.sender == sender
        and other.sender == sender
        and originals[i] != originals[j]
        and one.has_key(key)
        and other.has_key(key)
    }
  }
}

fn repeats_in(endings: [Ending], originals: [Size]) -> Repeats {
  proved require originals.size == endings.size
  claim every (sender, key) in result { is_in_two(endings, originals, sender, key) }

  var wholes = Set<(SenderId, Text)>(), first_seen = Map<(SenderId, Text), Int>()
  var repeats = Repeats()
  for at, ending in endings {
    sender = ending.sender else continue

    // A second copy of one message says nothing about which part is the signature.
    if not wholes.add((sender, ending.whole)) { continue }
    for key in ending.keys() {
      invariant every (who, what) in repeats { is_in_two(endings, originals, who, what) }
      invariant every (who, what), first in first_seen {
        0 <= first <= at and endings[first].sender == who and endings[first].has_key(what)
      }

      earlier = first_seen.get_or_insert((sender, key), at)
      if originals[earlier] != originals[at] { repeats.add((sender, key)) }
    }
  }

  repeats
}

// A message that holds all of another may be its copy, with a gateway's warning or a forwarder's
// footer added. This returns the keys in two different messages of which neither holds the other.
fn shared_by_originals(endings: [Ending], originals: [Size]) -> Repeats {
  var longest_seen = Map<(SenderId, Text), Int>(), shared = Repeats()
  for at, ending in endings {
    sender = ending.sender else continue

    // Two messages are compared once, however many paragraphs they share.
    var copies = Map<Int, Bool>()
    for key in ending.keys() {
      if shared.has((sender, key)) { continue }

      edit earlier = longest_seen.get_or_insert((sender, key), at)
      other = endings[earlier].whole
      is_copy = copies.get_or_insert_by(earlier, () => {
        originals[earlier] == originals[at]
          or ending.whole.contains(other)
          or other.contains(ending.whole)
      })

      if not is_copy { shared.add((sender, key)) }
      if ending.whole.size > other.size { earlier = at }
    }
  }

  shared
}

// Without a sign-off to show where the message ends, a paragraph that's `only_copied` stays.
fn removable_from(
  ending: Ending,
  repeats: Repeats,
  only_copied: Repeats,
  lines: [Line],
  labels: Labels,
) -> List<Size> {
  claim every line in result {
    ending.sender is some(sender)
      and any key: Text { ending.files_under(line, key) and repeats.has((sender, key)) }
  }

  sender = ending.sender else return []
  var found = List<Size>(), is_at_end = true
  for paragraph in reverse ending.paragraphs {
    invariant every line in found {
      any key: Text { ending.files_under(line, key) and repeats.has((sender, key)) }
    }

    if not paragraph.is_signed() and (not is_at_end or only_copied.has((sender, paragraph.key))) {
      break
    }

    if paragraph.must_stay(lines, labels) {
      is_at_end = false
    } else if repeats.has((sender, paragraph.key)) {
      found.extend(paragraph.lines)
    } else {
      is_at_end = false
      for at, key in paragraph.line_keys {
        invariant every line in found {
          any its: Text { ending.files_under(line, its) and repeats.has((sender, its)) }
        }

        if repeats.has((sender, key)) { found.push(paragraph.lines[at]) }
      }
    }
  }

  found
}

// A short paragraph that never follows a sign-off could be an instruction as well as a footer. This
// returns its lines in the last letter that would lose it, where it stays.
fn last_instructions(
  endings: [Ending],
  removable: [List<Size>],
  order: [Size],
  lines: [Line],
) -> Set<Size> {
  lost = Set.of(removable.join([]))
  signed = keys_after_sign_offs(endings)
  var latest = Map<(SenderId, Text), Size>(), spared = Set<Size>()
  for at in reverse order {
    sender = endings[at].sender else continue
    for paragraph in endings[at].paragraphs {
      if paragraph.is_signed() or not lost.has(paragraph.lines[0]) or paragraph.is_long(lines) {
        continue
      }

      // Elsewhere it may touch a closing, and so be only some lines of a paragraph.
      is_footer = signed.has((sender, paragraph.key))
        or paragraph.lines.all(line => signed.has((sender, key_of([line], lines))))
      if not is_footer and latest.get_or_insert((sender, paragraph.key), at) == at {
        spared.extend(paragraph.lines)
      }
    }
  }

  spared
}

fn keys_after_sign_offs(endings: [Ending]) -> Set<(SenderId, Text)> {
  var keys = Set<(SenderId, Text)>()
  for ending in endings {
    sender = ending.sender else continue
    for paragraph in ending.paragraphs {
      if not paragraph.is_signed() { continue }
      for key in paragraph.line_keys + [paragraph.key] { keys.add((sender, key)) }
    }
  }

  keys
}
