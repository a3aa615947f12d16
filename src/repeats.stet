// Finds the lines that a sender repeats at the end of their letters. The rules for signatures and
// for notices both start from these.
//
// Only repetition gets a line removed. The other tests here all hold it back, because people also
// repeat what matters most, such as the time of a flight.
import ./copies { Copies }
import ./endings { Ending, endings_of }
import ./labels { Labels }
import ./letters { Letter, SenderId, is_shared, key_of }
import ./lines { Line }

// What's worked out once about all the letters of an email. `endings` has an item for each, and
// `oldest_first` has their indexes.
pub data Survey { endings: List<Ending>, same_text: Copies, oldest_first: [Size] }

pub spec fn Survey.is_of(self, letters: [Letter], lines: [Line]) -> Bool {
  @same_text.joins_texts(letters, lines)
    and @endings.size == letters.size
    and every at, ending in @endings { ending.is_of(letters[at], lines) }
}

pub fn Survey.new(
  letters: [Letter],
  oldest_first: [Size],
  lines: [Line],
  labels: Labels,
) -> Survey {
  claim result.is_of(letters, lines)

  Survey {
    endings: endings_of(letters, lines, labels),
    same_text: copies.by_text(letters, lines),
    oldest_first,
  }
}

// Says whether a letter shares a line with one that has another number in `originals`.
pub spec fn is_repeated(
  letters: [Letter],
  lines: [Line],
  originals: [Size],
  at: Int,
  line: Size,
) -> Bool {
  originals.size == letters.size and any other in 0..letters.size {
    is_shared(letters, lines, at, other, line) and originals[other] != originals[at]
  }
}

// Returns for each letter the lines of its ending that its sender also has in a letter which isn't
// among its `copies`.
pub fn find(
  survey: Survey,
  copies: Copies,
  letters: [Letter],
  lines: [Line],
  labels: Labels,
) -> List<List<Size>> {
  proved require survey.is_of(letters, lines) and copies.originals.size == letters.size
  claim result.size == letters.size
  claim every at, found in result {
    every line in found { is_repeated(letters, lines, copies.originals, at, line) }
  }

  repeated = repeats_in(survey.endings, copies)
  only_copied = repeated.difference(shared_by_originals(survey.endings, copies))
  removable =
    survey.endings.map(ending => removable_from(ending, repeated, only_copied, lines, labels))
  prove every at, found in removable {
    every line in found { is_repeated(letters, lines, copies.originals, at, line) }
  }

  spared = last_instructions(survey.endings, removable, survey.oldest_first, lines)
  removable.map(found => found.filter(line => not spared.has(line)))
}

// The pairs of a sender and a key that are in the endings of two different messages.
type Repeats = Set<(SenderId, Text)>

spec fn is_in_two(endings: [Ending], originals: [Size], sender: SenderId, key: Text) -> Bool {
  originals.size == endings.size and any i, one in endings {
    any j, other in endings {
      one.sender == sender
        and other.sender == sender
        and originals[i] != originals[j]
        and one.has_key(key)
        and other.has_key(key)
    }
  }
}

fn repeats_in(endings: [Ending], copies: Copies) -> Repeats {
  proved require copies.originals.size == endings.size
  claim every (sender, key) in result { is_in_two(endings, copies.originals, sender, key) }

  var first_seen = Map<(SenderId, Text), Int>(), repeats = Repeats()
  for at, ending in endings {
    sender = ending.sender else continue

    // A text only counts as it's first laid out, though a copy may cut it into other paragraphs.
    if copies.is_text_seen_before(at) { continue }
    for key in ending.keys() {
      invariant every (who, what) in repeats { is_in_two(endings, copies.originals, who, what) }
      invariant every (who, what), first in first_seen {
        0 <= first <= at and endings[first].sender == who and endings[first].has_key(what)
      }

      earlier = first_seen.get_or_insert((sender, key), at)
      if not copies.are_copies(earlier, at) { repeats.add((sender, key)) }
    }
  }

  repeats
}

// Returns the keys that are in two letters which are surely no copies.
fn shared_by_originals(endings: [Ending], copies: Copies) -> Repeats {
  var longest_seen = Map<(SenderId, Text), Int>(), shared = Repeats()
  for at, ending in endings {
    sender = ending.sender else continue

    // Two messages are compared once, however many paragraphs they share.
    var verdicts = Map<Int, Bool>()
    for key in ending.keys() {
      if shared.has((sender, key)) { continue }

      edit earlier = longest_seen.get_or_insert((sender, key), at)
      may_be_copy = verdicts.get_or_insert_by(earlier, () => copies.may_be_copies(at, earlier))
      if not may_be_copy { shared.add((sender, key)) }
      if copies.text_size(at) > copies.text_size(earlier) { earlier = at }
    }
  }

  shared
}

// Without a sign-off to show where the message ends, a paragraph that's `only_copied` stays.
fn removable_from(
  ending: Ending,
  repeats: Repeats,
  only_copied: Repeats,
  lines: [Line],
  labels: Labels,
) -> List<Size> {
  claim every line in result {
    ending.sender is some(sender)
      and any key: Text { ending.files_under(line, key) and repeats.has((sender, key)) }
  }

  sender = ending.sender else return []
  var found = List<Size>(), is_at_end = true
  for paragraph in reverse ending.paragraphs {
    invariant every line in found {
      any key: Text { ending.files_under(line, key) and repeats.has((sender, key)) }
    }

    if not paragraph.is_signed() and (not is_at_end or only_copied.has((sender, paragraph.key))) {
      break
    }

    if paragraph.must_stay(lines, labels) {
      is_at_end = false
    } else if repeats.has((sender, paragraph.key)) {
      found.extend(paragraph.lines)
    } else {
      is_at_end = false
      for at, key in paragraph.line_keys {
        invariant every line in found {
          any its: Text { ending.files_under(line, its) and repeats.has((sender, its)) }
        }

        if repeats.has((sender, key)) { found.push(paragraph.lines[at]) }
      }
    }
  }

  found
}

// A short paragraph that never follows a sign-off could be an instruction as well as a footer. This
// returns its lines in the last letter that would lose it, where it stays.
fn last_instructions(
  endings: [Ending],
  removable: [List<Size>],
  order: [Size],
  lines: [Line],
) -> Set<Size> {
  lost = Set.of(removable.join([]))
  signed = keys_after_sign_offs(endings)
  var latest = Map<(SenderId, Text), Size>(), spared = Set<Size>()
  for at in reverse order {
    sender = endings[at].sender else continue
    for paragraph in endings[at].paragraphs {
      if paragraph.is_signed() or not lost.has(paragraph.lines[0]) or paragraph.is_long(lines) {
        continue
      }

      // Elsewhere it may touch a closing, and so be only some lines of a paragraph.
      is_footer = signed.has((sender, paragraph.key))
        or paragraph.lines.all(line => signed.has((sender, key_of([line], lines))))
      if not is_footer and latest.get_or_insert((sender, paragraph.key), at) == at {
        spared.extend(paragraph.lines)
      }
    }
  }

  spared
}

fn keys_after_sign_offs(endings: [Ending]) -> Set<(SenderId, Text)> {
  var keys = Set<(SenderId, Text)>()
  for ending in endings {
    sender = ending.sender else continue
    for paragraph in ending.paragraphs {
      if not paragraph.is_signed() { continue }
      for key in paragraph.line_keys + [paragraph.key] { keys.add((sender, key)) }
    }
  }

  keys
}
