// Finds the signatures and legal footers that a sender repeats at the end of their messages.
//
// Only repetition gets a line removed. The other tests here all hold it back, because people also
// repeat what matters most, such as the time of a flight.
import unicode
import ./dates
import ./ids { linked_ids }
import ./labels { Labels, fold }
import ./letters { Letter, Passage, SenderId, in_passage, key_of, paragraphs_of }
import ./lines { Line }
import ./times { Minute }
import ./tokens { Token }

// What makes two letters from one sender copies of one message.
pub type Copies = same_text | same_text_or_minute

spec fn are_copies(one: Letter, other: Letter, lines: [Line], copies: Copies) -> Bool {
  key_of(one.lines, lines) == key_of(other.lines, lines)
    or (copies == :same_text_or_minute and any minute in one.minutes { other.minutes.has(minute) })
}

// Says whether a line is in a passage of the letter `at` that the same known sender also has in
// a letter which is no copy of it.
pub spec fn is_repeated(
  letters: [Letter],
  lines: [Line],
  copies: Copies,
  at: Int,
  line: Size,
) -> Bool {
  claim if result {
    0 <= at < letters.size and letters[at].lines.size > 1 and letters[at].lines[1..].has(line)
  }

  0 <= at < letters.size and letters[at].sender is not none and any key: Text {
    letters[at].has_line_in(line, lines, key) and any other in letters {
      other.sender == letters[at].sender
        and not are_copies(other, letters[at], lines, copies)
        and other.has_passage(lines, key)
    }
  }
}

// Returns for each letter the lines to remove. `order` has the letters' indexes, oldest first.
pub fn find(
  letters: [Letter],
  order: [Size],
  lines: [Line],
  labels: Labels,
  copies: Copies = :same_text_or_minute,
) -> List<List<Size>> {
  claim result.size == letters.size
  claim every at, found in result {
    every line in found { is_repeated(letters, lines, copies, at, line) }
  }

  endings = List.filled_by(letters.size, at => {
    ending_of(letters[at], paragraphs_of(at, letters), lines, labels)
  })

  originals = originals_of(letters, lines, copies)
  repeated = repeats_in(endings, originals)
  only_copied = repeated.difference(shared_by_originals(endings, originals))
  removable = endings.map(ending => ending.removable(repeated, only_copied, lines, labels))
  prove every at, found in removable {
    every line in found { is_repeated(letters, lines, copies, at, line) }
  }

  spared = last_instructions(endings, removable, order, lines)
  removable.map(found => found.filter(line => not spared.has(line)))
}

// What two copies of a message may have in common.
type Likeness = text(Text) | minute(Minute)

// Gives all the copies of one message the same number. A copy of a copy is one too.
fn originals_of(letters: [Letter], lines: [Line], copies: Copies) -> List<Size> {
  claim result.size == letters.size
  claim every i, one in letters {
    every j, other in letters {
      if one.sender == other.sender and are_copies(one, other, lines, copies) {
        result[i] == result[j]
      }
    }
  }

  linked_ids(letters.map(letter => {
    text = (letter.sender, Likeness.text(key_of(letter.lines, lines)))
    if copies == :same_text { return [text] }
    letter.minutes.map(minute => (letter.sender, Likeness.minute(minute))) + [text]
  }))
}

// The part of a letter where a signature could be. `whole` is the key of all of the letter's text.
type Ending { sender: SenderId?, whole: Text, paragraphs: List<Paragraph> }

// `line_keys` has a key for each line if the paragraph comes after the sender has signed off, and
// is empty otherwise. `is_contact` says that it's the one with the sender's name and details.
type Paragraph { lines: List<Size>, key: Text, line_keys: List<Text>, is_contact: Bool }

fn Paragraph.is_signed(self) -> Bool { not @line_keys.is_empty() }

// Says whether a line is removed if the sender repeats this key.
spec fn Paragraph.files_under(self, line: Size, key: Text) -> Bool {
  (@key == key and @lines.has(line))
    or any at, each in @line_keys { each == key and @lines.get(at) == line }
}

spec fn Ending.files_under(self, line: Size, key: Text) -> Bool {
  any paragraph in @paragraphs { paragraph.files_under(line, key) }
}

spec fn Ending.has_key(self, key: Text) -> Bool {
  any paragraph in @paragraphs { paragraph.key == key or paragraph.line_keys.has(key) }
}

// How a line can show that the sender is signing off.
type Mark = closing | dashes | name

fn marks_of(letter: Letter, lines: [Line], labels: Labels) -> List<Mark?> {
  name = fold(letter.name)
  List.filled_by(letter.lines.size, at => {
    text = lines[letter.lines[at]].text
    phrase = unicode.trim_where(text, c => c.is_space() or unicode.is_punctuation_or_symbol(c))
    if text == "--" { return Mark.dashes }
    if labels.is_closing(phrase) { return Mark.closing }

    // Below "Passengers:", the sender's name is part of the message.
    is_listed = at > 0 and lines[letter.lines[at - 1]].text.ends_with(":")
    (lead, _) = unicode.split_prefix_where(phrase, c => not (c is '|' | '·' | '•'))
    if not is_listed and not name.is_empty() and fold(lead) == name { Mark.name } else { none }
  })
}

// Counts the lines that always stay: the first, and the one after a greeting like "Dear Ann,".
fn opening_size(letter: Letter, lines: [Line], labels: Labels) -> Size {
  first = lines[letter.lines.first() else return 0].text
  min(if is_greeting(first, labels) { 2 } else { 1 }, letter.lines.size)
}

fn is_greeting(text: Str, labels: Labels) -> Bool {
  if [",", "，", ":", "："].any(mark => text.ends_with(mark)) { return true }

  // "Hi, any news?" is already the message.
  (word, rest) = unicode.split_prefix_where(text, c => unicode.is_letter(c))
  labels.is_greeting(word) and not rest.ends_with("?") and not rest.ends_with(".")
}

// Returns where the sender signs off, and whether that's by a closing like "Kind regards".
fn sign_off(marks: [Mark?], opening: Size) -> (Size, Bool) {
  rest = marks[opening..]
  closing = rest.find_last_where(mark => mark == :closing)
  var at = closing
    else rest.find_where(mark => mark == :dashes)
    else rest.find_last_where(mark => mark == :name)
    else rest.size
  while 0 < at < rest.size and rest[at - 1] is not none { at -= 1 }
  (opening + at, closing is not none)
}

spec fn Paragraph.is_from(self, letter: Letter, lines: [Line]) -> Bool {
  @lines.size > 0
    and @line_keys.size <= @lines.size
    and (every line in @lines { letter.has_line_in(line, lines, @key) })
    and every at, key in @line_keys { letter.has_line_in(@lines[at], lines, key) }
}

fn ending_of(letter: Letter, whole_paragraphs: [Passage], lines: [Line], labels: Labels) -> Ending {
  proved require every each in whole_paragraphs { each.start < each.end <= letter.lines.size }
  claim result.sender == letter.sender and result.whole == key_of(letter.lines, lines)
  claim every line: Size {
    every key: Text {
      if result.files_under(line, key) { letter.has_line_in(line, lines, key) }
    }
  }

  claim every key: Text {
    if result.has_key(key) { letter.has_passage(lines, key) }
  }

  own = letter.lines
  marks = marks_of(letter, lines, labels)
  opening = opening_size(letter, lines, labels)
  (signed_at, has_closing) = sign_off(marks, opening)

  // What comes before a closing is the message itself, however often it's repeated.
  first = if has_closing { signed_at } else { opening }
  var paragraphs = List<Paragraph>()
  for part in cut_further(whole_paragraphs, own, signed_at, lines) {
    invariant every paragraph in paragraphs { paragraph.is_from(letter, lines) }

    (start, end) = (part.start, part.end)
    if start < first { continue }
    prove every at in start..end {
      letter.has_line_in(own[at], lines, key_of(own[start..end], lines))
    } by {
      in_passage(letter, start, end, at, lines, key_of(own[start..end], lines))
    }

    paragraphs.push(Paragraph {
      lines: own[start..end],
      key: key_of(own[start..end], lines),
      line_keys: if start >= signed_at { keys_by_line(letter, start, end, lines) } else { [] },
      is_contact: marks[start..end].any(mark => mark is not none)
        or marks[start - 1] is some(:closing | :dashes),
    })
  }

  ending = Ending { sender: letter.sender, whole: key_of(own, lines), paragraphs }
  proof keys_are_passages(ending, letter, lines)
  ending
}

// In an ending, the sign-off and a postscript begin a paragraph even with no blank line above them.
fn cut_further(
  paragraphs: [Passage],
  own: [Size],
  signed_at: Size,
  lines: [Line],
) -> List<Passage> {
  proved require every each in paragraphs { each.start < each.end <= own.size }
  claim every part in result { part.start < part.end <= own.size }

  var parts = List<Passage>()
  for whole in paragraphs {
    var start = whole.start
    for at in whole.start + 1..whole.end {
      if at != signed_at and not is_postscript(lines[own[at]]) { continue }
      parts.push(Passage { ..whole, start, end: at })
      start = at
    }

    parts.push(Passage { ..whole, start })
  }

  parts
}

proof fn keys_are_passages(ending: Ending, letter: Letter, lines: [Line]) {
  require every paragraph in ending.paragraphs { paragraph.is_from(letter, lines) }
  claim every key: Text {
    if ending.has_key(key) { letter.has_passage(lines, key) }
  }
}

fn keys_by_line(letter: Letter, start: Size, end: Size, lines: [Line]) -> List<Text> {
  proved require 1 <= start <= end <= letter.lines.size
  claim result.size == end - start
  claim every at, key in result { letter.has_line_in(letter.lines[start + at], lines, key) }

  var keys = List<Text>()
  for at in start..end {
    key = key_of(letter.lines[at..at + 1], lines)
    proof in_passage(letter, at, at + 1, at, lines, key)
    keys.push(key)
  }

  keys
}

// The pairs of a sender and a key that are in the endings of two different messages.
type Repeats = Set<(SenderId, Text)>

spec fn is_in_two(endings: [Ending], originals: [Size], sender: SenderId, key: Text) -> Bool {
  originals.size == endings.size and any i, one in endings {
    any j, other in endings {
      one.sender == sender
        and other.sender == sender
        and originals[i] != originals[j]
        and one.has_key(key)
        and other.has_key(key)
    }
  }
}

fn Ending.keys(self) -> List<Text> {
  claim every key in result { @has_key(key) }

  @paragraphs.flat_map(paragraph => paragraph.line_keys + [paragraph.key])
}

fn repeats_in(endings: [Ending], originals: [Size]) -> Repeats {
  proved require originals.size == endings.size
  claim every (sender, key) in result { is_in_two(endings, originals, sender, key) }

  var wholes = Set<(SenderId, Text)>(), first_seen = Map<(SenderId, Text), Int>()
  var repeats = Repeats()
  for at, ending in endings {
    sender = ending.sender else continue

    // A second copy of one message says nothing about which part is the signature.
    if not wholes.add((sender, ending.whole)) { continue }
    for key in ending.keys() {
      invariant every (who, what) in repeats { is_in_two(endings, originals, who, what) }
      invariant every (who, what), first in first_seen {
        0 <= first <= at and endings[first].sender == who and endings[first].has_key(what)
      }

      earlier = first_seen.get_or_insert((sender, key), at)
      if originals[earlier] != originals[at] { repeats.add((sender, key)) }
    }
  }

  repeats
}

// A message that holds all of another may be its copy, with a gateway's warning or a forwarder's
// footer added. This returns the keys in two different messages of which neither holds the other.
fn shared_by_originals(endings: [Ending], originals: [Size]) -> Repeats {
  var longest_seen = Map<(SenderId, Text), Int>(), shared = Repeats()
  for at, ending in endings {
    sender = ending.sender else continue

    // Two messages are compared once, however many paragraphs they share.
    var copies = Map<Int, Bool>()
    for key in ending.keys() {
      if shared.has((sender, key)) { continue }

      edit earlier = longest_seen.get_or_insert((sender, key), at)
      other = endings[earlier].whole
      is_copy = copies.get_or_insert_by(earlier, () => {
        originals[earlier] == originals[at]
          or ending.whole.contains(other)
          or other.contains(ending.whole)
      })

      if not is_copy { shared.add((sender, key)) }
      if ending.whole.size > other.size { earlier = at }
    }
  }

  shared
}

// Without a sign-off to show where the message ends, a paragraph that's `only_copied` stays.
fn Ending.removable(
  self,
  repeats: Repeats,
  only_copied: Repeats,
  lines: [Line],
  labels: Labels,
) -> List<Size> {
  claim every line in result {
    @sender is some(sender)
      and any key: Text { @files_under(line, key) and repeats.has((sender, key)) }
  }

  sender = @sender else return []
  var found = List<Size>(), is_at_end = true
  for paragraph in reverse @paragraphs {
    invariant every line in found {
      any key: Text { @files_under(line, key) and repeats.has((sender, key)) }
    }

    if not paragraph.is_signed() and (not is_at_end or only_copied.has((sender, paragraph.key))) {
      break
    }

    if paragraph.must_stay(lines, labels) {
      is_at_end = false
    } else if repeats.has((sender, paragraph.key)) {
      found.extend(paragraph.lines)
    } else {
      is_at_end = false
      for at, key in paragraph.line_keys {
        invariant every line in found {
          any its: Text { @files_under(line, its) and repeats.has((sender, its)) }
        }

        if repeats.has((sender, key)) { found.push(paragraph.lines[at]) }
      }
    }
  }

  found
}

// A short paragraph that never follows a sign-off could be an instruction as well as a footer. This
// returns its lines in the last letter that would lose it, where it stays.
fn last_instructions(
  endings: [Ending],
  removable: [List<Size>],
  order: [Size],
  lines: [Line],
) -> Set<Size> {
  lost = Set.of(removable.join([]))
  signed = keys_after_sign_offs(endings)
  var latest = Map<(SenderId, Text), Size>(), spared = Set<Size>()
  for at in reverse order {
    sender = endings[at].sender else continue
    for paragraph in endings[at].paragraphs {
      if paragraph.is_signed() or not lost.has(paragraph.lines[0]) or paragraph.is_long(lines) {
        continue
      }

      // Elsewhere it may touch a closing, and so be only some lines of a paragraph.
      is_footer = signed.has((sender, paragraph.key))
        or paragraph.lines.all(line => signed.has((sender, key_of([line], lines))))
      if not is_footer and latest.get_or_insert((sender, paragraph.key), at) == at {
        spared.extend(paragraph.lines)
      }
    }
  }

  spared
}

fn keys_after_sign_offs(endings: [Ending]) -> Set<(SenderId, Text)> {
  var keys = Set<(SenderId, Text)>()
  for ending in endings {
    sender = ending.sender else continue
    for paragraph in ending.paragraphs {
      if not paragraph.is_signed() { continue }
      for key in paragraph.line_keys + [paragraph.key] { keys.add((sender, key)) }
    }
  }

  keys
}

fn is_postscript(line: Line) -> Bool {
  (word, _) = unicode.split_prefix_where(line.text, c => c == '.' or unicode.is_letter(c))
  word.replace(".", "").upper_ascii() is "PS" | "PPS" | "NB"
}

// From this many words on, a paragraph may be small print, even if it has one date or code.
const small_print_words = 30

fn Paragraph.is_long(self, lines: [Line]) -> Bool {
  @lines.sum(at => unicode.words(lines[at].text).size) >= small_print_words
}

// A postscript stays, and so do the details of a trip.
fn Paragraph.must_stay(self, lines: [Line], labels: Labels) -> Bool {
  if is_postscript(lines[@lines[0]]) { return true }

  text = @lines.map(at => lines[at].text).join(" ")
  words = unicode.split_where(text, c => not (c is '0'..='9') and not unicode.is_letter(c))
  clocks = count_clocks(text)
  details = [
    @lines.any(at => dates.read(lines[at].text, labels) is not none),
    clocks > 0,
    words.any(word => is_booking_code(word)),
  ]
  found = details.count(is_there => is_there)
  if @is_long(lines) { return found >= 2 }

  // Contact details may have a company's number, or opening hours, which take two clocks.
  if @is_contact { found >= 2 or clocks == 1 } else { found >= 1 }
}

fn count_clocks(text: Str) -> Int {
  parts = tokens.split(text)
  var count = 0
  for at in 0..parts.size {
    [hour, Token { text: ":" | "h", .. }, minute, ..] = parts[at..] else continue
    if hour.number(1, 2) is not none and minute.number(2, 2) is not none { count += 1 }
  }

  count
}

// A flight number or a reference, such as LH1234 or X7K9QP.
fn is_booking_code(word: Str) -> Bool {
  digits = word.bytes.count(byte => byte.is_digit())
  capitals = word.bytes.count(byte => byte is 'A'..='Z')
  5 <= word.size <= 8 and digits > 0 and capitals > 0 and digits + capitals == word.size
}
