// Reads the end of a letter, where a signature could be: where its sender signs off, and which of
// its paragraphs have to stay however often they're repeated.
import unicode
import ./dates
import ./labels { Labels, fold }
import ./letters { Letter, Passage, SenderId, in_passage, key_of, paragraphs_of }
import ./lines { Line }
import ./tokens { Token }

// The part of a letter where a signature could be.
pub data Ending { sender: SenderId?, paragraphs: List<Paragraph> }

// `line_keys` has a key for each line if the paragraph comes after the sender has signed off, and
// is empty otherwise. `is_contact` says that it's the one with the sender's name and details.
pub data Paragraph { lines: List<Size>, key: Text, line_keys: List<Text>, is_contact: Bool }

pub fn Paragraph.is_signed(self) -> Bool { not @line_keys.is_empty() }

// Says whether a line is removed if the sender repeats this key.
pub spec fn Paragraph.files_under(self, line: Size, key: Text) -> Bool {
  (@key == key and @lines.has(line))
    or any at, each in @line_keys { each == key and @lines.get(at) == line }
}

pub spec fn Ending.files_under(self, line: Size, key: Text) -> Bool {
  any paragraph in @paragraphs { paragraph.files_under(line, key) }
}

pub spec fn Ending.has_key(self, key: Text) -> Bool {
  any paragraph in @paragraphs { paragraph.key == key or paragraph.line_keys.has(key) }
}

pub fn Ending.keys(self) -> List<Text> {
  claim every key in result { @has_key(key) }

  @paragraphs.flat_map(paragraph => paragraph.line_keys + [paragraph.key])
}

// Says whether an ending has its letter's sender, and is filed under passages of that letter.
pub spec fn Ending.is_of(self, letter: Letter, lines: [Line]) -> Bool {
  @sender == letter.sender
    and (every line: Size {
      every key: Text {
        if @files_under(line, key) { letter.has_line_in(line, lines, key) }
      }
    })
    and every key: Text {
      if @has_key(key) { letter.has_passage(lines, key) }
    }
}

pub fn endings_of(letters: [Letter], lines: [Line], labels: Labels) -> List<Ending> {
  claim result.size == letters.size
  claim every at, ending in result { ending.is_of(letters[at], lines) }

  List.filled_by(letters.size, at => {
    ending_of(letters[at], paragraphs_of(at, letters), lines, labels)
  })
}

fn ending_of(letter: Letter, whole_paragraphs: [Passage], lines: [Line], labels: Labels) -> Ending {
  proved require every each in whole_paragraphs { each.start < each.end <= letter.lines.size }
  claim result.is_of(letter, lines)

  own = letter.lines
  marks = marks_of(letter, lines, labels)
  opening = opening_size(letter, lines, labels)
  (signed_at, has_closing) = sign_off(marks, opening)

  // What comes before a closing is the message itself, however often it's repeated.
  first = if has_closing { signed_at } else { opening }
  var paragraphs = List<Paragraph>()
  for part in cut_further(whole_paragraphs, own, signed_at, lines) {
    invariant every paragraph in paragraphs { paragraph.is_from(letter, lines) }

    (start, end) = (part.start, part.end)
    if start < first { continue }
    prove every at in start..end {
      letter.has_line_in(own[at], lines, key_of(own[start..end], lines))
    } by {
      in_passage(letter, start, end, at, lines, key_of(own[start..end], lines))
    }

    paragraphs.push(Paragraph {
      lines: own[start..end],
      key: key_of(own[start..end], lines),
      line_keys: if start >= signed_at { keys_by_line(letter, start, end, lines) } else { [] },
      is_contact: marks[start..end].any(mark => mark is not none)
        or marks[start - 1] is some(:closing | :dashes),
    })
  }

  ending = Ending { sender: letter.sender, paragraphs }
  proof keys_are_passages(ending, letter, lines)
  ending
}

// In an ending, the sign-off and a postscript begin a paragraph even with no blank line above them.
fn cut_further(
  paragraphs: [Passage],
  own: [Size],
  signed_at: Size,
  lines: [Line],
) -> List<Passage> {
  proved require every each in paragraphs { each.start < each.end <= own.size }
  claim every part in result { part.start < part.end <= own.size }

  var parts = List<Passage>()
  for whole in paragraphs {
    var start = whole.start
    for at in whole.start + 1..whole.end {
      if at != signed_at and not is_postscript(lines[own[at]]) { continue }
      parts.push(Passage { ..whole, start, end: at })
      start = at
    }

    parts.push(Passage { ..whole, start })
  }

  parts
}

spec fn Paragraph.is_from(self, letter: Letter, lines: [Line]) -> Bool {
  @lines.size > 0
    and @line_keys.size <= @lines.size
    and (every line in @lines { letter.has_line_in(line, lines, @key) })
    and every at, key in @line_keys { letter.has_line_in(@lines[at], lines, key) }
}

proof fn keys_are_passages(ending: Ending, letter: Letter, lines: [Line]) {
  require every paragraph in ending.paragraphs { paragraph.is_from(letter, lines) }
  claim every key: Text {
    if ending.has_key(key) { letter.has_passage(lines, key) }
  }
}

fn keys_by_line(letter: Letter, start: Size, end: Size, lines: [Line]) -> List<Text> {
  proved require 1 <= start <= end <= letter.lines.size
  claim result.size == end - start
  claim every at, key in result { letter.has_line_in(letter.lines[start + at], lines, key) }

  var keys = List<Text>()
  for at in start..end {
    key = key_of(letter.lines[at..at + 1], lines)
    proof in_passage(letter, at, at + 1, at, lines, key)
    keys.push(key)
  }

  keys
}

// How a line can show that the sender is signing off.
type Mark = closing | dashes | name

fn marks_of(letter: Letter, lines: [Line], labels: Labels) -> List<Mark?> {
  name = fold(letter.name)
  List.filled_by(letter.lines.size, at => {
    text = lines[letter.lines[at]].text
    phrase = unicode.trim_where(text, c => c.is_space() or unicode.is_punctuation_or_symbol(c))
    if text == "--" { return Mark.dashes }
    if labels.is_closing(phrase) { return Mark.closing }

    // Below "Passengers:", the sender's name is part of the message.
    is_listed = at > 0 and lines[letter.lines[at - 1]].text.ends_with(":")
    (lead, _) = unicode.split_prefix_where(phrase, c => not (c is '|' | '·' | '•'))
    if not is_listed and not name.is_empty() and fold(lead) == name { Mark.name } else { none }
  })
}

// Counts the lines that always stay: the first, and the one after a greeting like "Dear Ann,".
fn opening_size(letter: Letter, lines: [Line], labels: Labels) -> Size {
  first = lines[letter.lines.first() else return 0].text
  min(if is_greeting(first, labels) { 2 } else { 1 }, letter.lines.size)
}

fn is_greeting(text: Str, labels: Labels) -> Bool {
  if [",", "，", ":", "："].any(mark => text.ends_with(mark)) { return true }

  // "Hi, any news?" is already the message.
  (word, rest) = unicode.split_prefix_where(text, c => unicode.is_letter(c))
  labels.is_greeting(word) and not rest.ends_with("?") and not rest.ends_with(".")
}

// Returns where the sender signs off, and whether that's by a closing like "Kind regards".
fn sign_off(marks: [Mark?], opening: Size) -> (Size, Bool) {
  rest = marks[opening..]
  closing = rest.find_last_where(mark => mark == :closing)
  var at = closing
    else rest.find_where(mark => mark == :dashes)
    else rest.find_last_where(mark => mark == :name)
    else rest.size
  while 0 < at < rest.size and rest[at - 1] is not none { at -= 1 }
  (opening + at, closing is not none)
}

fn is_postscript(line: Line) -> Bool {
  (word, _) = unicode.split_prefix_where(line.text, c => c == '.' or unicode.is_letter(c))
  word.replace(".", "").upper_ascii() is "PS" | "PPS" | "NB"
}

// From this many words on, a paragraph may be small print, even if it has one date or code.
const small_print_words = 30

pub fn Paragraph.is_long(self, lines: [Line]) -> Bool {
  @lines.sum(at => unicode.words(lines[at].text).size) >= small_print_words
}

// A postscript stays, and so do the details of a trip.
pub fn Paragraph.must_stay(self, lines: [Line], labels: Labels) -> Bool {
  if is_postscript(lines[@lines[0]]) { return true }

  text = @lines.map(at => lines[at].text).join(" ")
  words = unicode.split_where(text, c => not (c is '0'..='9') and not unicode.is_letter(c))
  clocks = count_clocks(text)
  details = [
    @lines.any(at => dates.read(lines[at].text, labels) is not none),
    clocks > 0,
    words.any(word => is_booking_code(word)),
  ]
  found = details.count(is_there => is_there)
  if @is_long(lines) { return found >= 2 }

  // Contact details may have a company's number, or opening hours, which take two clocks.
  if @is_contact { found >= 2 or clocks == 1 } else { found >= 1 }
}

fn count_clocks(text: Str) -> Int {
  parts = tokens.split(text)
  var count = 0
  for at in 0..parts.size {
    [hour, Token { text: ":" | "h", .. }, minute, ..] = parts[at..] else continue
    if hour.number(1, 2) is not none and minute.number(2, 2) is not none { count += 1 }
  }

  count
}

// A flight number or a reference, such as LH1234 or X7K9QP.
fn is_booking_code(word: Str) -> Bool {
  digits = word.bytes.count(byte => byte.is_digit())
  capitals = word.bytes.count(byte => byte is 'A'..='Z')
  5 <= word.size <= 8 and digits > 0 and capitals > 0 and digits + capitals == word.size
}
