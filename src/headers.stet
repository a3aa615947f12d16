// Finds the headers that are embedded in an email's text: a block of labelled lines, a separator
// such as "--- Forwarded message ---", or both.
import unicode
import ./addresses
import ./labels { DateOrder, Field, Labels }
import ./lines { Line, skip_blanks }

// One field of a header, on the lines `start..end`.
pub data Entry { field: Field, label: Text, value: Text, start: Size, end: Size }

// A header on the lines `start..end`. `body_depth` is how deeply its message's text is quoted, and
// `date_order` is that of its language.
pub data Header {
  start: Size,
  end: Size,
  body_depth: Size,
  entries: List<Entry>,
  date_order: DateOrder?,
}

pub fn value_of(entries: [Entry], field: Field) -> Str? {
  entries.first_where(entry => entry.field == field)?.value
}

// Returns whether these could be an itinerary's From, To and Date, with a separator or a subject
// that only happens to be next to them.
pub fn may_be_itinerary(entries: [Entry], labels: Labels) -> Bool {
  value_of(entries, :from) is not none
    and value_of(entries, :to) is not none
    and entries.all(entry => match entry.field {
      :from | :to | :cc => not addresses.is_anywhere_in(entry.value)
      :date => not labels.is_sent(entry.label)
      :subject | :other => true
      :technical => false
    })
}

// Returns whether a header's last field could be the Date of an itinerary that goes on in `next`,
// the first line of its text. The line above a reply has no label, and its date is its own.
pub fn may_begin_itinerary(last: Entry, next: Line, labels: Labels) -> Bool {
  last.field == :date
    and not last.label.is_empty()
    and not labels.is_sent(last.label)
    and split_label(next.text) is some((label, _))
    and labels.field(label) is some(:from | :to)
}

// Returns whether a header only reaches its Date by way of unlisted fields, such as a flight
// number. A saved email's own header has none, since what no list names there is technical.
pub fn has_date_after_unlisted(entries: [Entry], labels: Labels) -> Bool {
  at = entries.find_where(entry => entry.field == :date) else return false
  above = entries.get(at - 1) else return false
  above.field == :other
    and labels.field(above.label) is none
    and not labels.is_sent(entries[at].label)
}

// Says whether an entry's first line begins with its label, and that's a label of its field. One
// that no list names can only be an `other` field.
spec fn Entry.is_written_in(self, lines: [Line], labels: Labels) -> Bool {
  @start < lines.size
    and split_label(lines[@start].text) is some((label, _))
    and label == @label
    and (labels.field(label) else :other) == @field
}

// Says whether a field is one that an itinerary's From, To and Date never are.
spec fn Entry.is_sign_of_mail(self, labels: Labels) -> Bool {
  match @field {
    :subject => true
    :date => labels.is_sent(@label)
    :from | :to | :cc => addresses.shows_mail(@value)
    :other | :technical => false
  }
}

// Says whether a header is a separator, or else has a From, a second field and a sign of mail.
pub spec fn Header.is_warranted(self, lines: [Line], labels: Labels) -> Bool {
  @start < lines.size
    and (every entry in @entries { entry.is_written_in(lines, labels) })
    and (is_separator(lines[@start].text, labels)
      or (@entries.any(entry => entry.field == :from)
        and @entries.any(entry => entry.field is :date | :to | :cc | :subject)
        and @entries.any(entry => entry.is_sign_of_mail(labels))))
}

// Returns the header that begins at line `start`, if there is one.
pub fn header_at(lines: [Line], start: Size, labels: Labels) -> Header? {
  require start < lines.size
  claim if result is some(header) { header.start == start and header.is_warranted(lines, labels) }

  first = lines[start]
  has_separator = is_separator(first.text, labels)
  block_start = if has_separator or is_rule(first.text) {
    skip_blanks(lines, start + 1)
  } else {
    start
  }

  var entries = block_at(lines, block_start, labels)
  if with_from_wrapped(entries, lines, labels) is some(wrapped)
      and is_header(wrapped, lines, has_separator, labels) {
    entries = wrapped
  }

  if is_header(entries, lines, has_separator, labels) and entries.last() is some(last) {
    date_order = labels.date_order(entries.map(entry => entry.label[..]))
    return Header {
      start,
      end: last.end,
      body_depth: lines[block_start].depth,
      entries,
      date_order,
    }
  }

  if not has_separator { return none }

  // Something was forwarded, though its header is gone.
  body_depth = max(first.depth, lines.get(block_start)?.depth else 0)
  Header { start, end: start + 1, body_depth, entries: [], date_order: none }
}

// Decides whether labelled lines are a header. An itinerary has From, To and Date too, so they
// also need something that only mail has: a separator, an address, a "Sent" or a subject.
fn is_header(entries: [Entry], lines: [Line], has_separator: Bool, labels: Labels) -> Bool {
  sender = value_of(entries, :from)
  has_subject = entries.any(entry => entry.field == :subject)
  others = entries.count(entry => entry.field is :date | :to | :cc | :subject)
  if has_separator and has_subject { return true }
  if sender is none { return false }
  if has_separator { return true }

  is_mail = entries.any(entry => entry.is_sent(labels))
    or (others >= 1 and entries.any(entry => entry.has_own_address(lines)))
    or (others >= 2 and has_subject and not has_borrowed_subject(entries, lines, labels))
  is_mail and not ends_itinerary(lines, entries[0], labels)
}

fn Entry.is_sent(self, labels: Labels) -> Bool { @field == :date and labels.is_sent(@label) }

// Returns whether a block's subject is really the start of the header below, which has an address.
fn has_borrowed_subject(entries: [Entry], lines: [Line], labels: Labels) -> Bool {
  from = entries.find_where(entry => entry.field == :from) else return false
  subject = entries[from..].first_where(entry => entry.field == :subject) else return false
  below = block_at(lines, subject.start, labels)
  has_from_address(below) or has_from_address(with_from_wrapped(below, lines, labels) else [])
}

fn has_from_address(entries: [Entry]) -> Bool {
  addresses.shows_mail(value_of(entries, :from) else "")
}

// A line like "Questions? Write to a@b" below "To: Rome" can pass for the rest of the recipients.
// So their address has to be on the field's own line, or wrapped right at its bracket.
fn Entry.has_own_address(self, lines: [Line]) -> Bool {
  if @field is not :from | :to | :cc or not addresses.shows_mail(@value) { return false }

  own = lines[@start].text
  @field == :from
    or addresses.is_more_than_contact_in(split_label(own)?.1 else "")
    or own.ends_with("<")
    or (@start + 1 < @end and lines[@start + 1].text.starts_with("<"))
}

// Returns whether a block's first field is really the To or the Date of an itinerary, whose From is
// among the labelled lines just above it.
fn ends_itinerary(lines: [Line], first: Entry, labels: Labels) -> Bool {
  if first.field is not :to | :date or labels.is_sent(first.label) { return false }

  is_double_spaced = lines.get(first.end)?.is_blank() else false
  var seen: List<Field> = [first.field]
  for line in reverse lines[..first.start] {
    if line.is_blank() and is_double_spaced { continue }
    if line.depth != lines[first.start].depth { return false }
    (label, value) = split_label(line.text) else return false
    field = labels.field(label) else continue
    if field == :from { return not addresses.shows_mail(value) }
    if field is not :to | :date or seen.has(field) { return false }
    seen.push(field)
  }

  false
}

// Some programs run a header's fields together, as in "From: Ann <a@b>To: Bob <c@d>Sent: 3 May".
// This takes each one out of the From. They share its lines, and a subject runs to the end.
pub fn untangled(entries: [Entry], labels: Labels) -> List<Entry> {
  var all = List<Entry>(), seen = Set.of(entries.map(entry => entry.field))
  for entry in entries {
    var current = entry
    while entry.field == :from
        and current.field != :subject
        and split_at_label(current.value, seen, labels) is some((before, label, field, value)) {
      all.push(Entry { ..current, value: before })
      seen.add(field)
      current = Entry { ..entry, field, label, value }
    }

    all.push(current)
  }

  all
}

// A label has at most this many bytes, when it's looked for in the middle of a line.
const max_label_bytes = 40

// Splits a value around the first label in it that's for a date, a recipient or a subject, and
// isn't for one of the fields in `seen`.
fn split_at_label(text: Str, seen: Set<Field>, labels: Labels) -> (Text, Text, Field, Text)? {
  for (colon, c) in unicode.char_indices(text) {
    if not (c is ':' | '：') { continue }

    // A label may follow a value with no space, but not in the middle of a word.
    tail = text[..colon].last_bytes(max_label_bytes)
    var previous = ' '
    for (at, first) in unicode.char_indices(tail) {
      begins_word = not unicode.is_letter(previous)
        or (unicode.is_upper(first) and not unicode.is_upper(previous))
      previous = first
      start = colon - tail.size + at
      if start == 0 or not begins_word { continue }

      label = trim_bold(tail[at..])
      if labels.field(label) is some(field)
          and field is :date | :to | :cc | :subject
          and not seen.has(field) {
        return (trim_bold(text[..start]), label, field, trim_bold(text[colon + c.utf8_size()..]))
      }
    }
  }

  none
}

fn is_decoration(c: Char) -> Bool { c.is_space() or c is '-' | '_' | '=' | '*' | '—' | '–' }

// A line like ________, which Outlook puts above a header.
fn is_rule(text: Str) -> Bool { text.size >= 5 and text.chars.all(c => is_decoration(c)) }

// The phrase needs its dashes or its colon, or it could be the end of a wrapped sentence.
fn is_separator(text: Str, labels: Labels) -> Bool {
  phrase = unicode.trim_where(text, c => is_decoration(c) or c is ':' | '：')
  phrase.size < text.size and labels.is_separator(phrase)
}

// Splits "Von: Ann", "De : Ann" or "*From:* Ann" into its label and its value.
fn split_label(text: Str) -> (Str, Str)? {
  (label, rest) = unicode.split_prefix_where(text, c => not (c is ':' | '：'))
  value = try (rest.strip_prefix(":") else rest.strip_prefix("："))
  (trim_bold(label), trim_bold(value))
}

fn trim_bold(text: Str) -> Str { unicode.trim_where(text, c => c.is_space() or c == '*') }

// Returns the field that begins at line `at`, if that's quoted `depth` times.
fn entry_at(lines: [Line], at: Size, depth: Size, labels: Labels) -> Entry? {
  line = try lines.get(at)
  if line.depth != depth { return none }
  (label, value) = try split_label(line.text)
  Entry { field: try labels.field(label), label, value, start: at, end: at + 1 }
}

// Returns the fields on consecutive lines from `start`. If `is_from_wrapped`, the From takes in the
// line below it.
fn block_at(
  lines: [Line],
  start: Size,
  labels: Labels,
  is_from_wrapped: Bool = false,
) -> List<Entry> {
  claim every entry in result { entry.is_written_in(lines, labels) }

  depth = lines.get(start)?.depth else return []
  var entries = List<Entry>(), at = start, is_double_spaced = false
  loop {
    found = entry_at(lines, at, depth, labels) else {
      (unlisted, next) = unlisted_at(lines, at, entries, is_double_spaced, labels) else break
      entries.append(unlisted)
      at = next
      continue
    }

    if entries.any(earlier => is_repeat(earlier, found)) {
      // Lines such as "Date: 3 May" can end the text above a header, without being part of it.
      // An itinerary has no subject, so a block that begins with its only one is a header too.
      first = entries[0].field
      is_whole =
        first == :from or found.field == :from or (first == :subject and found.field != :subject)
      return if is_whole { entries } else { above_unlisted(entries, labels) }
    }

    // A blank line after the first field alone means that it's the end of the text above.
    if is_double_spaced and entries.last()?.end == at { return above_unlisted(entries, labels) }

    var entry = found
    if is_from_wrapped and entry.field == :from { entry.add_line(lines[entry.end]) }
    while is_continuation(lines, entry, entries, labels) { entry.add_line(lines[entry.end]) }

    // Text that was once HTML may have a blank line after every field.
    at = entry.end
    if entries.is_empty() { is_double_spaced = lines.get(at)?.is_blank() else false }
    if is_double_spaced { at = skip_blanks(lines, at) }
    entries.push(entry)
  }

  entries
}

// Reads a block again, with the line below its From as the rest of that value. Any words could be
// there, so it takes a further field directly below them, and a "Sent" or a subject.
fn with_from_wrapped(entries: [Entry], lines: [Line], labels: Labels) -> List<Entry>? {
  claim if result is some(found) {
    every entry in found { entry.is_written_in(lines, labels) }
  }

  at = try entries.find_where(entry => entry.field == :from)
  from = entries[at]
  depth = lines[from.start].depth
  if from.end > from.start + 1 or not is_plain(lines, from.end, depth, labels) { return none }
  if label_and_value(lines[from.end].text) is not none { return none }

  next = try entry_at(lines, from.end + 1, depth, labels)
  if untangled(entries[..at + 1], labels).any(field => is_repeat(field, next)) { return none }

  wrapped = block_at(lines, entries[0].start, labels, is_from_wrapped: true)
  is_mail = wrapped.any(entry => entry.field == :subject or entry.is_sent(labels))
  if is_mail { wrapped } else { none }
}

// Returns what stands of a block that turns out to be no header. If it had unlisted fields, they
// were the start of the text below one.
fn above_unlisted(entries: [Entry], labels: Labels) -> List<Entry> {
  entries[..entries.find_where(entry => labels.field(entry.label) is none) else 0]
}

// How many fields that no list names a header may have in a row.
const max_unlisted = 3

// Returns the unlisted fields that begin at line `start`, and the line after them, if that has a
// field which the header still lacks. `earlier` has its fields so far.
fn unlisted_at(
  lines: [Line],
  start: Size,
  earlier: [Entry],
  is_double_spaced: Bool,
  labels: Labels,
) -> (List<Entry>, Size)? {
  claim if result is some((found, _)) {
    every entry in found { entry.is_written_in(lines, labels) }
  }

  depth = lines[(try earlier.first()).start].depth
  var unlisted = List<Entry>(), at = start
  while unlisted.size < max_unlisted
      and unlisted_entry_at(lines, at, depth, labels) is some(entry) {
    unlisted.push(entry)
    at = if is_double_spaced { skip_blanks(lines, at + 1) } else { at + 1 }
  }

  next = try entry_at(lines, at, depth, labels)
  fields = untangled(earlier, labels)
  if not addresses.is_anywhere_in(try value_of(fields, :from)) { return none }
  if fields.any(field => is_repeat(field, next)) { return none }

  // After a blank line, a bare To or Date is as likely an itinerary's, in the message's text.
  is_bare =
    next.field is :to | :date and not labels.is_sent(next.label) and not next.has_own_address(lines)
  if is_double_spaced and is_bare { none } else { (unlisted, at) }
}

// Reads a line like "Priority: High". A colon in a clock, a link or "[struck out: …]" ends no
// label.
fn unlisted_entry_at(lines: [Line], at: Size, depth: Size, labels: Labels) -> Entry? {
  if not is_plain(lines, at, depth, labels) { return none }
  text = lines[at].text
  (label, value) = try split_label(text)
  if label.is_empty() or value.is_empty() or label.has('[') { return none }
  if is_clock_or_link(text, label, value) { return none }
  Entry { field: :other, label, value, start: at, end: at + 1 }
}

// Returns whether the colon between `label` and `value` is that of a clock or a web link.
fn is_clock_or_link(text: Str, label: Str, value: Str) -> Bool {
  value.starts_with("//")
    or (label.bytes.last()?.is_digit() == true
      and value.bytes.first()?.is_digit() == true
      and text.contains("{label}:{value}"))
}

// Splits a line that begins with any label, listed or not. Its value may be empty. A colon in a
// clock, a link or brackets, as in "Ann [mailto:a@b]", ends no label.
pub fn label_and_value(text: Str) -> (Str, Str)? {
  (label, value) = try split_label(text)
  is_in_brackets = label.count("<") > label.count(">") or label.count("[") > label.count("]")
  if label.is_empty() or is_in_brackets or label.lower_ascii().ends_with("mailto") { return none }
  if is_clock_or_link(text, label, value) { none } else { (label, value) }
}

fn is_repeat(earlier: Entry, later: Entry) -> Bool {
  if later.field is :other | :technical {
    labels.fold(earlier.label) == labels.fold(later.label)
  } else {
    earlier.field == later.field
  }
}

fn Entry.add_line(edit self, line: Line) {
  if not @value.is_empty() and not @value.ends_with("<") { @value.add(" ") }
  @value.add(line.text)
  @end += 1
}

// Returns whether line `at` is plain text, quoted `depth` times, which could be part of a value.
fn is_plain(lines: [Line], at: Size, depth: Size, labels: Labels) -> Bool {
  line = lines.get(at) else return false
  not (line.is_blank() or line.depth != depth or is_rule(line.text) or line.text.ends_with(":"))
    and not is_separator(line.text, labels)
    and entry_at(lines, at, depth, labels) is none
}

// Mail programs cut a subject at about 255 characters, which wrap onto this many lines.
const max_subject_lines = 5

// Returns whether the line after an entry is the rest of its value, which was wrapped. `earlier`
// has the header's fields above it.
fn is_continuation(lines: [Line], entry: Entry, earlier: [Entry], labels: Labels) -> Bool {
  depth = lines[entry.start].depth
  if not is_plain(lines, entry.end, depth, labels) { return false }

  line = lines[entry.end]
  is_open = ["<", ",", ";"].any(mark => entry.value.ends_with(mark))
  if entry.field is :from | :to | :cc and (is_open or entry.value.is_empty()) { return true }
  if entry.field is :from | :to | :cc and line.text.starts_with("<") { return true }
  if entry.field is :to | :cc and line.text.has('@') { return true }

  // Otherwise it takes a further field to show that the header goes on.
  var after = entry.end + 1
  while entry.field == :subject
      and after < entry.start + max_subject_lines
      and is_plain(lines, after, depth, labels) {
    after += 1
  }

  next = entry_at(lines, after, depth, labels) else return false
  if after > entry.end + 1 {
    return next.field is :date | :to and value_of(earlier, next.field) is none
  }

  if entry.field == :from {
    // "Passenger: Ann <a@b>" isn't the rest of a name.
    (name, _) = line.text.cut('<')
    return not entry.value.has('@') and line.text.ends_with(">") and split_label(name) is none
  }

  // A date is too short to wrap, unless Outlook names its zone. A From begins the next header.
  is_long = entry.field != :date or (labels.is_sent(entry.label) and entry.value.has('('))
  is_long and next.field != :from
}
