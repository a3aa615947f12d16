// Reads a single field of a header, such as "From: Ann".
import unicode
import ./addresses
import ./labels { Field, Labels }
import ./lines { Line }
import ./separators { is_rule, is_separator }

// One field of a header, on the lines `start..end`.
pub data Entry { field: Field, label: Text, value: Text, start: Size, end: Size }

pub fn value_of(entries: [Entry], field: Field) -> Str? {
  entries.first_where(entry => entry.field == field)?.value
}

// Says whether an entry's first line begins with its label, and that's a label of its field. One
// that no list names can only be an `other` field.
pub spec fn Entry.is_written_in(self, lines: [Line], labels: Labels) -> Bool {
  @start < lines.size
    and split_label(lines[@start].text) is some((label, _))
    and label == @label
    and (labels.field(label) else :other) == @field
}

// Says whether a field is one that an itinerary's From, To and Date never are.
pub spec fn Entry.is_sign_of_mail(self, labels: Labels) -> Bool {
  match @field {
    :subject => true
    :date => labels.is_sent(@label)
    :from | :to | :cc => addresses.shows_mail(@value)
    :other | :technical => false
  }
}

pub fn Entry.is_sent(self, labels: Labels) -> Bool { @field == :date and labels.is_sent(@label) }

// A line like "Questions? Write to a@b" below "To: Rome" can pass for the rest of the recipients.
// So their address has to be on the field's own line, or wrapped right at its bracket.
pub fn Entry.has_own_address(self, lines: [Line]) -> Bool {
  if @field is not :from | :to | :cc or not addresses.shows_mail(@value) { return false }

  own = lines[@start].text
  @field == :from
    or addresses.is_more_than_contact_in(split_label(own)?.1 else "")
    or own.ends_with("<")
    or (@start + 1 < @end and lines[@start + 1].text.starts_with("<"))
}

pub fn Entry.add_line(edit self, line: Line) {
  if not @value.is_empty() and not @value.ends_with("<") { @value.add(" ") }
  @value.add(line.text)
  @end += 1
}

pub fn is_repeat(earlier: Entry, later: Entry) -> Bool {
  if later.field is :other | :technical {
    labels.fold(earlier.label) == labels.fold(later.label)
  } else {
    earlier.field == later.field
  }
}

// Returns the field that begins at line `at`, if that's quoted `depth` times.
pub fn entry_at(lines: [Line], at: Size, depth: Size, labels: Labels) -> Entry? {
  line = try lines.get(at)
  if line.depth != depth { return none }
  (label, value) = try split_label(line.text)
  Entry { field: try labels.field(label), label, value, start: at, end: at + 1 }
}

// Returns whether line `at` is plain text, quoted `depth` times, which could be part of a value.
pub fn is_plain(lines: [Line], at: Size, depth: Size, labels: Labels) -> Bool {
  line = lines.get(at) else return false
  not (line.is_blank() or line.depth != depth or is_rule(line.text) or line.text.ends_with(":"))
    and not is_separator(line.text, labels)
    and entry_at(lines, at, depth, labels) is none
}

// Splits "Von: Ann", "De : Ann" or "*From:* Ann" into its label and its value.
pub fn split_label(text: Str) -> (Str, Str)? {
  (label, rest) = unicode.split_prefix_where(text, c => not (c is ':' | '：'))
  value = try (rest.strip_prefix(":") else rest.strip_prefix("："))
  (trim_bold(label), trim_bold(value))
}

pub fn trim_bold(text: Str) -> Str { unicode.trim_where(text, c => c.is_space() or c == '*') }

// Splits a line at a label that no list has to name. The colon of a clock or a web link ends none.
fn split_any_label(text: Str) -> (Str, Str)? {
  (label, value) = try split_label(text)
  is_clock = label.bytes.last()?.is_digit() == true
    and value.bytes.first()?.is_digit() == true
    and text.contains("{label}:{value}")
  if label.is_empty() or is_clock or value.starts_with("//") { none } else { (label, value) }
}

// Reads a line like "Priority: High" as a field. A wrong guess moves a line of text into a header,
// so any [ in the label rules it out, as in "Gate [struck out: B2]". An open < doesn't, so a header
// can go on below a line like "Tejo <mailto:a@b>".
pub fn unlisted_entry_at(lines: [Line], at: Size, depth: Size, labels: Labels) -> Entry? {
  if not is_plain(lines, at, depth, labels) { return none }
  (label, value) = try split_any_label(lines[at].text)
  if value.is_empty() or label.has('[') { return none }
  Entry { field: :other, label, value, start: at, end: at + 1 }
}

// Splits a line of text that has a label of its own, and perhaps no value. Missing one can remove a
// detail that changes, so brackets may close inside it, as in "Price [EUR]: 50". But a colon inside
// brackets or after "mailto" is an address's, which may be the rest of a wrapped From.
pub fn label_and_value(text: Str) -> (Str, Str)? {
  (label, value) = try split_any_label(text)
  is_in_brackets = label.count("<") > label.count(">") or label.count("[") > label.count("]")
  if is_in_brackets or label.lower_ascii().ends_with("mailto") { none } else { (label, value) }
}

test "an unlisted field and a labelled line of text differ on brackets, mailto and empty values" {
  (text, is_field, has_label) = each(
    ("Priority: High", true, true),
    ("Price [EUR]: 50", false, true),
    ("Status:", false, true),
    ("Tejo <mailto:a@b>", true, false),
    ("mailto:a@b", true, false),
    ("Gate [struck out: B2]", false, false),
    ("It leaves at 10:15", false, false),
    ("See https://x.example", false, false),
  )
  expect (unlisted_entry_at([Line(text)], 0, 0, labels.built_in) is not none) == is_field
  expect (label_and_value(text) is not none) == has_label
}
