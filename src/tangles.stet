// Some programs run a header's fields together, as in "From: Ann <a@b>To: Bob <c@d>Sent: 3 May".
import unicode
import ./fields { Entry, trim_bold }
import ./labels { Field, Labels }

// Takes such fields out of the From. They share its lines, and a subject runs to the end.
pub fn untangled(entries: [Entry], labels: Labels) -> List<Entry> {
  var all = List<Entry>(), seen = Set.of(entries.map(entry => entry.field))
  for entry in entries {
    var current = entry
    while entry.field == :from
        and current.field != :subject
        and split_at_label(current.value, seen, labels) is some((before, label, field, value)) {
      all.push(Entry { ..current, value: before })
      seen.add(field)
      current = Entry { ..entry, field, label, value }
    }

    all.push(current)
  }

  all
}

// A label has at most this many bytes, when it's looked for in the middle of a line.
const max_label_bytes = 40

// Splits a value around the first label in it that's for a date, a recipient or a subject, and
// isn't for one of the fields in `seen`.
fn split_at_label(text: Str, seen: Set<Field>, labels: Labels) -> (Text, Text, Field, Text)? {
  for (colon, c) in unicode.char_indices(text) {
    if not (c is ':' | '：') { continue }

    // A label may follow a value with no space, but not in the middle of a word.
    tail = text[..colon].last_bytes(max_label_bytes)
    var previous = ' '
    for (at, first) in unicode.char_indices(tail) {
      begins_word = not unicode.is_letter(previous)
        or (unicode.is_upper(first) and not unicode.is_upper(previous))
      previous = first
      start = colon - tail.size + at
      if start == 0 or not begins_word { continue }

      label = trim_bold(tail[at..])
      if labels.field(label) is some(field)
          and field is :date | :to | :cc | :subject
          and not seen.has(field) {
        return (trim_bold(text[..start]), label, field, trim_bold(text[colon + c.utf8_size()..]))
      }
    }
  }

  none
}
