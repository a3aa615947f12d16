// Reads a block of fields on consecutive lines. Whether that's a header is for headers.stet to say.
import ./addresses
import ./fields {
  Entry, entry_at, is_plain, is_repeat, label_and_value, unlisted_entry_at, value_of,
}
import ./labels { Labels }
import ./lines { Line, skip_blanks }
import ./tangles { untangled }
import ./wraps { is_continuation }

// Returns the fields on consecutive lines from `start`. If `is_from_wrapped`, the From takes in the
// line below it.
pub fn block_at(
  lines: [Line],
  start: Size,
  labels: Labels,
  is_from_wrapped: Bool = false,
) -> List<Entry> {
  claim every entry in result { entry.is_written_in(lines, labels) }

  depth = lines.get(start)?.depth else return []
  var entries = List<Entry>(), at = start, is_double_spaced = false
  loop {
    found = entry_at(lines, at, depth, labels) else {
      (unlisted, next) = unlisted_at(lines, at, entries, is_double_spaced, labels) else break
      entries.append(unlisted)
      at = next
      continue
    }

    if entries.any(earlier => is_repeat(earlier, found)) {
      // Lines such as "Date: 3 May" can end the text above a header, without being part of it.
      // An itinerary has no subject, so a block that begins with its only one is a header too.
      first = entries[0].field
      is_whole =
        first == :from or found.field == :from or (first == :subject and found.field != :subject)
      return if is_whole { entries } else { above_unlisted(entries, labels) }
    }

    // A blank line after the first field alone means that it's the end of the text above.
    if is_double_spaced and entries.last()?.end == at { return above_unlisted(entries, labels) }

    var entry = found
    if is_from_wrapped and entry.field == :from { entry.add_line(lines[entry.end]) }
    while is_continuation(lines, entry, entries, labels) { entry.add_line(lines[entry.end]) }

    // Text that was once HTML may have a blank line after every field.
    at = entry.end
    if entries.is_empty() { is_double_spaced = lines.get(at)?.is_blank() else false }
    if is_double_spaced { at = skip_blanks(lines, at) }
    entries.push(entry)
  }

  entries
}

// Reads a block again, with the line below its From as the rest of that value. Any words could be
// there, so it takes a further field directly below them, and a "Sent" or a subject.
pub fn with_from_wrapped(entries: [Entry], lines: [Line], labels: Labels) -> List<Entry>? {
  claim if result is some(found) {
    every entry in found { entry.is_written_in(lines, labels) }
  }

  at = try entries.find_where(entry => entry.field == :from)
  from = entries[at]
  depth = lines[from.start].depth
  if from.end > from.start + 1 or not is_plain(lines, from.end, depth, labels) { return none }
  if label_and_value(lines[from.end].text) is not none { return none }

  next = try entry_at(lines, from.end + 1, depth, labels)
  if untangled(entries[..at + 1], labels).any(field => is_repeat(field, next)) { return none }

  wrapped = block_at(lines, entries[0].start, labels, is_from_wrapped: true)
  is_mail = wrapped.any(entry => entry.field == :subject or entry.is_sent(labels))
  if is_mail { wrapped } else { none }
}

// Returns what stands of a block that turns out to be no header. If it had unlisted fields, they
// were the start of the text below one.
fn above_unlisted(entries: [Entry], labels: Labels) -> List<Entry> {
  entries[..entries.find_where(entry => labels.field(entry.label) is none) else 0]
}

// How many fields that no list names a header may have in a row.
const max_unlisted = 3

// Returns the unlisted fields that begin at line `start`, and the line after them, if that has a
// field which the header still lacks. `earlier` has its fields so far.
fn unlisted_at(
  lines: [Line],
  start: Size,
  earlier: [Entry],
  is_double_spaced: Bool,
  labels: Labels,
) -> (List<Entry>, Size)? {
  claim if result is some((found, _)) {
    every entry in found { entry.is_written_in(lines, labels) }
  }

  depth = lines[(try earlier.first()).start].depth
  var unlisted = List<Entry>(), at = start
  while unlisted.size < max_unlisted
      and unlisted_entry_at(lines, at, depth, labels) is some(entry) {
    unlisted.push(entry)
    at = if is_double_spaced { skip_blanks(lines, at + 1) } else { at + 1 }
  }

  next = try entry_at(lines, at, depth, labels)
  fields = untangled(earlier, labels)
  if not addresses.is_anywhere_in(try value_of(fields, :from)) { return none }
  if fields.any(field => is_repeat(field, next)) { return none }

  // After a blank line, a bare To or Date is as likely an itinerary's, in the message's text.
  is_bare =
    next.field is :to | :date and not labels.is_sent(next.label) and not next.has_own_address(lines)
  if is_double_spaced and is_bare { none } else { (unlisted, at) }
}
