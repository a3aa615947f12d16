// Reads a block of fields on consecutive lines. Whether that's a header is for headers.stet to say.
import ./addresses
import ./fields { Entry, entry_at, is_repeat, unlisted_entry_at, value_of }
import ./labels { Labels }
import ./lines { Line, skip_blanks }
import ./tangles { untangled }
import ./wraps

pub spec fn are_written_in(entries: [Entry], lines: [Line], labels: Labels) -> Bool {
  every entry in entries { entry.is_written_in(lines, labels) }
}

// Returns the ways to read the block at line `start`, the likelier first. There are two if its From
// may wrap, and none if no field begins there.
pub fn readings_at(lines: [Line], start: Size, labels: Labels) -> List<List<Entry>> {
  claim every entries in result { are_written_in(entries, lines, labels) }

  depth = lines.get(start)?.depth else return []
  first = entry_at(lines, start, depth, labels) else return []
  entries = read_on([wraps.joined(first, [], lines, labels)], lines, labels)
  wrapped = with_from_wrapped(entries, lines, labels) else return [entries]
  [wrapped, entries]
}

// Reads on from a From that possibly wraps, as if it did. That takes a "Sent" or a subject.
fn with_from_wrapped(entries: [Entry], lines: [Line], labels: Labels) -> List<Entry>? {
  proved require are_written_in(entries, lines, labels)
  claim if result is some(found) { are_written_in(found, lines, labels) }

  at = try entries.find_where(entry => entry.field == :from)
  if wraps.wrap_below(entries[at], entries[..at], lines, labels) != :possible { return none }

  var from = entries[at]
  from.add_line(lines[from.end])
  wrapped = read_on(entries[..at] + [from], lines, labels)
  is_mail = wrapped.any(entry => entry.field == :subject or entry.is_sent(labels))
  if is_mail { wrapped } else { none }
}

// Returns a whole block, given its first fields.
fn read_on(take entries: List<Entry>, lines: [Line], labels: Labels) -> List<Entry> {
  proved require entries.size > 0 and are_written_in(entries, lines, labels)
  claim are_written_in(result, lines, labels)

  layout = Layout {
    depth: lines[entries[0].start].depth,
    is_double_spaced: lines.get(entries[0].end)?.is_blank() else false,
  }

  loop {
    end = entries[entries.size - 1].end
    at = layout.next_field(lines, end)
    found = entry_at(lines, at, layout.depth, labels) else {
      entries.append(unlisted_at(lines, at, entries, layout, labels) else break)
      continue
    }

    if entries.any(earlier => is_repeat(earlier, found)) {
      // Lines such as "Date: 3 May" can end the text above a header, without being part of it.
      // An itinerary has no subject, so a block that begins with its only one is a header too.
      first = entries[0].field
      is_whole =
        first == :from or found.field == :from or (first == :subject and found.field != :subject)
      return if is_whole { entries } else { above_unlisted(entries, labels) }
    }

    // A blank line after the first field alone means that it's the end of the text above.
    if layout.is_double_spaced and at == end { return above_unlisted(entries, labels) }

    entries.push(wraps.joined(found, entries, lines, labels))
  }

  entries
}

// A block's first field sets this for the rest. Text that was once HTML may have a blank line after
// every field.
type Layout { depth: Size, is_double_spaced: Bool }

// Returns where a field would begin, after one that ends at the line `end`.
fn Layout.next_field(self, lines: [Line], end: Size) -> Size {
  if @is_double_spaced { skip_blanks(lines, end) } else { end }
}

// Returns what stands of a block that turns out to be no header. If it had unlisted fields, they
// were the start of the text below one.
fn above_unlisted(entries: [Entry], labels: Labels) -> List<Entry> {
  entries[..entries.find_where(entry => labels.field(entry.label) is none) else 0]
}

// How many fields that no list names a header may have in a row.
const max_unlisted = 3

// Returns the unlisted fields that begin at line `start`, if the line after them has a field which
// the header still lacks. `earlier` has its fields so far.
fn unlisted_at(
  lines: [Line],
  start: Size,
  earlier: [Entry],
  layout: Layout,
  labels: Labels,
) -> List<Entry>? {
  claim if result is some(found) { are_written_in(found, lines, labels) }

  var unlisted = List<Entry>(), at = start
  while unlisted.size < max_unlisted
      and unlisted_entry_at(lines, at, layout.depth, labels) is some(entry) {
    unlisted.push(entry)
    at = layout.next_field(lines, at + 1)
  }

  next = try entry_at(lines, at, layout.depth, labels)
  above = untangled(earlier, labels)
  if not addresses.is_anywhere_in(try value_of(above, :from)) { return none }
  if above.any(field => is_repeat(field, next)) { return none }

  // After a blank line, a bare To or Date is as likely an itinerary's, in the message's text.
  is_bare =
    next.field is :to | :date and not labels.is_sent(next.label) and not next.has_own_address(lines)
  if layout.is_double_spaced and is_bare { none } else { unlisted }
}
