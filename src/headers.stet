// Finds the headers that are embedded in an email's text: a block of labelled lines, a separator
// such as "--- Forwarded message ---", or both.
import ./blocks { readings_at }
import ./fields { Entry, value_of }
import ./itineraries { ends_itinerary, has_borrowed_subject }
import ./labels { DateOrder, Labels }
import ./lines { Line, skip_blanks }
import ./separators { is_rule, is_separator }
import ./tangles

// A `saved` header is an email's own. A `block` is of labelled lines in its text, perhaps below a
// separator, and a `separator` has no such lines.
pub type Form = saved | block | separator | reply_line

// A header on the lines `start..end`. `date_order` is that of its language.
pub data Header {
  form: Form,
  start: Size,
  end: Size,
  entries: List<Entry> = [],
  date_order: DateOrder? = none,
}

// Takes any other fields out of the From. A saved email's were told apart as it was decoded.
pub fn Header.untangled(self, labels: Labels) -> Header {
  if @form == :saved { return self }
  Header { ..self, entries: tangles.untangled(@entries, labels) }
}

// Says whether a header is a separator, or else has a From, a second field and a sign of mail.
pub spec fn Header.is_warranted(self, lines: [Line], labels: Labels) -> Bool {
  @form is :block | :separator
    and @start < lines.size
    and (every entry in @entries { entry.is_written_in(lines, labels) })
    and (is_separator(lines[@start].text, labels)
      or (@entries.any(entry => entry.field == :from)
        and @entries.any(entry => entry.field is :date | :to | :cc | :subject)
        and @entries.any(entry => entry.is_sign_of_mail(labels))))
}

// Returns the header that begins at line `start`, if there is one.
pub fn header_at(lines: [Line], start: Size, labels: Labels) -> Header? {
  require start < lines.size
  claim if result is some(header) { header.start == start and header.is_warranted(lines, labels) }

  first = lines[start]
  has_separator = is_separator(first.text, labels)
  block_start = if has_separator or is_rule(first.text) {
    skip_blanks(lines, start + 1)
  } else {
    start
  }

  for entries in take readings_at(lines, block_start, labels) {
    if not is_header(entries, lines, has_separator, labels) { continue }
    return Header {
      form: :block,
      start,
      end: entries[entries.size - 1].end,
      date_order: labels.date_order(entries.map(entry => entry.label[..])),
      entries,
    }
  }

  if not has_separator { return none }

  // Something was forwarded, though its header is gone.
  Header { form: :separator, start, end: start + 1 }
}

// Decides whether labelled lines are a header. An itinerary has From, To and Date too, so they
// also need something that only mail has: a separator, an address, a "Sent" or a subject.
fn is_header(entries: [Entry], lines: [Line], has_separator: Bool, labels: Labels) -> Bool {
  sender = value_of(entries, :from)
  has_subject = entries.any(entry => entry.field == :subject)
  others = entries.count(entry => entry.field is :date | :to | :cc | :subject)
  if has_separator and has_subject { return true }
  if sender is none { return false }
  if has_separator { return true }

  is_mail = entries.any(entry => entry.is_sent(labels))
    or (others >= 1 and entries.any(entry => entry.has_own_address(lines)))
    or (others >= 2 and has_subject and not has_borrowed_subject(entries, lines, labels))
  is_mail and not ends_itinerary(lines, entries[0], labels)
}
