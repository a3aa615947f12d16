// An itinerary has a From, a To and a Date too. This finds where one could be taken for a header,
// or for part of one.
import ./addresses
import ./blocks { readings_at }
import ./fields { Entry, split_label, value_of }
import ./headers { Form }
import ./labels { Field, Labels }
import ./lines { Line }

// Returns whether a block's first field is really the To or the Date of an itinerary, whose From is
// among the labelled lines just above it.
pub fn ends_itinerary(lines: [Line], first: Entry, labels: Labels) -> Bool {
  if first.field is not :to | :date or labels.is_sent(first.label) { return false }

  is_double_spaced = lines.get(first.end)?.is_blank() else false
  var seen: List<Field> = [first.field]
  for line in reverse lines[..first.start] {
    if line.is_blank() and is_double_spaced { continue }
    if line.depth != lines[first.start].depth { return false }
    (label, value) = split_label(line.text) else return false
    field = labels.field(label) else continue
    if field == :from { return not addresses.shows_mail(value) }
    if field is not :to | :date or seen.has(field) { return false }
    seen.push(field)
  }

  false
}

// Returns whether a block's subject is really the start of the header below, which has an address.
pub fn has_borrowed_subject(entries: [Entry], lines: [Line], labels: Labels) -> Bool {
  from = entries.find_where(entry => entry.field == :from) else return false
  subject = entries[from..].first_where(entry => entry.field == :subject) else return false
  readings_at(lines, subject.start, labels)
    .any(below => addresses.shows_mail(value_of(below, :from) else ""))
}

// Returns whether these could be an itinerary's From, To and Date, with a separator or a subject
// that only happens to be next to them.
pub fn may_be_itinerary(entries: [Entry], labels: Labels) -> Bool {
  value_of(entries, :from) is not none
    and value_of(entries, :to) is not none
    and entries.all(entry => match entry.field {
      :from | :to | :cc => not addresses.is_anywhere_in(entry.value)
      :date => not labels.is_sent(entry.label)
      :subject | :other => true
      :technical => false
    })
}

// Returns whether a header's last field could be the Date of an itinerary that goes on in `next`,
// the first line of its text. A reply line's date is its own.
pub fn may_begin_itinerary(form: Form, last: Entry, next: Line, labels: Labels) -> Bool {
  form != :reply_line
    and last.field == :date
    and not labels.is_sent(last.label)
    and split_label(next.text) is some((label, _))
    and labels.field(label) is some(:from | :to)
}

// Returns whether a header only reaches its Date by way of unlisted fields, such as a flight
// number. A saved email's own header has none, since what no list names there is technical.
pub fn has_date_after_unlisted(entries: [Entry], labels: Labels) -> Bool {
  at = entries.find_where(entry => entry.field == :date) else return false
  above = entries.get(at - 1) else return false
  above.field == :other
    and labels.field(above.label) is none
    and not labels.is_sent(entries[at].label)
}
