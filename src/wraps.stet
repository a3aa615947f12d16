// Decides whether the line below a field is the rest of its value.
import ./fields { Entry, entry_at, is_plain, split_label, value_of }
import ./labels { Labels }
import ./lines { Line }

// Mail programs cut a subject at about 255 characters, which wrap onto this many lines.
const max_subject_lines = 5

// Returns whether the line after an entry is the rest of its value, which was wrapped. `earlier`
// has the header's fields above it.
pub fn is_continuation(lines: [Line], entry: Entry, earlier: [Entry], labels: Labels) -> Bool {
  depth = lines[entry.start].depth
  if not is_plain(lines, entry.end, depth, labels) { return false }

  line = lines[entry.end]
  is_open = ["<", ",", ";"].any(mark => entry.value.ends_with(mark))
  if entry.field is :from | :to | :cc and (is_open or entry.value.is_empty()) { return true }
  if entry.field is :from | :to | :cc and line.text.starts_with("<") { return true }
  if entry.field is :to | :cc and line.text.has('@') { return true }

  // Otherwise it takes a further field to show that the header goes on.
  var after = entry.end + 1
  while entry.field == :subject
      and after < entry.start + max_subject_lines
      and is_plain(lines, after, depth, labels) {
    after += 1
  }

  next = entry_at(lines, after, depth, labels) else return false
  if after > entry.end + 1 {
    return next.field is :date | :to and value_of(earlier, next.field) is none
  }

  if entry.field == :from {
    // "Passenger: Ann <a@b>" isn't the rest of a name.
    (name, _) = line.text.cut('<')
    return not entry.value.has('@') and line.text.ends_with(">") and split_label(name) is none
  }

  // A date is too short to wrap, unless Outlook names its zone. A From begins the next header.
  is_long = entry.field != :date or (labels.is_sent(entry.label) and entry.value.has('('))
  is_long and next.field != :from
}
